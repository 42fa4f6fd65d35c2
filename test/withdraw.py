#!/usr/bin/env python3
"""Traces, withdraws and repairs in a library that an earlier build saved, and in a large one."""
from helpers.libraries import DEPTH, build_large_library, unpack
from helpers.server import Client, running_server


def use_earlier_data():
    """The last build without WITHDRAW saved this. It proved qa by pq and pa, and ra by qr and qa."""
    with running_server("--data", unpack("before_withdrawals.tar.gz")):
        client = Client()
        assert client.ask("BASIS ra") == [f"basis {name} standing" for name in ["pa", "pq", "qr"]]
        assert client.ask("BASIS ra FROM pb") == ["basis pq standing", "basis qr standing"]
        assert client.ask("BASIS pa") == ["basis pa standing"]
        assert client.ask("DEPENDENTS pa") == ["dependent qa standing", "dependent ra standing"]
        assert client.ask("DEPENDENTS ra") == []
        for command in ["BASIS", "DEPENDENTS", "WITHDRAW", "RESTORE"]:
            client.ask(f"{command} nope", ending="ERR no_lemma")
        assert client.ask("WITHDRAW pa") == ["changed 3"]


def use_large_library():
    stacked = sorted(f"c{n}" for n in range(2, DEPTH))
    with running_server():
        build_large_library()
        assert Client().ask("WITHDRAW c0", promptly=True) == ["changed 9999"]

    # The first server was killed, so all that this one knows comes from the disk.
    with running_server():
        client = Client()
        basis = ["basis c0 withdrawn", "basis c1 standing", "basis step standing"]
        assert client.all_pages("BASIS c9999", promptly=True) == basis
        dependents = client.all_pages("DEPENDENTS c0", promptly=True)
        assert dependents == [f"dependent {c} suspended" for c in stacked]
        matches = client.all_pages("FIND c(?n)", promptly=True)
        assert [line.split()[1] for line in matches] == ["c1", "step"]
        assert client.ask("SHOW c9999", promptly=True)[2:] == ["suspended", "because c0"]
        assert client.ask("RESTORE c0", promptly=True) == ["changed 9999"]

        client.ask_all(["WITHDRAW c0", "GOAL c(2)", "APPLY step", "APPLY c1", "APPLY c1"])
        assert client.ask("COMMIT c2", promptly=True) == ["lemma c2 c(2)", "proved step c1"]
        dependents = client.all_pages("DEPENDENTS c1", promptly=True)
        assert dependents == [f"dependent {c} standing" for c in stacked]

        mistakes = [f"c{n}" for n in range(5, DEPTH, 500)]
        client.ask_all(f"WITHDRAW {name}" for name in mistakes)
        assert client.ask("SHOW c9999", promptly=True)[3] == f"because {' '.join(sorted(mistakes))}"


use_earlier_data()
use_large_library()
