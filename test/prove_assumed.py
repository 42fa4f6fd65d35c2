#!/usr/bin/env python3
"""Proves assumed lemmas in a library that an earlier build saved, and in a large one."""
from helpers.libraries import DEPTH, build_large_library, unpack
from helpers.server import Client, running_server


def use_earlier_data():
    """The last build that couldn't prove an assumed lemma saved this. It proved ra by pr and pa."""
    with running_server("--data", unpack("before_first_proofs.tar.gz")):
        client = Client()
        client.ask_all(["GOAL p(X) => r(X)", "APPLY qr", "APPLY pq", "USE 1"])
        assert client.ask("COMMIT pr") == ["lemma pr p(X) => r(X)", "proved qr pq"]
        for request in ["COMMIT pr", "ADD pr p(X) => r(X)"]:
            client.ask(request, ending="ERR name_taken")
        assert client.ask("BASIS pr") == ["basis pq standing", "basis qr standing"]
        assert client.ask("BASIS ra") == [f"basis {name} standing" for name in ["pa", "pq", "qr"]]
        assert client.ask("DEPENDENTS pq") == ["dependent pr standing", "dependent ra standing"]
        assert client.ask("SHOW ra") == ["lemma ra r(a)", "proved pr pa"]
        assert client.ask("FIND r(b)") == ["match pr ?X.1 = b", "match qr ?X.1 = b"]


def use_large_library():
    with running_server():
        build_large_library()
        client = Client()

        # The circle would go through the whole stack.
        client.ask_all(["GOAL c(0)", "APPLY step", "APPLY c1", "APPLY c9999"])
        client.ask("COMMIT c0", ending="ERR name_taken", promptly=True)

        client.ask_all(["BACK", "APPLY c1"])
        assert client.ask("COMMIT c0", promptly=True) == ["lemma c0 c(0)", "proved step c1"]

    # The first server was killed, so all that this one knows comes from the disk.
    with running_server():
        client = Client()
        basis = client.all_pages("BASIS c9999", promptly=True)
        assert basis == ["basis c1 standing", "basis step standing"]
        assert client.ask("WITHDRAW c1", promptly=True) == [f"changed {DEPTH}"]
        shown = client.ask("SHOW c0")
        assert shown == ["lemma c0 c(0)", "proved step c1", "suspended", "because c1"]


use_earlier_data()
use_large_library()
