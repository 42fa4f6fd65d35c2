#!/usr/bin/env python3
"""Traces, withdraws and repairs in a library that an earlier build saved, and in a large one."""
import tarfile
import time
from pathlib import Path

from run import Client, add_from_many_clients, running_server

DEPTH = 10_000


def ask_promptly(client, request, ending="OK"):
    started = time.monotonic()
    lines = client.ask(request, ending)
    assert time.monotonic() - started < 5, f"{request} took too long"
    return lines


def all_pages(client, request):
    lines = ask_promptly(client, request)
    while lines[-1].startswith("more "):
        name = lines.pop().removeprefix("more ")
        lines += ask_promptly(client, f"{request} FROM {name}")
    return lines


def unpack(archive_name):
    folder = Path("earlier")
    folder.mkdir(mode=0o700)
    with tarfile.open(Path(__file__).with_name(archive_name)) as archive:
        for file in archive:
            (folder / file.name).write_bytes(archive.extractfile(file).read())
    return folder


def use_earlier_data():
    """The last build without WITHDRAW saved this. It proved qa by pq and pa, and ra by qr and qa."""
    with running_server("--data", unpack("before_withdrawals.tar.gz")):
        client = Client()
        assert client.ask("BASIS ra") == [f"basis {name} standing" for name in ["pa", "pq", "qr"]]
        assert client.ask("BASIS ra FROM pb") == ["basis pq standing", "basis qr standing"]
        assert client.ask("BASIS pa") == ["basis pa standing"]
        assert client.ask("DEPENDENTS pa") == ["dependent qa standing", "dependent ra standing"]
        assert client.ask("DEPENDENTS ra") == []
        for command in ["BASIS", "DEPENDENTS", "WITHDRAW", "RESTORE"]:
            client.ask(f"{command} nope", ending="ERR no_lemma")
        assert client.ask("WITHDRAW pa") == ["changed 3"]


def stack_proofs(client):
    """Each lemma is proved from the two before it, so there are far too many paths to follow."""
    for request in ["ADD c0 c(0)", "ADD c1 c(1)", "ADD step c(X), c(Y) => c(Z)"]:
        client.ask(request)
    for n in range(2, DEPTH):
        client.ask(f"GOAL c({n})")
        for name in ["step", f"c{n - 2}", f"c{n - 1}"]:
            client.ask(f"APPLY {name}")
        client.ask(f"COMMIT c{n}")


def use_large_library():
    stacked = sorted(f"c{n}" for n in range(2, DEPTH))
    with running_server():
        add_from_many_clients({f"other{n}": f"d({n})" for n in range(40_000)})
        client = Client()
        stack_proofs(client)
        assert ask_promptly(client, "WITHDRAW c0") == ["changed 9999"]

    # The first server was killed, so all that this one knows comes from the disk.
    with running_server():
        client = Client()
        basis = ["basis c0 withdrawn", "basis c1 standing", "basis step standing"]
        assert all_pages(client, "BASIS c9999") == basis
        assert all_pages(client, "DEPENDENTS c0") == [f"dependent {c} suspended" for c in stacked]
        assert [line.split()[1] for line in all_pages(client, "FIND c(?n)")] == ["c1", "step"]
        assert ask_promptly(client, "SHOW c9999")[2:] == ["suspended", "because c0"]
        assert ask_promptly(client, "RESTORE c0") == ["changed 9999"]

        for request in ["WITHDRAW c0", "GOAL c(2)", "APPLY step", "APPLY c1", "APPLY c1"]:
            client.ask(request)
        assert ask_promptly(client, "COMMIT c2") == ["lemma c2 c(2)", "proved step c1"]
        assert all_pages(client, "DEPENDENTS c1") == [f"dependent {c} standing" for c in stacked]

        mistakes = [f"c{n}" for n in range(5, DEPTH, 500)]
        for name in mistakes:
            client.ask(f"WITHDRAW {name}")
        assert ask_promptly(client, "SHOW c9999")[3] == f"because {' '.join(sorted(mistakes))}"


if __name__ == "__main__":
    use_earlier_data()
    use_large_library()
