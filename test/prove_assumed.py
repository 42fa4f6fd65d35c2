#!/usr/bin/env python3
"""Proves assumed lemmas in a library that an earlier build saved, and in a large one."""
from run import Client, add_from_many_clients, running_server
from withdraw import DEPTH, all_pages, ask_promptly, stack_proofs, unpack


def use_earlier_data():
    """The last build that couldn't prove an assumed lemma saved this. It proved ra by pr and pa."""
    with running_server("--data", unpack("before_first_proofs.tar.gz")):
        client = Client()
        for request in ["GOAL p(X) => r(X)", "APPLY qr", "APPLY pq", "USE 1"]:
            client.ask(request)
        assert client.ask("COMMIT pr") == ["lemma pr p(X) => r(X)", "proved qr pq"]
        for request in ["COMMIT pr", "ADD pr p(X) => r(X)"]:
            client.ask(request, ending="ERR name_taken")
        assert client.ask("BASIS pr") == ["basis pq standing", "basis qr standing"]
        assert client.ask("BASIS ra") == [f"basis {name} standing" for name in ["pa", "pq", "qr"]]
        assert client.ask("DEPENDENTS pq") == ["dependent pr standing", "dependent ra standing"]
        assert client.ask("SHOW ra") == ["lemma ra r(a)", "proved pr pa"]
        assert client.ask("FIND r(b)") == ["match pr ?X.1 = b", "match qr ?X.1 = b"]


def use_large_library():
    with running_server():
        add_from_many_clients({f"other{n}": f"d({n})" for n in range(40_000)})
        client = Client()
        stack_proofs(client)

        # The circle would go through the whole stack.
        for request in ["GOAL c(0)", "APPLY step", "APPLY c1", "APPLY c9999"]:
            client.ask(request)
        ask_promptly(client, "COMMIT c0", ending="ERR name_taken")

        for request in ["BACK", "APPLY c1"]:
            client.ask(request)
        assert ask_promptly(client, "COMMIT c0") == ["lemma c0 c(0)", "proved step c1"]

    # The first server was killed, so all that this one knows comes from the disk.
    with running_server():
        client = Client()
        assert all_pages(client, "BASIS c9999") == ["basis c1 standing", "basis step standing"]
        assert ask_promptly(client, "WITHDRAW c1") == [f"changed {DEPTH}"]
        assert client.ask("SHOW c0") == ["lemma c0 c(0)", "proved step c1", "suspended", "because c1"]


use_earlier_data()
use_large_library()
