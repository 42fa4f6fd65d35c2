#!/usr/bin/env python3
"""Changes a library that has no room for another lemma."""
from itertools import count

from run import Client, running_server

MEMORY = "200M"
NO_ROOM = "ERR not_saved the server has no room\n"
MANY_ARGUMENTS = ", ".join(f"a{i}" for i in range(3_000))


def add_until_refused(client, lemmas):
    for lemma in lemmas:
        _, ending = client.send(f"ADD {lemma}")
        if ending != "OK\n":
            return ending


def large_lemmas():
    return (f"l{n} big({MANY_ARGUMENTS}, b{n})" for n in count())


def withdraw_a_mistake():
    with running_server(memory=MEMORY):
        client = Client()
        for request in ["ADD pa p(a)", "GOAL p(a)", "APPLY pa", "COMMIT t1"]:
            client.ask(request)
        refusal = add_until_refused(client, large_lemmas())
        assert client.ask("WITHDRAW pa") == ["changed 2"]
        assert client.ask("FIND p(a)") == []
        assert refusal == NO_ROOM

    # The first server was killed, so all that this one knows comes from the disk.
    with running_server(memory=MEMORY):
        client = Client()
        assert client.ask("SHOW t1") == ["lemma t1 p(a)", "proved pa", "suspended"]
        assert client.ask("RESTORE pa") == ["changed 2"]
        assert client.ask("WITHDRAW pa") == ["changed 2"]


if __name__ == "__main__":
    withdraw_a_mistake()
