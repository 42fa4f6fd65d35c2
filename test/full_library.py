#!/usr/bin/env python3
"""Changes a library that has no room for another lemma.

Most clients connect once it's full, since the runtime gives an older connection more room to work.
"""
import time
from itertools import count

from helpers.libraries import MANY_ARGUMENTS, MEMORY, NO_ROOM, add_until_refused
from helpers.server import Client, ask_side_by_side, running_server


def large_lemmas():
    return (f"l{n} big({MANY_ARGUMENTS}, b{n})" for n in count())


def withdraw_a_mistake():
    with running_server(memory=MEMORY):
        client = Client()
        client.ask_all(["ADD pa p(a)", "GOAL p(a)", "APPLY pa", "COMMIT t1"])
        assert add_until_refused(Client(), large_lemmas()) == NO_ROOM

        client = Client()
        assert client.ask("WITHDRAW pa") == ["changed 2"]
        assert client.ask("FIND p(a)") == []

    # The first server was killed, so all that this one knows comes from the disk.
    with running_server(memory=MEMORY):
        client = Client()
        assert client.ask("SHOW t1") == ["lemma t1 p(a)", "proved pa", "suspended", "because pa"]
        assert client.ask("RESTORE pa") == ["changed 2"]
        assert client.ask("WITHDRAW pa") == ["changed 2"]


def commit_only_a_repair():
    with running_server("--data", "repair", memory=MEMORY):
        client = Client()
        client.ask_all(["ADD pa p(a)", "ADD pall p(X)", "ADD later p(a)"])
        client.ask_all(["GOAL p(a)", "APPLY pa", "COMMIT t1", "WITHDRAW pa"])
        client.ask_all(["GOAL p(a)", "APPLY pall"])
        for lemmas in [large_lemmas(), (f"s{n} small(b{n})" for n in count())]:
            assert add_until_refused(client, lemmas) == NO_ROOM

        for name in ["fresh", "later"]:
            client.ask(f"COMMIT {name}", ending=NO_ROOM)
        client.ask("COMMIT pall", ending="ERR name_taken")
        assert client.ask("COMMIT t1") == ["lemma t1 p(a)", "proved pall"]
        assert client.ask("FIND p(a)") == ["match later", "match pall ?X.1 = a", "match t1"]
        assert client.ask("SHOW later") == ["lemma later p(a)", "assumed"]


def stack_layers(name_size):
    """Each layer rests on the next, so withdrawing a layer's first lemma affects all before it."""
    layers = [
        [f"d{at}_{n}".ljust(name_size, "x") for n in range(size)]
        for at, size in enumerate([1, 9, 90, 900] + [1_000] * 49)
    ]
    client = Client()
    client.ask("ADD ground p")
    below = "ground"
    for first, *_ in reversed(layers):
        client.ask_all(["GOAL p", f"APPLY {below}", f"COMMIT {first}"])
        below = first

    ask_side_by_side(
        [["GOAL p", f"APPLY {first}", *(f"COMMIT {n}" for n in rest)] for first, *rest in layers]
    )
    return layers


def try_change(client, request, lines):
    """Returns whether the change was made. If not, the reply has to say that there's no room."""
    reply = client.send(request)
    assert reply in [(lines, "OK\n"), ([], NO_ROOM)], f"{request} gave {reply}"
    return reply[1] == "OK\n"


def withdraw_any_number(name_size, promised):
    """A withdrawal is whole, or if it's larger than README.md promises, it may change nothing."""
    options = ["--data", f"names{name_size}"]
    with running_server(*options, memory=MEMORY):
        layers = stack_layers(name_size)
        add_until_refused(Client(), large_lemmas())

        client = Client()
        states = {name: "standing" for layer in layers for name in layer}
        for depth in [0, 1, 2, 3, 5, 10, 17, 32, 52]:
            name, *above = (name for layer in layers[depth::-1] for name in layer)
            suspended = [other for other in above if states[other] == "standing"]
            changed = [f"changed {1 + len(suspended)}"]
            if len(above) < promised:
                assert client.ask(f"WITHDRAW {name}") == changed
                assert client.ask(f"RESTORE {name}") == changed
                time.sleep(1.5)  # The store holds a change's memory for about a second.
            elif try_change(client, f"WITHDRAW {name}", changed):
                states |= {name: "withdrawn"} | dict.fromkeys(suspended, "suspended")

    # The first server was killed, so all that this one knows comes from the disk.
    with running_server(*options):
        listed = [f"dependent {name} {states[name]}" for name in sorted(states)]
        assert Client().all_pages("DEPENDENTS ground", promptly=True) == listed


def use_up_the_room():
    """Many withdrawals take all the room that ADD left, and a small one still works."""
    with running_server("--data", "used_up", memory=MEMORY):
        client = Client()
        layers = stack_layers(100)
        base, *users = (f"e{n}".ljust(100, "x") for n in range(14))
        client.ask_all([f"ADD {base} p", "ADD spare p", "GOAL p", f"APPLY {base}"])
        client.ask_all(f"COMMIT {name}" for name in users)
        add_until_refused(Client(), large_lemmas())

        ask_side_by_side([[f"WITHDRAW {name}" for name in layer[1:]] for layer in layers[:25]])
        client = Client()
        assert client.ask(f"WITHDRAW {base}") == ["changed 14"]

        # This looks at all 50,000 lemmas. If that takes too much memory, the session carries on.
        client.ask_all(["GOAL p", "APPLY spare"])
        try_change(client, "COMMIT ground", ["lemma ground p", "proved spare"])
        assert client.ask("GOALS") == ["savepoint 1 p"]


withdraw_any_number(name_size=10, promised=8_000)
withdraw_any_number(name_size=100, promised=3_000)
use_up_the_room()
withdraw_a_mistake()
commit_only_a_repair()
