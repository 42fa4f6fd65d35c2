#!/usr/bin/env python3
"""Searches and derives in a library that has no room for another lemma."""
from concurrent.futures import ThreadPoolExecutor
from itertools import count

from helpers.libraries import MANY_ARGUMENTS, MEMORY, NO_ROOM, add_until_refused
from helpers.server import Client, running_server


def fill_with_small_lemmas(clients=20):
    numbers = count()

    def add_share(_):
        lemmas = (f"l{n} le(X, Y), le(Y, a{n}) => eq(f(a{n}, X), g(b{n}, X))" for n in numbers)
        return add_until_refused(Client(), lemmas)

    with ThreadPoolExecutor(clients) as pool:
        assert set(pool.map(add_share, range(clients))) == {NO_ROOM}


def search_for_one_match(client):
    client.ask("GOAL eq(?a, g(b7, c))")
    assert client.ask("SEARCH") == ["match l7 ?a = f(a7, c); ?X.1 = c"]
    assert client.ask("GOALS") == ["savepoint 0 eq(?a, g(b7, c))", "goal 1 eq(?a, g(b7, c))"]


def search_every_way(client):
    """No search needs memory for the whole library, however little the index can narrow it."""
    for goal, names in {
        "eq(f(a7, c), ?b)": ["l7"],
        "eq(f(?a, ?x), g(b7, ?y))": ["l7"],
        "eq(f(?a, b7), g(?b, ?b))": ["l7"],
        "eq(f(?a, ?a), g(?b, a99999))": ["l99999"],
        "eq(?a, ?a)": [],
    }.items():
        listed = [line.split()[:2] for line in client.ask(f"FIND {goal}")]
        assert listed == [["match", name] for name in names], goal

    client.ask("WITHDRAW l70")
    later = sorted(f"l{n}" for n in range(100_000) if str(n) >= "7" and n != 70)
    for goal in ["?x", "eq(?a, ?b)", "eq(f(?a, c), ?b)"]:
        *matches, more = client.ask(f"FIND {goal} FROM l7")
        assert [line.split()[1] for line in matches] == later[: len(matches)], goal
        assert matches and more == f"more {later[len(matches)]}", goal


def outgrow_the_memory(client):
    """Each step keeps another copy of a large goal."""
    client.ask(f"GOAL holds(big({MANY_ARGUMENTS}))")
    while (ending := client.send("APPLY again")[1]) == "OK\n":
        pass
    assert ending == "ERR full the server has no room for this session\n", ending


with running_server(memory=MEMORY):
    Client().ask("ADD again holds(X) => holds(X)")
    fill_with_small_lemmas()
    search_every_way(Client())
    outgrow_the_memory(Client())
    search_for_one_match(Client())
