#!/usr/bin/env python3
"""Runs the built server at its largest sizes, and checks its replies against a full scan."""
import os
import random
import re

from helpers.libraries import add_from_many_clients
from helpers.server import Client, running_server

# The reference. An unknown is a string, and any other term is a tuple of a name and arguments.


def parse(text):
    levels = [[]]
    for token in re.findall(r"[^\s(),]+|[()]", text):
        if token == "(":
            levels.append(list(levels[-1].pop()))
        elif token == ")":
            compound = tuple(levels.pop())
            levels[-1].append(compound)
        else:
            levels[-1].append(token if token[0] == "?" else (token,))
    return levels[0][0]


def substitute(bindings, term):
    if isinstance(term, str):
        return bindings.get(term, term)
    return (term[0], *(substitute(bindings, argument) for argument in term[1:]))


def occurs(unknown, term):
    if isinstance(term, str):
        return term == unknown
    return any(occurs(unknown, argument) for argument in term[1:])


def can_unify(left, right):
    equations = [(left, right)]
    while equations:
        left, right = equations.pop()
        if left == right:
            continue
        if isinstance(right, str):
            left, right = right, left
        if isinstance(left, str):
            if occurs(left, right):
                return False
            equations = [[substitute({left: right}, side) for side in pair] for pair in equations]
        elif left[0] == right[0] and len(left) == len(right):
            equations += zip(left[1:], right[1:])
        else:
            return False
    return True


def random_term(leaves, depth=3):
    if depth == 0 or random.random() < 0.25:
        return random.choice(leaves)
    arguments = [random_term(leaves, depth - 1) for _ in range(random.randint(1, 2))]
    return f"{random.choice('fghk')}({', '.join(arguments)})"


def random_equation(leaves):
    return f"eq({random_term(leaves)}, {random_term(leaves)})"


def find(client, goal):
    """Returns each match's bindings by its name, from all of the pages."""
    matches = {}
    for line in client.all_pages(f"FIND {goal}"):
        kind, name, *rest = line.split(" ", 2)
        assert kind == "match" and name not in matches, line
        pairs = re.findall(r"(\S+) = ([^;]+)", "".join(rest))
        matches[name] = {unknown: parse(value) for unknown, value in pairs}
    return matches


def compare_with_full_scan(client, lemmas):
    conclusions = {name: parse(re.sub("[XYZ]", r"?\g<0>.1", text)) for name, text in lemmas.items()}
    goals = [random_equation(["?a", "?b", "X", "0", "1"]) for _ in range(30)]
    for text in ["eq(?a, ?b)", "eq(?a, ?a)", *goals]:
        goal, matches = parse(text), find(client, text)
        scanned = sorted(name for name in lemmas if can_unify(conclusions[name], goal))
        assert list(matches) == scanned, text
        for name, bindings in matches.items():
            assert substitute(bindings, conclusions[name]) == substitute(bindings, goal), text
            assert not any(occurs(unknown, value) for unknown, value in bindings.items()), text


def run_every_command(client, name, term):
    client.ask(f"ADD {name} {term}")
    client.ask(f"GOAL {term}")
    assert client.ask("GOALS")[1] == f"goal 1 {term}"
    assert client.ask("SEARCH")[0].startswith(f"match {name} ")
    assert client.ask(f"FIND {term}") == client.ask("SEARCH")
    client.ask(f"APPLY {name}")
    client.ask(f"COMMIT {name}_again")
    client.ask("BACK")


def search_for_too_long(client):
    """The index proposes each slow lemma, and it takes thousands of bindings to turn one down."""
    variables = ", ".join(f"X{i}" for i in range(1_990))
    client.ask("ADD refl eq(X, X)")
    for i in range(1_000):
        client.ask(f"ADD slow{i} eq(f({variables}, a), f({'c, ' * 1_990}b))")

    # Only a much faster machine could try them all in one page's 30 seconds.
    page = "\n".join(client.ask("FIND eq(?a, ?a)"))
    assert re.fullmatch(r"match refl \?X\.1 = \?a(\nmore slow\d+)?", page), page


def main():
    random.seed(1)
    lemmas = {f"lemma{i}": random_equation("XYZ01") for i in range(10_000)}
    largest = {
        "deep": "s(" * 3_999 + "X" + ")" * 3_999,
        "wide": f"w({', '.join(f'X{i:099}' for i in range(3_999))})",
    }

    with running_server():
        add_from_many_clients(lemmas)
        for name, term in largest.items():
            run_every_command(Client(), name, term)
        Client().ask("FIND " + "s(" * 200_000, ending="ERR syntax")
        Client().ask("FIND " + "s(" * 300_000, ending="ERR too_long")

    assert os.stat("data").st_mode & 0o077 == 0, "other users can reach the lemmas"
    os.rename("data", "moved")

    # The first server was killed, so all that this one knows comes from the disk.
    with running_server("--data", "moved") as server:
        client = Client()
        for name, term in largest.items():
            shown = client.ask(f"SHOW {name}_again")
            assert shown == [f"lemma {name}_again {term}", f"proved {name}"]
        compare_with_full_scan(client, lemmas)
        server.terminate()
        assert server.wait(timeout=20) == 0

    with running_server("--data", "slow"):
        search_for_too_long(Client())


main()
