"""Sets up the libraries that several scripts use: old ones, large ones and full ones."""
import tarfile
from pathlib import Path

from .server import Client, ask_side_by_side

# How many lemmas build_large_library stacks.
DEPTH = 10_000

# A memory limit that's quick to fill, and the reply to a change once it has been.
MEMORY = "200M"
NO_ROOM = "ERR not_saved the server has no room\n"

MANY_ARGUMENTS = ", ".join(f"a{i}" for i in range(3_000))


def unpack(archive_name):
    """Returns a data folder with the files of that archive in test/."""
    folder = Path("earlier")
    folder.mkdir(mode=0o700)
    with tarfile.open(Path(__file__).parents[1] / archive_name) as archive:
        for file in archive:
            (folder / file.name).write_bytes(archive.extractfile(file).read())
    return folder


def add_from_many_clients(lemmas, count=50):
    requests = [f"ADD {name} {statement}" for name, statement in lemmas.items()]
    ask_side_by_side([requests[first::count] for first in range(count)], at_once=count)


def build_large_library():
    """Stores 50,000 lemmas, among them a stack in which each cN states c(N).

    c0, c1 and step are assumed. Each later cN is proved by step from the two before it, so there
    are far too many paths to follow.
    """
    add_from_many_clients({f"other{n}": f"d({n})" for n in range(40_000)})
    client = Client()
    client.ask_all(["ADD c0 c(0)", "ADD c1 c(1)", "ADD step c(X), c(Y) => c(Z)"])
    for n in range(2, DEPTH):
        client.ask_all(
            [f"GOAL c({n})", "APPLY step", f"APPLY c{n - 2}", f"APPLY c{n - 1}", f"COMMIT c{n}"]
        )


def add_until_refused(client, lemmas):
    """Returns the refusal. Each lemma is a name and then a statement."""
    for lemma in lemmas:
        _, ending = client.send(f"ADD {lemma}")
        if ending != "OK\n":
            return ending
