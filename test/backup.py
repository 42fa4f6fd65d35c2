#!/usr/bin/env python3
"""Makes a backup and goes back to it, with the very commands that README.md gives."""
import os
import shutil
import subprocess
from contextlib import contextmanager
from pathlib import Path

from helpers.readme import code_blocks
from helpers.server import Client, running_server


def follow_readme(words):
    """Runs the command that has these words, and returns whether it succeeded."""
    commands = [block for block in code_blocks() if words in block]
    assert len(commands) == 1, f"README.md should have one command with {words!r}"
    return subprocess.run(commands[0], shell=True).returncode == 0


@contextmanager
def session_then_stop():
    with running_server() as server:
        yield Client()
        server.terminate()
        assert server.wait(timeout=20) == 0


def go_back_to_a_backup():
    with session_then_stop() as client:
        client.ask_all(["ADD pa p(a)", "GOAL p(a)", "APPLY pa", "COMMIT t1"])
        client.ask_all(["ADD qb q(b)", "GOAL q(b)", "APPLY qb", "COMMIT t2"])
        client.ask_all(["GOAL p(a)", "APPLY t1", "COMMIT t3", "ADD both p(a), q(b) => r"])
        client.ask_all(["GOAL r", "APPLY both", "APPLY t2 2", "APPLY t3", "COMMIT t4"])
        client.ask_all(["WITHDRAW t2", "WITHDRAW t1", "WITHDRAW pa"])
    assert follow_readme("-czf")

    with session_then_stop() as client:
        client.ask_all(["RESTORE t1", "ADD pall p(X)", "GOAL p(a)", "APPLY pall", "COMMIT t3"])
        assert client.ask("RESTORE t2") == ["changed 2"]
    os.rename("data", "data.old")
    assert follow_readme("-xzf")

    with session_then_stop() as client:
        assert client.ask("SHOW t4")[-1] == "because pa t1 t2"
        client.ask("SHOW pall", ending="ERR no_lemma")
    for path in ["data", "backup.tar.gz"]:
        assert os.stat(path).st_mode & 0o077 == 0, "other users can reach the lemmas"


def refuse_a_broken_backup():
    """Wherever a backup is cut short, it leaves no data for the server to open."""
    backup = Path("backup.tar.gz")
    whole = backup.read_bytes()
    shutil.rmtree("data")
    for at in [*range(0, len(whole), len(whole) // 8), len(whole) - 1]:
        backup.write_bytes(whole[:at])
        assert not follow_readme("-xzf") and not os.path.exists("data"), at
        shutil.rmtree("restored")


go_back_to_a_backup()
refuse_a_broken_backup()
