#!/usr/bin/env python3
"""Runs the example in README.md on a fresh server, and expects the very replies that it shows."""
import re

from helpers.readme import code_blocks
from helpers.server import Client, running_server

example = "".join(f"{block}\n" for block in code_blocks() if block.startswith("> "))
exchanges = re.findall(r"^> (.*)\n((?:[^>].*\n)*)", example, re.MULTILINE)
assert exchanges, "README.md should have an example"

with running_server():
    client = Client()
    for request, shown in exchanges:
        lines, ending = client.send(request)
        assert "\n".join([*lines, ending]) == shown, f"{request} gave {lines} and {ending!r}"
