"""Starts the built server and talks to it. The test runner sets PROGRAM and PORT."""
import math
import os
import socket
import subprocess
import time
from concurrent.futures import ThreadPoolExecutor
from contextlib import contextmanager

PORT = int(os.environ["PORT"])


@contextmanager
def running_server(*options, memory=None):
    """The server is killed at the end of the block, if it's still running."""
    command = [os.environ["PROGRAM"], "--listen", f"127.0.0.1:{PORT}", *options]
    settings = {**os.environ, "STET_MEMORY": memory} if memory else None
    server = subprocess.Popen(command, stdout=subprocess.PIPE, env=settings)
    try:
        assert server.stdout.readline().startswith(b"listening on")
        yield server
    finally:
        server.kill()
        server.wait()


class Client:
    def __init__(self):
        self.socket = socket.create_connection(("127.0.0.1", PORT), timeout=60)
        self.replies = self.socket.makefile()

    def send(self, request):
        """Returns the reply's lines of data, and its last line."""
        self.socket.sendall(f"{request}\n".encode())
        lines = []
        while (line := self.replies.readline())[:1].islower():
            lines.append(line.rstrip())
        return lines, line

    def ask(self, request, ending="OK", promptly=False):
        """Returns the reply's lines of data, after checking how it ends."""
        deadline = time.monotonic() + 5 if promptly else math.inf
        lines, line = self.send(request)
        assert line.startswith(ending), f"{request[:80]} gave {line!r}"
        assert time.monotonic() < deadline, f"{request[:80]} took too long"
        return lines

    def ask_all(self, requests):
        for request in requests:
            self.ask(request)

    def all_pages(self, request, promptly=False):
        """Returns the whole of a list, by following each `more`."""
        lines = self.ask(request, promptly=promptly)
        while lines and lines[-1].startswith("more "):
            name = lines.pop().removeprefix("more ")
            lines += self.ask(f"{request} FROM {name}", promptly=promptly)
        return lines


def ask_side_by_side(batches, at_once=25):
    """Each batch of requests has a client of its own."""
    with ThreadPoolExecutor(at_once) as pool:
        list(pool.map(lambda batch: Client().ask_all(batch), batches))
