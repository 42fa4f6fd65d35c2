#!/usr/bin/env python3
"""A last line that's cut short isn't run. A scene can't close just one side of a connection."""
import socket

from helpers.server import Client, running_server

with running_server():
    observer, client = Client(), Client()
    client.socket.sendall(b"ADD whole p => r\nADD cut p")
    client.socket.shutdown(socket.SHUT_WR)
    assert client.replies.read() == "OK\n"

    assert observer.ask("SHOW whole") == ["lemma whole p => r", "assumed"]
    observer.ask("SHOW cut", ending="ERR no_lemma")
