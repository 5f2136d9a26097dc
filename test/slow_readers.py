#!/usr/bin/env python3
"""Clients that never read their replies can fill the hall, but can't use up its memory."""
import os
import socket
import time
from pathlib import Path

from hall import PORT, SOLID, Player, start_server

LOG = Path("server.log")


def start_deaf_client(name_and_key):
    client = socket.socket()
    client.setsockopt(socket.SOL_SOCKET, socket.SO_RCVBUF, 1024)
    client.connect(("127.0.0.1", PORT))
    client.setblocking(False)
    client.send(f"{name_and_key}\n".encode() + b"?\n" * 30_000)
    return client


os.environ["STET_MEMORY"] = "64M"
server = start_server(log=LOG.open("w"))
try:
    artist = Player("artist", address="127.0.0.2")
    name_and_key = Player("deaf").name_and_key()
    clients = [start_deaf_client(name_and_key) for _ in range(800)]
    for _ in range(16):  # Their replies pile up meanwhile.
        time.sleep(0.5)
        assert "Hung" in artist.hang(SOLID, "A1 0 1 1")
        assert "You are at" in artist.ask("look")

    shortages = [line for line in LOG.read_text().splitlines() if "memory is short" in line
                 or "task stopped" in line]
    assert not shortages, f"{len(shortages)} lines like: {shortages[0]}"
finally:
    server.kill()
