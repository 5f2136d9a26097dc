#!/usr/bin/env python3
"""The built server signs 100,000 names, counting the founder's, and no more after a restart.
Then the keeper asks who was first to the picture that they all found on coming in, and takes it
down.

It takes about a minute, so the gate leaves it out. Run it in an empty folder, with the built
program in PROGRAM and a free port in PORT.
"""
import sys
import time
from concurrent.futures import ThreadPoolExecutor
from pathlib import Path

sys.path.append(str(Path(__file__).parent.parent / "test"))
from hall import Player, kill_and_restart, start_server

FULL = "The guest book is full.\n"


def all_replies(lines, address="127.0.0.1"):
    """Everything that's sent after the greeting, until the server hangs up."""
    player = Player(None, address)
    player.send(lines)
    with player.socket, player.socket.makefile() as replies:
        return replies.read()


def sign_share(batch):
    """Tries an address's 500 names, and returns how many were signed."""
    signed = 0
    for number in range(500):
        reply = all_replies(f"guest-{batch}-{number}\nquit", f"127.0.1.{batch + 1}")
        assert reply.startswith("Welcome, ") or reply == FULL, reply
        signed += reply != FULL
    return signed


server = start_server()
try:
    name_and_key = Player("first").name_and_key()
    with ThreadPoolExecutor(20) as pool:
        assert sum(pool.map(sign_share, range(200))) == 99_998

    server = kill_and_restart(server, keeper="first")
    assert all_replies("late") == FULL
    keeper = Player(name_and_key)
    assert "Welcome back, first." in keeper.welcome

    began = time.monotonic()
    replies = {keeper.ask("finders 1") for _ in range(100)}
    print(f"finders with 99,999 finds: {(time.monotonic() - began) * 10:.1f} ms each")
    (lines,) = [reply.splitlines() for reply in replies]
    assert lines[0].endswith("(99,999 finders)") and lines[1].startswith("Found by first on ")
    assert lines[11:] == ["And 99989 more.", "> "]

    assert "(99,999 finders)" in keeper.ask("remove 1")
    began = time.monotonic()
    assert keeper.ask("remove 1 yes").startswith("Picture 1 is down.")
    print(f"removing with 99,999 finds: {(time.monotonic() - began) * 1000:.0f} ms")

    server = kill_and_restart(server)
    assert Player(name_and_key).ask("list").startswith("2. ")
finally:
    server.kill()
