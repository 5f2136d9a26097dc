#!/usr/bin/env python3
"""However many connections one address keeps busy, a visitor from another is served promptly."""
import random
import selectors
import socket
import statistics
import time

from hall import SOLID, Player, any_vantage, start_server


def seconds_for_a_look(visitor):
    began = time.monotonic()
    visitor.ask("look")
    return time.monotonic() - began


def lateness_of_next_moment(visitor):
    due = int(time.time() + 1.2)
    visitor.ask(f"wait {due % 60}")
    return time.time() - due


def check_watchers(crowd, visitor):
    """A moment may wait for a few of the crowd's looks, but not for hundreds."""
    allowed = 0.15 + 10 * seconds_for_a_look(visitor)
    for player in crowd:
        player.send("watch")

    late = [lateness_of_next_moment(visitor) for _ in range(5)]
    assert statistics.mean(late) < allowed, f"moments came this many seconds late: {late}"


def answered_first(crowd, line, visitor):
    """The crowd all send a line, and then the visitor looks. Counts those answered first."""
    with selectors.DefaultSelector() as replies:
        for player in crowd:
            replies.register(player.socket, selectors.EVENT_READ)
        for player in crowd:
            player.send(line)
        visitor.ask("look")
        begun = [key.fileobj.recv(1 << 16, socket.MSG_PEEK) for key, _ in replies.select(0)]

    for player in crowd:
        player.reply()
    return sum(reply.endswith(b"\n> ") for reply in begun)


def check_bursts(name_and_key, crowd, visitor):
    """Tries each kind of costly line. A busy machine can spoil a try, so the best of five counts."""
    def is_fair(make_crowd, line):
        return any(answered_first(make_crowd(), line, visitor) < 30 for _ in range(5))

    for player in crowd:
        player.ask(f"draw Too late\n{SOLID}\nend")

    lines = ["look", "go A1", "drop", "hunt 1", "preview M7 10", "hang M7 10"]
    unfair = [line for line in lines if not is_fair(lambda: crowd, line)]
    if not is_fair(lambda: [Player(None) for _ in crowd], name_and_key):
        unfair.append("coming in")
    assert not unfair, f"the visitor waited behind the crowd for: {unfair}"


random.seed(1)
server = start_server()
try:
    artist = Player("artist")
    crowd = [Player(artist.name_and_key()) for _ in range(800)]
    for _ in range(150):  # A look costs the most once the tiles are claimed.
        artist.hang(SOLID, any_vantage())

    visitor = Player("visitor", address="127.0.0.2")
    check_bursts(artist.name_and_key(), crowd[:150], visitor)
    check_watchers(crowd, visitor)
finally:
    server.kill()
