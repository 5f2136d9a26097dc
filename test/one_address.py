#!/usr/bin/env python3
"""However many connections one address keeps busy, a visitor from another is served promptly."""
import random
import statistics
import time

from hall import SOLID, Player, any_vantage, start_server


def seconds_for_a_look(visitor):
    began = time.monotonic()
    visitor.ask("look")
    return time.monotonic() - began


def lateness_of_next_moment(visitor):
    due = int(time.time() + 1.2)
    visitor.ask(f"wait {due % 60}")
    return time.time() - due


def check_watchers(crowd, visitor):
    """A moment may wait for a few of the crowd's looks, but not for hundreds."""
    allowed = 0.15 + 10 * seconds_for_a_look(visitor)
    for player in crowd:
        player.send("watch")

    late = [lateness_of_next_moment(visitor) for _ in range(5)]
    assert statistics.mean(late) < allowed, f"moments came this many seconds late: {late}"


random.seed(1)
server = start_server()
try:
    artist = Player("artist")
    crowd = [Player(artist.name_and_key()) for _ in range(800)]
    for _ in range(150):  # A look costs the most once the tiles are claimed.
        artist.hang(SOLID, any_vantage())

    visitor = Player("visitor", address="127.0.0.2")
    check_watchers(crowd, visitor)
finally:
    server.kill()
