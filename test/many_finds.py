#!/usr/bin/env python3
"""A million finds by other people don't stop a newcomer from finding a picture, or from
seeing who found it first."""
import re

from hall import Player, kill_and_restart, start_server

server = start_server()
try:
    # These all show from the entrance, so each new name finds them as it comes in.
    artist = Player("artist")
    while "Hung" in artist.hang("#", "M13 40 1 1"):
        pass

    for number in range(1_010):
        guest = Player(f"guest-{number}", address=f"127.0.0.{2 + number // 500}")
        assert guest.welcome.count("You found") == 995, f"guest {number}: {guest.welcome[-150:]}"

    server = kill_and_restart(server)
    newcomer = Player("newcomer")
    assert "M13 at moment 40 (1,011 finders)\nYou have found 995 of" in newcomer.ask("list 1000")

    first, *lines, more, _ = newcomer.ask("finders 1000").split("\n")
    assert first.endswith("(1,011 finders)") and more == "And 1001 more."
    shown = [re.fullmatch(r"Found by (\S+) on (.*) UTC\.", line).group(2, 1) for line in lines]
    assert len(set(shown)) == 10 and shown == sorted(shown), shown
finally:
    server.kill()
