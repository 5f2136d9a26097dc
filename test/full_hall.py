#!/usr/bin/env python3
"""Runs the built server at its largest: a full wall, 1,000 pictures, a crowd and a kill."""
import random
import time

from hall import DATA, SOLID, Player, any_spot, any_vantage, kill_and_restart, start_server

CORNERS = "\n".join(["#" + "." * 23] + ["." * 24] * 10 + ["." * 23 + "#"])


def timed(what, count, work):
    began = time.monotonic()
    result = work()
    print(f"{what}: {(time.monotonic() - began) * 1000 / count:.1f} ms each")
    return result


def fill_wall(artist):
    """Reserves many blanks, then claims most tiles, and then shares tiles up to the limit."""
    assert "Hung" in artist.hang(SOLID, "A1 0 1 1")
    replies = [artist.hang(CORNERS, any_vantage()) for _ in range(150)]
    assert all("Hung" in reply for reply in replies)
    replies = [artist.hang(SOLID, any_vantage()) for _ in range(150)]
    assert "Refused: too few tiles" in replies[-1]
    assert "It would be refused." in timed("preview", 1, lambda: artist.ask("preview Y13 30"))

    while "Hung" in (reply := artist.hang(SOLID, "A1 0 1 1")):
        assert "0 fresh (#), 288 shared (=)" in reply
    assert "holds 1000 pictures" in reply


def corner_by_candle(player):
    """The top left corner of the wall from A1, by a candle where the attendant is at moment 0."""
    for line in ["go C2", "drop"]:
        player.ask(line)
    return [row[1:25].replace("*", "#") for row in player.ask("go A1").splitlines()[1:13]]


def look_together(players):
    for player in players:
        player.send(f"go {any_spot()}")
    assert all("You are at" in player.reply() for player in players)


def check_data_is_private():
    """The saved wall has every hiding place, so no other user may read it, whatever the umask."""
    saved = list(DATA.rglob("*"))
    assert saved
    for path in [DATA, *saved]:
        assert path.stat().st_mode & 0o077 == 0, f"other users can reach {path}"


random.seed(1)
server = start_server()
try:
    artist = Player("artist")
    timed("hanging", 1000, lambda: fill_wall(artist))
    artist.ask(f"draw Late\n{SOLID}\nend")
    assert "would be refused: the wall holds 1000" in artist.ask("preview A1 0 1 1")

    hunter = Player("hunter")
    name_and_key = hunter.name_and_key()
    assert corner_by_candle(hunter) == SOLID.split()
    finds = hunter.ask("list 981")
    assert finds.count("A1 at moment 0 (1 finder)") == 20

    crowd = [Player(f"visitor-{number}") for number in range(200)]
    timed("looking", len(crowd), lambda: look_together(crowd))
    assert "Of 201," in hunter.ask("map")

    server = kill_and_restart(server)
    hunter = Player(name_and_key)
    assert hunter.ask("list 981").count("A1 at moment 0 (") == 20
    assert corner_by_candle(hunter) == SOLID.split()

    server.terminate()
    assert server.wait(10) == 0
    check_data_is_private()
finally:
    server.kill()
