#!/usr/bin/env python3
"""The keeper empties a wall of 1,000 of the largest pictures, which leaves it as good as new."""
import random
import re
import time

from hall import SOLID, Player, any_spot, any_vantage, kill_and_restart, start_server

# Nearly all blanks. Those with one vantage share them, and the rest crowd the same cells.
CORNER = "\n".join(["#" + "." * 23] + ["." * 24] * 11)


def fill_wall(artist):
    """Returns how many tiles were claimed."""
    replies = [artist.hang(SOLID, "A1 0 1 1")]
    replies += [artist.hang(CORNER, f"{any_vantage()} 25 1") for _ in range(150)]
    replies += [artist.hang(SOLID, any_vantage()) for _ in range(100)]
    while "holds 1000" not in replies[-1]:
        replies += [artist.hang(CORNER, "A1 0 1 1"), artist.hang(SOLID, "A1 0 1 1")]
    return sum(int(re.search(r"(\d+) fresh", it).group(1)) for it in replies if "Hung" in it)


def take_down(keeper, numbers):
    """Returns how many tiles were freed."""
    began = time.monotonic()
    replies = [keeper.ask(f"remove {number} yes") for number in numbers]
    print(f"removing: {(time.monotonic() - began) * 1000 / len(numbers):.1f} ms each")
    return sum(int(re.search(r"Tiles freed: (\d+)", reply).group(1)) for reply in replies)


def restart_with_keeper(server, name_and_key):
    return kill_and_restart(server, keeper="keeper"), Player(name_and_key)


random.seed(1)
server = start_server()
try:
    name_and_key = Player("keeper").name_and_key()
    claimed = fill_wall(Player("artist"))
    numbers = random.sample(range(7, 1001), 994)

    server, keeper = restart_with_keeper(server, name_and_key)
    freed = take_down(keeper, numbers[:100])
    server, keeper = restart_with_keeper(server, name_and_key)
    assert " of 900." in keeper.ask("list")
    freed += take_down(keeper, numbers[100:])
    assert freed == claimed, f"{claimed} tiles were claimed, and {freed} freed"
    take_down(keeper, range(1, 7))

    server, keeper = restart_with_keeper(server, name_and_key)
    assert keeper.ask("list").startswith("You have found 0 of 0.")
    for _ in range(100):
        rows = keeper.ask(f"go {any_spot()}").splitlines()[1:19]
        assert not "".join(rows).strip("| ")
    reply = keeper.hang(SOLID, "A1 0 1 1")
    assert "288 fresh" in reply and "Hung as picture 1001," in reply
finally:
    server.kill()
