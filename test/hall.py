"""What the scripts share: starting and restarting the built server, and playing on it."""
import os
import random
import re
import socket
import subprocess
from pathlib import Path

PORT = int(os.environ["PORT"])
DATA = Path("hall")
SOLID = "\n".join(["#" * 24] * 12)


def start_server(log=None, keeper=None):
    options = ["--listen", f"127.0.0.1:{PORT}", "--data", DATA, "--pictures-per-day", "2000"]
    command = [os.environ["PROGRAM"], *options, *(["--keeper", keeper] if keeper else [])]
    server = subprocess.Popen(command, stdout=subprocess.PIPE, stderr=log, umask=0)
    assert server.stdout.readline().startswith(b"listening")
    return server


def kill_and_restart(server, keeper=None):
    """Returns the new server, which has only what the old one had saved."""
    server.kill()
    server.wait()
    return start_server(keeper=keeper)


class Player:
    def __init__(self, first_line, address="127.0.0.1"):
        """With no first line, the player stands at the door, and has read the greeting."""
        self.socket = socket.create_connection(("127.0.0.1", PORT), 60, (address, 0))
        self.welcome = self.ask(first_line) if first_line else self.reply("been before.\n")

    def name_and_key(self):
        return re.search(r"type: (.*)", self.welcome).group(1)

    def send(self, text):
        self.socket.sendall(f"{text}\r\n".encode())

    def reply(self, ending="\n> "):
        text = ""
        while not text.endswith(ending):
            part = self.socket.recv(1 << 16)
            assert part, f"the server hung up after: {text}"
            text += part.decode()
        return text

    def ask(self, text):
        self.send(text)
        return self.reply()

    def hang(self, rows, place):
        self.ask(f"draw {'x' * 40}\n{rows}\nend")
        return self.ask(f"hang {place}")


def any_spot():
    return f"{chr(65 + random.randrange(25))}{random.randint(1, 13)}"


def any_vantage():
    return f"{any_spot()} {random.randrange(60)}"
