#!/usr/bin/env python3
"""Fills the built server's memory with commands. It has to refuse more, and lose none it accepted."""
import os
import socket
import subprocess
import time

PORT = int(os.environ["PORT"])
COMMANDS = 100  # Under 128, so that only memory can be the reason for a refusal.


class Player:
    """Plays alone and reports nothing, so the server has to keep every turn."""

    def __init__(self):
        self.socket = socket.create_connection(("127.0.0.1", PORT), timeout=60)
        self.lines = self.socket.makefile("rb")
        self.socket.sendall(b"join solo 1\n")
        self.greeting = self.lines.readline()
        self.accepted, self.played, self.answers = [], [], []

    def read(self):
        line = self.lines.readline()
        assert line and not line.startswith(b"bye"), line
        if line.startswith(b"do "):
            self.played.append(line)
        elif line.startswith((b"queued", b"refused")):
            self.answers.append(line.startswith(b"queued"))

    def flood(self):
        commands = [b"do 0 %01024d\n" % i for i in range(COMMANDS)]
        self.socket.sendall(b"".join(commands))
        while len(self.answers) < COMMANDS:
            self.read()
        self.accepted = [command for command, is_queued in zip(commands, self.answers) if is_queued]

    def close(self):
        self.lines.close()
        self.socket.close()


def has_room():
    player = Player()
    if player.greeting != b"bye full\n":
        player.flood()
    player.close()
    return len(player.accepted) == COMMANDS


def check():
    # These all join while memory is plentiful, and their buffers only grow afterwards.
    players = [Player() for _ in range(110)]
    assert all(player.greeting.startswith(b"start") for player in players)
    for player in players:
        player.flood()
    assert len(players[0].accepted) == COMMANDS and len(players[-1].accepted) < COMMANDS

    # Sealing a turn frees a little, which may let a few more in.
    while (newcomer := Player()).greeting != b"bye full\n":
        newcomer.flood()
        players.append(newcomer)
        assert len(players) < 120

    for player in players:
        while len(player.played) < len(player.accepted):
            player.read()
        assert player.played == player.accepted

    for player in players:
        player.close()
    deadline = time.monotonic() + 30
    while not has_room():
        assert time.monotonic() < deadline, "the memory never came back"
        time.sleep(0.1)


os.environ["STET_MEMORY"] = "58M"  # The server keeps 18 MB free for repairs, out of 70% of this.
options = ["--listen", f"127.0.0.1:{PORT}", "--turn-ms", "2000", "--patience", "5m"]
with subprocess.Popen([os.environ["PROGRAM"], *options], stdout=subprocess.PIPE) as server:
    try:
        assert server.stdout.readline().startswith(b"listening")
        check()
    finally:
        server.terminate()
assert server.returncode == 0
