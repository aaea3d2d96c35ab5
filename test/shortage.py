#!/usr/bin/env python3
"""Plays games on a built server that has little memory. No honest player may lose their place."""
import asyncio
import hashlib
import itertools
import os
import socket
import subprocess

PORT = int(os.environ["PORT"])
LARGEST_SNAPSHOT = os.urandom(8 << 20)
LARGEST_COMMAND = b"do 0 " + b"x" * 1024 + b"\n"


class Player:
    """Has `snapshot` as its state, unless it's odd. It only reads while `may_read` is set."""

    def __init__(self, snapshot=b"", is_silent=False):
        self.snapshot, self.checksum = snapshot, hashlib.sha256(snapshot).hexdigest()
        self.is_odd, self.is_uploading, self.is_silent = False, False, is_silent
        self.turn = self.agreed = self.restores = self.accepted = self.played = 0
        self.may_read, self.may_finish_upload = asyncio.Event(), asyncio.Event()
        self.may_read.set()
        self.may_finish_upload.set()

    async def join(self, name, players):
        assert await self.try_to_join(name, players)

    async def try_to_join(self, name, players):
        link = socket.socket()
        link.setsockopt(socket.SOL_SOCKET, socket.SO_RCVBUF, 64 << 10)
        link.connect(("127.0.0.1", PORT))
        self.reader, self.writer = await asyncio.open_connection(sock=link)
        self.say(f"join {name} {players}")
        greeting = await self.reader.readline()
        if greeting == b"bye full\n":
            self.writer.close()
            return False
        await self.hear(greeting)
        self.task = asyncio.create_task(self.play())
        return True

    def say(self, line):
        self.writer.write(f"{line}\n".encode())

    def report(self, turn):
        self.turn = int(turn)
        if not self.is_silent:
            self.say(f"sum {turn} {'0' * 64 if self.is_odd else self.checksum}")

    async def play(self):
        while await self.may_read.wait():
            await self.hear(await self.reader.readline())

    async def hear(self, line):
        match line.decode().split():
            case ["start", seat, *_]:
                self.mine = f"do {seat} ".encode()
            case ["turn", turn, count]:
                for _ in range(int(count)):
                    self.played += (await self.reader.readline()).startswith(self.mine)
                self.report(turn)
            case ["queued", _]:
                self.accepted += 1
            case ["ping"]:
                self.say("pong")
            case ["agreed", turn]:
                self.agreed = int(turn)
            case ["probe", turn, first, size]:
                self.say(f"parts {turn} {first} {size}" + f" {self.is_odd}" * 16)
            case ["upload", turn]:
                self.say(f"snapshot {turn} {len(self.snapshot)}")
                self.writer.write(self.snapshot[:1000])
                self.is_uploading = True
                await self.may_finish_upload.wait()
                self.writer.write(self.snapshot[1000:])
            case ["restore", turn, size]:
                await asyncio.sleep(0.3)
                assert await self.reader.readexactly(int(size)) == self.snapshot
                self.is_odd, self.restores = False, self.restores + 1
                self.report(turn)
            case [] | ["bye" | "gone" | "paused" | "not-found", *_]:
                raise AssertionError(line or "the server hung up")


async def start_game(name, size, snapshot=b""):
    players = [Player(snapshot) for _ in range(size)]
    for player in players:
        await player.join(name, size)
    return players


async def until(players, condition):
    """Waits until the condition holds for all the players. It fails if any of them has."""
    while True:
        for player in players:
            if player.task.done():
                player.task.result()
        if all(map(condition, players)):
            return
        await asyncio.sleep(0.02)


async def repair(players, odd):
    """The `odd` players diverge. They alone have to be restored, and the games have to go on."""
    for player in odd:
        player.is_odd = True
    await until(players, lambda player: not player.is_odd)
    reached = {player: player.turn for player in players}
    await until(players, lambda player: player.agreed > reached[player])
    assert all(player.restores == (player in odd) for player in players)


async def fill_memory(hogs):
    """Adds a hog in each round, since a game stops taking commands 50 turns after it starts."""
    while await (newcomer := Player(is_silent=True)).try_to_join("solo", 1):
        hogs.append(newcomer)
        for hog in hogs:
            hog.writer.write(LARGEST_COMMAND * 100)
        await asyncio.sleep(0.1)


async def many_restores():
    """There's room for the snapshot, but not for a copy of it for each player."""
    players = await start_game("restores", 16, LARGEST_SNAPSHOT)
    await repair(players, odd=players[9:])


async def large_turns_read_late():
    """There's room for the turns, but not for a copy of one for each player."""
    players = await start_game("one", 16) + await start_game("two", 16)
    for player in players:
        player.may_read.clear()
    for _ in range(10):
        for player in players:
            player.writer.write(LARGEST_COMMAND * 128)
        await asyncio.sleep(0.2)
    for player in players:
        player.may_read.set()
    await until(players, lambda player: player.agreed >= 55 and player.played == player.accepted)
    assert all(player.played > 0 for player in players)


async def repairs_when_full(games, size, fills_during_upload):
    """No repair may wait for the games that filled the memory, or cost anyone their place."""
    players = []
    for _ in range(games):
        players += await start_game("game", size, LARGEST_SNAPSHOT)
    odd = [player for i, player in enumerate(players) if i % size > size // 2]
    donors = players[::size]

    # These report nothing, so the server has to keep their turns.
    hogs = [Player(is_silent=True) for _ in range(50)]
    for hog in hogs:
        await hog.join("solo", 1)

    if not fills_during_upload:
        await fill_memory(hogs)
    for donor in donors:
        donor.may_finish_upload.clear()
    repaired = asyncio.create_task(repair(players, odd))
    await until(donors, lambda donor: donor.is_uploading)
    if fills_during_upload:
        await fill_memory(hogs)
    for donor in donors:
        donor.may_finish_upload.set()
    await repaired
    assert not any(hog.task.done() for hog in hogs)


def run(check, *arguments, memory="64M"):
    print(check.__name__, *arguments, memory, flush=True)
    command = [os.environ["PROGRAM"], "--listen", f"127.0.0.1:{PORT}", "--patience", "2m"]
    environment = {**os.environ, "STET_MEMORY": memory}
    with subprocess.Popen(command, stdout=subprocess.PIPE, env=environment) as server:
        try:
            assert server.stdout.readline().startswith(b"listening")
            asyncio.run(asyncio.wait_for(check(*arguments), 60))
        finally:
            server.terminate()
    assert server.returncode == 0


if __name__ == "__main__":
    run(many_restores)
    run(large_turns_read_late)
    for memory, (games, size), fills_during_upload in itertools.product(
        ["48M", "128M"], [(1, 3), (1, 16), (5, 3)], [False, True]
    ):
        run(repairs_when_full, games, size, fills_during_upload, memory=memory)
