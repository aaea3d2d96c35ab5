#!/usr/bin/env python3
"""Has players rejoin a built server whose memory is full, from the largest snapshot."""
import asyncio
import hashlib
import os
import resource
import subprocess

PORT = int(os.environ["PORT"])
SNAPSHOT = os.urandom(8 << 20)
CHECKSUM = hashlib.sha256(SNAPSHOT).hexdigest()


async def connect(first_line):
    reader, writer = await asyncio.open_connection("127.0.0.1", PORT)
    writer.write(f"{first_line}\n".encode())
    return reader, writer, (await reader.readline()).decode().split()


class Player:
    async def enter(self, first_line):
        reader, self.writer, self.greeting = await connect(first_line)
        self.seat = self.key = self.restored = None
        self.agreed = 0
        self.task = asyncio.create_task(self.play(reader))
        return self

    def say(self, line):
        self.writer.write(f"{line}\n".encode())

    def drop(self):
        self.task.cancel()
        self.writer.close()

    async def play(self, reader):
        words = self.greeting
        while True:
            match words:
                case ["start", seat, *_]:
                    self.seat = int(seat)
                    self.say("key")
                case ["key", key]:
                    self.key = key
                case ["turn", turn, _]:
                    self.say(f"sum {turn} {CHECKSUM}")
                case ["ping"]:
                    self.say("pong")
                case ["agreed", turn]:
                    self.agreed = int(turn)
                case ["upload", turn]:
                    self.say(f"snapshot {turn} {len(SNAPSHOT)}")
                    self.writer.write(SNAPSHOT)
                case ["restore", turn, size]:
                    assert await reader.readexactly(int(size)) == SNAPSHOT
                    self.restored = int(turn)
                    self.say(f"sum {turn} {CHECKSUM}")
                case [] | ["bye" | "gone" | "diverged" | "paused", *_]:
                    raise AssertionError(words or "the server hung up")
            words = (await reader.readline()).decode().split()


async def until(players, condition):
    """Waits until the condition holds for all the players. It fails if any of them has."""
    while True:
        for player in players:
            if player.task.done():
                player.task.result()
        if all(map(condition, players)):
            return
        await asyncio.sleep(0.02)


async def rejoins_when_full():
    """All but one of each game drop, and strangers take all the room that there is."""
    players = [await Player().enter("join game 16") for _ in range(32)]
    await until(players, lambda player: player.key)
    stayers = [player for player in players if player.seat == 0]
    droppers = [player for player in players if player.seat != 0]
    for player in droppers:
        player.drop()
    await asyncio.sleep(0.5)

    strangers = []
    while not strangers or strangers[-1][2] != ["bye", "full"]:
        strangers.append(await connect(f"join lobby-{len(strangers)} 2"))

    back = await asyncio.gather(*(Player().enter(f"rejoin {player.key}") for player in droppers))
    for old, new in zip(droppers, back):
        assert new.greeting == ["rejoining", str(old.seat), "16", "100", "0"], new.greeting
    await until(back, lambda player: player.restored and player.agreed > player.restored)
    await until(stayers, lambda player: player.agreed > 0)


# Memory has to run out before the server's file descriptors do.
_, max_files = resource.getrlimit(resource.RLIMIT_NOFILE)
resource.setrlimit(resource.RLIMIT_NOFILE, (min(4096, max_files), max_files))

# With the larger limit, the listener's own count of connections could run out first.
for memory in ["48M", "160M"]:
    command = [os.environ["PROGRAM"], "--listen", f"127.0.0.1:{PORT}"]
    environment = {**os.environ, "STET_MEMORY": memory}
    with subprocess.Popen(command, stdout=subprocess.PIPE, env=environment) as server:
        try:
            assert server.stdout.readline().startswith(b"listening")
            asyncio.run(asyncio.wait_for(rejoins_when_full(), 60))
        finally:
            server.terminate()
    assert server.returncode == 0
