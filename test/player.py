"""A client that answers at once, and a server for it to play on. Several scripts share these."""
import asyncio
import hashlib
import os
import resource
import socket
import subprocess
import time

PORT = int(os.environ["PORT"])
PIECE = 16 << 10
ENTERED = []  # Otherwise a player that a script is done with would be collected, and hang up.


class State:
    def __init__(self, size):
        self.snapshot = os.urandom(size)
        self.checksum = hashlib.sha256(self.snapshot).hexdigest()


class Player:
    """Speeds are in bytes a second. It sends `commands` of the largest size after each turn."""

    def __init__(self, state=State(32), has_key=True, commands=0, read_speed=None, upload_speed=None):
        self.state, self.has_key, self.commands = state, has_key, commands
        self.read_speed, self.upload_speed = read_speed, upload_speed
        self.seat = self.key = self.restored = self.farewell = None
        self.is_odd = self.is_frozen = False
        self.agreed, self.news, self.read_until = 0, [], 0

    async def enter(self, first_line):
        """Returns whether the server let it in."""
        link = socket.socket()
        link.setsockopt(socket.SOL_SOCKET, socket.SO_RCVBUF, 64 << 10)
        link.connect(("127.0.0.1", PORT))
        self.reader, self.writer = await asyncio.open_connection(sock=link)
        self.outgoing = asyncio.Queue()
        self.tasks = [asyncio.create_task(self.write())]
        ENTERED.append(self)
        self.say(first_line)
        self.greeting = await self.read_line()
        await self.hear(self.greeting)
        if not self.farewell:
            self.tasks.append(asyncio.create_task(self.play()))
        return not self.farewell

    def drop(self):
        for task in self.tasks:
            task.cancel()
        self.writer.close()

    def say(self, line):
        if not self.is_frozen:
            self.outgoing.put_nowait(f"{line}\n".encode())

    async def write(self):
        while True:
            data = memoryview(await self.outgoing.get())
            for at in range(0, len(data), 4 * PIECE):
                self.writer.write(data[at : at + 4 * PIECE])
                await self.writer.drain()
                if self.upload_speed and data.obj is self.state.snapshot:
                    await asyncio.sleep(4 * PIECE / self.upload_speed)

    async def pace(self, size):
        """Takes the time that `size` bytes would on its link."""
        if self.read_speed:
            self.read_until = max(self.read_until, time.monotonic() - 0.05) + size / self.read_speed
            await asyncio.sleep(self.read_until - time.monotonic())

    async def read_line(self):
        line = await self.reader.readline()
        assert line, "the server hung up"
        await self.pace(len(line))
        return line.decode().strip()

    async def play(self):
        while not self.farewell:
            await self.hear(await self.read_line())

    async def hear(self, line):
        checksum = "0" * 64 if self.is_odd else self.state.checksum
        match line.split():
            case ["start" | "rejoining", seat, *_]:
                self.seat = int(seat)
                if self.has_key and line.startswith("start"):
                    self.say("key")
            case ["key", key]:
                self.key = key
            case ["turn", turn, count]:
                for _ in range(int(count)):
                    await self.read_line()
                self.say(f"sum {turn} {checksum}")
                for _ in range(self.commands):
                    self.say(f"do {turn} {'x' * 1024}")
            case ["ping"]:
                self.say("pong")
            case ["agreed", turn]:
                self.agreed = int(turn)
            case ["probe", turn, first, size]:
                self.say(f"parts {turn} {first} {size}" + f" {self.is_odd}" * 16)
            case ["upload", turn]:
                self.say(f"snapshot {turn} {len(self.state.snapshot)}")
                self.outgoing.put_nowait(self.state.snapshot)
            case ["restore", turn, size]:
                for at in range(0, int(size), PIECE):
                    piece = await self.reader.readexactly(min(PIECE, int(size) - at))
                    assert piece == self.state.snapshot[at : at + PIECE]
                    await self.pace(len(piece))
                self.is_odd, self.restored = False, int(turn)
                self.say(f"sum {turn} {self.state.checksum}")
            case ["bye", reason]:
                self.farewell = reason
            case ["away" | "back" | "gone" | "paused", _]:
                self.news.append(line)


async def until(players, condition):
    """Waits until the condition holds for all the players, who mustn't be dismissed before."""
    while late := [player for player in players if not condition(player)]:
        for player in late:
            assert not player.farewell, f"seat {player.seat} got bye {player.farewell}"
            for task in player.tasks:
                if task.done():
                    task.result()
        await asyncio.sleep(0.05)


def run(check, *arguments, options=(), memory=None, files=None, seconds=60):
    """Runs `check` against a server of its own, which may have that much memory and open files."""
    print(check.__name__, *arguments, flush=True)
    _, max_files = resource.getrlimit(resource.RLIMIT_NOFILE)
    resource.setrlimit(resource.RLIMIT_NOFILE, (min(4096, max_files), max_files))
    with subprocess.Popen(
        [os.environ["PROGRAM"], "--listen", f"127.0.0.1:{PORT}", *options],
        stdout=subprocess.PIPE,
        env={**os.environ, **({"STET_MEMORY": memory} if memory else {})},
        preexec_fn=files and (lambda: resource.setrlimit(resource.RLIMIT_NOFILE, (files, files))),
    ) as server:
        try:
            assert server.stdout.readline().startswith(b"listening")
            asyncio.run(asyncio.wait_for(check(*arguments), seconds))
        finally:
            server.terminate()
            ENTERED.clear()
    assert server.returncode == 0
