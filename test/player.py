"""The client that the scripts play with. It answers at once, unless it's told otherwise."""
import asyncio
import collections
import hashlib
import os
import socket
import time

PORT = int(os.environ["PORT"])
PIECE = 16 << 10
NEVER = float("inf")

ENTERED = []  # Otherwise a player that a script is done with would be collected, and hang up.
FAILURES = []  # Any player's failure fails the script.


class State:
    def __init__(self, size):
        self.snapshot = os.urandom(size)
        self.checksum = hashlib.sha256(self.snapshot).hexdigest()


class Pace:
    """One direction of a player's link. It has no limit if its speed is None."""

    def __init__(self, speed):
        self.speed, self.busy_until = speed, 0

    async def carry(self, size):
        """Takes the time that `size` bytes would. It makes up for waking late, but not for a wait."""
        if self.speed:
            self.busy_until = max(self.busy_until, time.monotonic() - 0.05) + size / self.speed
            await asyncio.sleep(self.busy_until - time.monotonic())


class Player:
    def __init__(
        self,
        state=State(32),
        has_key=True,
        forbidden=(),  # It fails if a line begins with one of these words, once it has got in.
        commands=0,  # how many it gives after each turn
        command_size=1024,
        first_report=1,  # It reports nothing until this turn.
        goes_wrong_at=NEVER,
        freezes_at=NEVER,
        read_speed=None,  # in bytes a second
        upload_speed=None,
        restore_delay=0,  # how many seconds it waits before it reads a snapshot
    ):
        self.state, self.has_key, self.forbidden = state, has_key, forbidden
        self.commands, self.command_size, self.first_report = commands, command_size, first_report
        self.goes_wrong_at, self.freezes_at = goes_wrong_at, freezes_at
        self.read_pace, self.upload_pace = Pace(read_speed), Pace(upload_speed)
        self.restore_delay = restore_delay

        # A script may change these as it plays.
        self.is_odd = self.is_frozen = False
        self.may_read, self.may_finish_upload = asyncio.Event(), asyncio.Event()
        self.may_read.set()
        self.may_finish_upload.set()

        self.seat = self.key = self.farewell = None
        self.turn = self.reported = self.agreed = 0
        self.has_begun_upload = False
        self.news, self.restored_to = [], []
        self.digests, self.turn_times, self.news_before = {}, {}, {}  # by turn
        self.upload_times, self.restore_times = [], []  # when each of those lines came

        # Its own commands. Each is a hash, along with its turn once it has one.
        self.unanswered, self.accepted, self.played = collections.deque(), [], []

    async def enter(self, first_line):
        """Returns whether the server let it in."""
        link = socket.socket()
        link.setsockopt(socket.SOL_SOCKET, socket.SO_RCVBUF, 64 << 10)
        if self.upload_pace.speed:
            # Otherwise the system would hold megabytes during a wait, and then send them at once.
            link.setsockopt(socket.SOL_SOCKET, socket.SO_SNDBUF, 32 << 10)
        link.connect(("127.0.0.1", PORT))
        self.reader, self.writer = await asyncio.open_connection(sock=link)
        self.outgoing = asyncio.Queue()
        self.tasks = [asyncio.create_task(self.write())]
        ENTERED.append(self)
        self.say(first_line)
        self.greeting = (await self.read_line()).decode().strip()
        await self.hear(self.greeting)
        if not self.farewell:
            self.tasks.append(asyncio.create_task(self.play()))
        return not self.farewell

    def drop(self):
        for task in self.tasks:
            task.cancel()
        self.writer.close()

    def send(self, data):
        if not self.is_frozen:
            self.outgoing.put_nowait(data)

    def say(self, line):
        self.send(f"{line}\n".encode())

    def give(self, texts, seen=0):
        self.unanswered += [hash(text + b"\n") for text in texts]
        self.send(b"".join(b"do %d %s\n" % (seen, text) for text in texts))

    async def write(self):
        try:
            while True:
                data = await self.outgoing.get()
                if data is self.state.snapshot:
                    await self.upload()
                else:
                    self.writer.write(data)
                    await self.writer.drain()
        except ConnectionError:
            pass  # `play` fails, unless the server said why.
        except Exception as failure:
            FAILURES.append(failure)

    async def upload(self):
        snapshot = memoryview(self.state.snapshot)
        for at in range(0, len(snapshot), PIECE):
            piece = snapshot[at : at + PIECE]
            await self.upload_pace.carry(len(piece))
            self.writer.write(piece)
            self.has_begun_upload = True
            await self.writer.drain()
            await self.may_finish_upload.wait()

    async def read_line(self):
        line = await self.reader.readline()
        assert line, "the server hung up"
        await self.read_pace.carry(len(line))
        return line

    async def play(self):
        try:
            while not self.farewell and await self.may_read.wait():
                line = (await self.read_line()).decode().strip()
                assert line.split()[0] not in self.forbidden, f"seat {self.seat} got {line}"
                await self.hear(line)
        except Exception as failure:
            FAILURES.append(failure)

    async def hear(self, line):
        match line.split():
            case ["start" | "rejoining", seat, *_]:
                self.seat = int(seat)
                if self.has_key and line.startswith("start"):
                    self.say("key")
            case ["key", key]:
                self.key = key
            case ["queued", turn]:
                self.accepted.append((int(turn), self.unanswered.popleft()))
            case ["refused"]:
                self.unanswered.popleft()
            case ["turn", turn, count]:
                self.play_turn(int(turn), [await self.read_line() for _ in range(int(count))])
            case ["ping"]:
                self.say("pong")
            case ["agreed", turn]:
                self.agreed = int(turn)
            case ["probe", turn, first, size]:
                self.say(f"parts {turn} {first} {size}" + f" {self.is_odd}" * 16)
            case ["upload", turn]:
                self.upload_times.append(time.monotonic())
                self.say(f"snapshot {turn} {len(self.state.snapshot)}")
                self.send(self.state.snapshot)
            case ["restore", turn, size]:
                self.restore_times.append(time.monotonic())
                await self.restore(int(turn), int(size))
            case ["bye", reason]:
                self.farewell = reason
            case ["away" | "back" | "gone" | "paused", _]:
                self.news.append(line)

    def play_turn(self, turn, actions):
        digest = hash(b"".join(actions))
        if turn not in self.digests:
            self.turn, self.digests[turn], self.turn_times[turn] = turn, digest, time.monotonic()
            self.news_before[turn] = self.news.copy()
            self.is_odd |= turn == self.goes_wrong_at
            self.is_frozen |= turn == self.freezes_at
            mine = b"do %d " % self.seat
            self.played += [(turn, hash(a[len(mine) :])) for a in actions if a.startswith(mine)]
            if self.commands:
                self.give([b"x" * self.command_size] * self.commands, seen=turn - 1)
        assert self.digests[turn] == digest, f"turn {turn} changed when it was sent again"
        if turn >= self.first_report:
            self.report_through(turn)

    def report_through(self, turn):
        while self.reported < turn:
            self.reported += 1
            self.say(f"sum {self.reported} {'0' * 64 if self.is_odd else self.state.checksum}")

    async def restore(self, turn, size):
        assert size == len(self.state.snapshot)
        await asyncio.sleep(self.restore_delay)
        for at in range(0, size, PIECE):
            piece = await self.reader.readexactly(min(PIECE, size - at))
            assert piece == self.state.snapshot[at : at + PIECE]
            await self.read_pace.carry(len(piece))
        self.is_odd, self.reported = False, turn - 1
        self.restored_to.append(turn)
        self.report_through(turn)


async def start_game(name, players):
    """The players get their seats in this order."""
    for player in players:
        assert await player.enter(f"join {name} {len(players)}"), player.greeting
    return players


async def fill(first_line, **traits):
    """Adds players until the server is full. The one who didn't get in keeps their connection."""
    players = []
    while await (player := Player(**traits)).enter(first_line.format(len(players))):
        players.append(player)
    assert player.farewell == "full"
    return players


def raise_any_failure():
    if FAILURES:
        raise FAILURES[0]


async def until(players, condition):
    """Waits until the condition holds for all the players, who mustn't be dismissed before."""
    while late := [player for player in players if not condition(player)]:
        raise_any_failure()
        for player in late:
            assert not player.farewell, f"seat {player.seat} got bye {player.farewell}"
        await asyncio.sleep(0.02)
