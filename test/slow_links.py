#!/usr/bin/env python3
"""Runs the built server with slow snapshots, and suspends it.

usage: slow_links.py [SNAPSHOT_SIZE BYTES_PER_SECOND]
"""
import asyncio
import hashlib
import os
import signal
import socket
import subprocess
import sys
import time

PORT = int(os.environ["PORT"])
SIZE, SPEED = map(int, sys.argv[1:] or [512 << 10, 128 << 10])
SNAPSHOT = os.urandom(SIZE)
GOOD, BAD = hashlib.sha256(SNAPSHOT).hexdigest(), "0" * 64
PIECE = 16 << 10


async def connect(name, players):
    link = socket.socket()
    link.setsockopt(socket.SOL_SOCKET, socket.SO_RCVBUF, 64 << 10)
    link.connect(("127.0.0.1", PORT))
    reader, writer = await asyncio.open_connection(sock=link)
    writer.write(f"join {name} {players}\n".encode())
    return reader, writer


async def pieces(is_slow):
    """Yields the bounds of each piece of the snapshot, when a link would have carried it."""
    began = time.monotonic()
    for at in range(0, SIZE, PIECE):
        if is_slow:
            await asyncio.sleep(began + (at + PIECE) / SPEED - time.monotonic())
        yield at, min(at + PIECE, SIZE)


async def play(name, slow_seats, has_key):
    """Seat 2 diverges at turn 10. Nobody may be dismissed, and turn 70 has to be agreed."""
    reader, writer = await connect(name, 3)
    restores = 0

    def say(line):
        writer.write(f"{line}\n".encode())

    while True:
        line = await reader.readline()
        match line.decode().split():
            case ["start", mine, *_]:
                seat = int(mine)
                if has_key:
                    say("key")
            case ["turn", turn, _]:
                checksum = BAD if seat == 2 and int(turn) >= 10 and not restores else GOOD
                say(f"sum {turn} {checksum}")
            case ["ping"]:
                say("pong")
            case ["probe", turn, first, size]:
                say(f"parts {turn} {first} {size}" + f" {checksum}" * 16)
            case ["upload", turn]:
                say(f"snapshot {turn} {SIZE}")
                async for at, end in pieces(seat in slow_seats):
                    writer.write(SNAPSHOT[at:end])
            case ["restore", turn, _]:
                async for at, end in pieces(seat in slow_seats):
                    assert await reader.readexactly(end - at) == SNAPSHOT[at:end]
                restores += 1
                say(f"sum {turn} {GOOD}")
            case ["agreed", "70"]:
                assert restores == (seat == 2)
                return writer  # Nobody hangs up until everyone is done.
            case [] | ["bye" | "gone" | "paused", *_]:
                raise AssertionError(line or "the server hung up")


async def slow_snapshots(_):
    games = [("upload", [0]), ("restore", [2])]
    games = [(f"{name}-{has_key}", slow, has_key) for name, slow in games for has_key in (False, True)]
    await asyncio.gather(*(play(*game) for game in games for _ in range(3)))


async def stall(server):
    """A busy machine can only make the second turn seem later."""
    reader, writer = await connect("stall", 1)
    turns = []

    async def listen():
        while line := await reader.readline():
            if line.startswith(b"turn"):
                turns.append(time.monotonic())

    listening = asyncio.create_task(listen())
    while len(turns) < 3:
        await asyncio.sleep(0.01)
    server.send_signal(signal.SIGSTOP)
    try:
        await asyncio.sleep(1)
    finally:
        before, resumed = len(turns), time.monotonic()
        server.send_signal(signal.SIGCONT)
    while len(turns) < before + 2:
        await asyncio.sleep(0.01)
    assert turns[before + 1] - resumed >= 0.1
    listening.cancel()
    writer.close()


for check, patience in [(slow_snapshots, "2s"), (stall, "30s")]:
    command = [os.environ["PROGRAM"], "--listen", f"127.0.0.1:{PORT}", "--patience", patience]
    with subprocess.Popen(command, stdout=subprocess.PIPE) as server:
        try:
            assert server.stdout.readline().startswith(b"listening")
            asyncio.run(asyncio.wait_for(check(server), 60 + SIZE / SPEED))
        finally:
            server.terminate()
    assert server.returncode == 0
