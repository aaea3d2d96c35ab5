#!/usr/bin/env python3
"""Has 8 of 16 players freeze in the built server, which then stalls while it waits for them."""
import asyncio
import os
import signal
import subprocess
import time

PORT = int(os.environ["PORT"])
CHECKSUM = "0" * 64


async def connect(first_line):
    reader, writer = await asyncio.open_connection("127.0.0.1", PORT)
    writer.write(f"{first_line}\n".encode())
    return reader, writer


async def play_until(player, last_line):
    """Answers all that comes before `last_line`, and returns those lines."""
    reader, writer = player
    lines = []
    while (line := (await reader.readline()).decode().strip()) != last_line:
        lines.append(line)
        match line.split():
            case ["start", *_]:
                writer.write(b"key\n")
            case ["turn", turn, _]:
                writer.write(f"sum {turn} {CHECKSUM}\n".encode())
            case ["ping"]:
                writer.write(b"pong\n")
            case [] | ["bye" | "gone", *_]:
                raise AssertionError(line or "the server hung up")
    return lines


async def freeze(player):
    lines = await play_until(player, "turn 11 0")
    key = next(line.split()[1] for line in lines if line.startswith("key "))
    assert (await player[0].read()).endswith(b"bye timeout\n")
    reader, _ = await connect(f"rejoin {key}")
    assert (await reader.readline()).startswith(b"rejoining ")


async def wait_through_stall(player, server):
    """The stall is longer than the grace, and uses none of it."""
    await play_until(player, "turn 60 0")
    server.send_signal(signal.SIGSTOP)
    try:
        await asyncio.sleep(3)
    finally:
        resumed = time.monotonic()
        server.send_signal(signal.SIGCONT)
    lines = await play_until(player, "turn 61 0")
    assert 1.5 <= time.monotonic() - resumed < 10
    assert sum(line.startswith("away ") for line in lines) == 8


async def check(server):
    watcher, *others = [await connect("join game 16") for _ in range(16)]
    await asyncio.gather(
        wait_through_stall(watcher, server),
        *(play_until(player, "turn 61 0") for player in others[:7]),
        *map(freeze, others[7:]),
    )


command = [os.environ["PROGRAM"], "--listen", f"127.0.0.1:{PORT}"]
with subprocess.Popen(command, stdout=subprocess.PIPE) as server:
    try:
        assert server.stdout.readline().startswith(b"listening")
        asyncio.run(asyncio.wait_for(check(server), 60))
    finally:
        server.terminate()
assert server.returncode == 0
