#!/usr/bin/env python3
"""Runs the built server at its largest sizes, with many games, and with a player who won't read."""
import asyncio
import hashlib
import os
import subprocess
import time

PORT = int(os.environ["PORT"])
LARGEST_SNAPSHOT = os.urandom(8 << 20)
GOOD = hashlib.sha256(LARGEST_SNAPSHOT).hexdigest()
BAD = "0" * 64


async def play(name, players, turns, commands, command_size, odd_seats=0, first_report=1):
    """Plays until `turns` are agreed, and returns a digest of each and the number of restores.

    The first `odd_seats` begin with a wrong state. Nothing is reported before `first_report`.
    """
    reader, writer = await asyncio.open_connection("127.0.0.1", PORT)
    digests, promised, played = {}, [], []
    reported = restores = 0

    def say(line):
        writer.write(f"{line}\n".encode())

    say(f"join {name} {players}")
    while line := await reader.readline():
        match line.decode().split():
            case ["start", seat, *_]:
                checksum = BAD if int(seat) < odd_seats else GOOD
                mine = f"do {seat} ".encode()
            case ["turn", number, count]:
                turn = int(number)
                body = b"".join([await reader.readline() for _ in range(int(count))])
                if turn not in digests:
                    played += [turn] * body.count(mine)
                    say("\n".join([f"do {turn - 1} {'x' * command_size}"] * commands))
                assert digests.setdefault(turn, hash(body)) == hash(body)
                while first_report <= turn and reported < turn:
                    reported += 1
                    say(f"sum {reported} {checksum}")
            case ["queued", turn]:
                promised.append(int(turn))
            case ["ping"]:
                say("pong")
            case ["probe", turn, first, size]:
                say(f"parts {turn} {first} {size}" + f" {checksum}" * 16)
            case ["upload", turn]:
                say(f"snapshot {turn} {len(LARGEST_SNAPSHOT)}")
                writer.write(LARGEST_SNAPSHOT)
            case ["restore", turn, size]:
                assert await reader.readexactly(int(size)) == LARGEST_SNAPSHOT
                checksum, reported, restores = GOOD, int(turn), restores + 1
                say(f"sum {turn} {checksum}")
            case ["agreed", turn] if int(turn) == turns:
                assert played and played == [turn for turn in promised if turn in digests]
                writer.close()
                return [digests[turn] for turn in range(1, turns + 1)], restores
            case ["bye" | "paused" | "not-found", *_]:
                raise AssertionError(line)
    raise AssertionError("the server hung up")


async def game(name, players, odd_seats=0, absent=0, **load):
    seats = range(players - absent)
    results = await asyncio.gather(*(play(name, players, odd_seats=odd_seats, **load) for _ in seats))
    assert all(digests == results[0][0] for digests, _ in results)
    assert sum(restores for _, restores in results) == odd_seats


async def largest_game():
    """Seven of 16 are restored from the largest snapshot, with 49 of the largest turns since."""
    await game("largest", 16, 7, turns=55, commands=128, command_size=1024, first_report=50)


async def many_games():
    load = dict(turns=30, commands=1, command_size=20)
    await asyncio.gather(*(game(f"game-{i}", 4, **load) for i in range(200)))


async def deaf_player():
    _, deaf = await asyncio.open_connection("127.0.0.1", PORT)
    deaf.write(b"join deaf 3\n")
    await game("deaf", 3, absent=1, turns=55, commands=128, command_size=1024)
    deaf.close()


for check, patience in [(largest_game, "60s"), (many_games, "30s"), (deaf_player, "6s")]:
    command = [os.environ["PROGRAM"], "--listen", f"127.0.0.1:{PORT}", "--patience", patience]
    with subprocess.Popen(command, stdout=subprocess.PIPE) as server:
        try:
            assert server.stdout.readline().startswith(b"listening")
            began = time.monotonic()
            asyncio.run(asyncio.wait_for(check(), 90))
            print(f"{check.__name__}: {time.monotonic() - began:.1f} s")
        finally:
            server.terminate()
    assert server.returncode == 0
