#!/usr/bin/env python3
"""A whole client for a toy game, in which each command takes a point of health from one unit.

usage: toy.py PORT [PLAYERS]

It plays every seat itself. The last seat's copy goes wrong in turn 5, and it loses its connection
after turn 10, halfway through sending a command.
"""
import asyncio
import hashlib
import json
import sys
import zlib

UNITS = [7, 4242, 3_000_000_000]


def snapshot_of(world):
    """Equal worlds have to give equal bytes, so the units are sorted."""
    return json.dumps(sorted(world.items())).encode()


def parts_of(world, first, size):
    step = size // 16
    starts = range(first, first + size, step)
    parts = [{unit: world[unit] for unit in world if at <= unit < at + step} for at in starts]
    return [zlib.crc32(snapshot_of(part)) for part in parts]


async def play(port, players):
    reader, writer = await asyncio.open_connection("127.0.0.1", port)
    world = {unit: 100 for unit in UNITS}
    history = {}  # the world after each turn that isn't agreed yet
    commands = []  # all that this player has given, in case some have to be sent again
    unsent = []
    seat, key, is_paused = None, None, False

    def say(*words):
        writer.write(" ".join(map(str, words)).encode() + b"\n")

    def finish_turn(turn):
        history[turn] = dict(world)
        say("sum", turn, hashlib.sha256(snapshot_of(world)).hexdigest())

    say("join", "toy", players)
    while line := (await reader.readline()).decode().strip():
        is_odd = seat == players - 1
        if is_odd and line.startswith(("diverged", "paused", "found", "restore", "rejoining")):
            print(line)
        match line.split():
            case ["start", mine, *_]:
                seat = int(mine)
                say("key")
                commands.append(f"do 0 hit {UNITS[seat % len(UNITS)]}")
                say(commands[-1])
            case ["key", mine]:
                key = mine
            case ["rejoining", *_, count]:
                unsent = commands[int(count):]
            case ["turn", turn, count]:
                for _ in range(int(count)):
                    match (await reader.readline()).decode().split():
                        case ["do", _, "hit", unit]:
                            world[int(unit)] -= 1
                if is_odd and turn == "5":
                    world[4242] += 1
                finish_turn(turn)
            case ["agreed", turn]:
                if turn == "20":
                    return f"turn 20 is agreed: {history[turn]}", writer
                del history[turn]
                if is_odd and turn == "10":
                    commands.append("do 10 hit 7")
                    writer.write(commands[-1][:5].encode())
                    writer.close()
                    reader, writer = await asyncio.open_connection("127.0.0.1", port)
                    say("rejoin", key)
            case ["ping"]:
                say("pong")
            case ["probe", turn, first, size]:
                say("parts", turn, first, size, *parts_of(history[turn], int(first), int(size)))
            case ["upload", turn]:
                snapshot = snapshot_of(history[turn])
                say("snapshot", turn, len(snapshot))
                writer.write(snapshot)
            case ["restore", turn, size]:
                world = dict(json.loads(await reader.readexactly(int(size))))
                finish_turn(turn)
                while unsent:
                    say(unsent.pop(0))
            case ["paused", _]:
                is_paused = True
            case ["found", *_] if is_paused:
                return "the game is paused", writer
            case ["bye", reason]:
                raise ConnectionError(reason)
    raise ConnectionError("the server hung up")


async def main(port, players=3):
    # Nobody hangs up until everyone is done, since that would end a pause.
    results = await asyncio.gather(*(play(port, players) for _ in range(players)))
    print(*{outcome for outcome, _ in results}, sep="\n")
    for _, writer in results:
        writer.close()


asyncio.run(main(*map(int, sys.argv[1:])))
