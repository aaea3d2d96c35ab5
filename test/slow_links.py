#!/usr/bin/env python3
"""Runs the built server with slow snapshots, and suspends it.

usage: slow_links.py [SNAPSHOT_SIZE BYTES_PER_SECOND]
"""
import asyncio
import sys

from player import NEVER, Player, State, start_game, until
from server import run, stall

SIZE, SPEED = map(int, sys.argv[1:] or [512 << 10, 128 << 10])
STATE = State(SIZE)


async def repair(slow_part, has_key):
    """Seat 2 diverges at turn 10. Nobody may be dismissed, and turn 70 has to be agreed."""
    traits = dict(state=STATE, has_key=has_key, forbidden=["bye", "gone", "paused"])
    players = [
        Player(upload_speed=SPEED if slow_part == "upload" else None, **traits),
        Player(**traits),
        Player(read_speed=SPEED if slow_part == "restore" else None, goes_wrong_at=10, **traits),
    ]
    await start_game(f"{slow_part}-{has_key}", players)
    await until(players, lambda player: player.agreed >= 70)
    assert [player.restored_to for player in players] == [[], [], [10]]


async def slow_snapshots():
    parts = ["upload", "restore"]
    await asyncio.gather(*(repair(part, has_key) for part in parts for has_key in [False, True]))


async def turns_after_stall():
    """A busy machine can only make the second turn seem later."""
    [player] = await start_game("stall", [Player(has_key=False, first_report=NEVER)])
    await until([player], lambda player: player.turn >= 3)
    resumed = await stall(1)
    second = player.turn + 2
    await until([player], lambda player: player.turn >= second)
    assert player.turn_times[second] - resumed >= 0.1


run(slow_snapshots, options=["--patience", "2s"], seconds=60 + SIZE / SPEED)
run(turns_after_stall)
