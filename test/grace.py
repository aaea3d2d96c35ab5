#!/usr/bin/env python3
"""Has 8 of 16 players freeze in the built server, which then stalls while it waits for them."""
import asyncio

from player import Player, start_game, until
from server import run, stall


async def time_out_and_rejoin(frozen):
    await until([frozen], lambda player: player.farewell == "timeout")
    assert await frozen.reader.read() == b""
    await (player := Player()).enter(f"rejoin {frozen.key}")
    assert player.greeting.startswith("rejoining "), player.greeting


async def wait_through_stall(players):
    """The stall is longer than the grace, and uses none of it."""
    watcher = players[0]
    await until([watcher], lambda player: player.turn == 60)
    assert not watcher.news
    resumed = await stall(3)
    await until(players, lambda player: player.turn > 60)
    assert 1.5 <= watcher.turn_times[61] - resumed < 10
    assert sum(line.startswith("away ") for line in watcher.news_before[61]) == 8


async def half_freeze():
    stayers = [Player(forbidden=["bye", "gone"]) for _ in range(8)]
    frozen = [Player(forbidden=["gone"], freezes_at=11) for _ in range(8)]
    await start_game("game", stayers + frozen)
    await asyncio.gather(wait_through_stall(stayers), *map(time_out_and_rejoin, frozen))


run(half_freeze)
