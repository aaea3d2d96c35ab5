#!/usr/bin/env python3
"""Has 30 players rejoin two games, from the largest snapshot, once strangers have filled the memory."""
import asyncio

from player import Player, State, fill, start_game, until
from server import run

TRAITS = dict(state=State(8 << 20), forbidden=["bye", "gone", "diverged", "paused"])


async def rejoin(old):
    await (player := Player(**TRAITS)).enter(f"rejoin {old.key}")
    assert player.greeting == f"rejoining {old.seat} 16 100 0", player.greeting
    return player


async def rejoins_when_full():
    """All but one of each game drop, and strangers take all the room that there is."""
    players = []
    for _ in range(2):
        players += await start_game("game", [Player(**TRAITS) for _ in range(16)])
    await until(players, lambda player: player.key)
    stayers = [player for player in players if player.seat == 0]
    droppers = [player for player in players if player.seat != 0]
    for player in droppers:
        player.drop()
    await asyncio.sleep(0.5)
    await fill("join lobby-{} 2")

    back = await asyncio.gather(*map(rejoin, droppers))
    await until(back, lambda player: player.restored_to and player.agreed > player.restored_to[-1])
    await until(stayers, lambda player: player.agreed > 0)


# With the larger limit, the listener's own count of connections could run out first.
for memory in ["48M", "160M"]:
    run(rejoins_when_full, memory=memory)
