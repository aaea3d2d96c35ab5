#!/usr/bin/env python3
"""Repairs a few games on a built server that has little memory. Nobody may lose their place."""
import asyncio
import itertools

from player import NEVER, Player, State, start_game, until
from server import run

LARGEST = State(8 << 20)
LARGEST_COMMAND = b"x" * 1024
TRAITS = dict(has_key=False, forbidden=["bye", "gone", "paused", "not-found"], restore_delay=0.3)


async def start_large_game(name, size):
    return await start_game(name, [Player(LARGEST, **TRAITS) for _ in range(size)])


def new_hog():
    """It reports nothing, so the server has to keep its turns."""
    return Player(first_report=NEVER, **TRAITS)


async def repair(players, odd):
    """The `odd` players diverge. They alone have to be restored, and the games have to go on."""
    for player in odd:
        player.is_odd = True
    await until(players, lambda player: not player.is_odd)
    reached = {player: player.turn for player in players}
    await until(players, lambda player: player.agreed > reached[player])
    assert all(len(player.restored_to) == (player in odd) for player in players)


async def fill_memory(hogs):
    """Adds a hog in each round, since a game stops taking commands 50 turns after it starts."""
    while await (newcomer := new_hog()).enter("join solo 1"):
        hogs.append(newcomer)
        for hog in hogs:
            hog.give([LARGEST_COMMAND] * 100)
        await asyncio.sleep(0.1)
    assert newcomer.farewell == "full"


async def many_restores():
    """There's room for the snapshot, but not for a copy of it for each player."""
    players = await start_large_game("restores", 16)
    await repair(players, odd=players[9:])


async def large_turns_read_late():
    """There's room for the turns, but not for a copy of one for each player."""
    players = await start_large_game("one", 16) + await start_large_game("two", 16)
    for player in players:
        player.may_read.clear()
    for _ in range(10):
        for player in players:
            player.give([LARGEST_COMMAND] * 128)
        await asyncio.sleep(0.2)
    for player in players:
        player.may_read.set()
    await until(players, lambda player: player.agreed >= 55 and player.played == player.accepted)
    assert all(player.played for player in players)


async def repairs_when_full(games, size, fills_during_upload):
    """No repair may wait for the games that filled the memory, or cost anyone their place."""
    players = []
    for _ in range(games):
        players += await start_large_game("game", size)
    odd = [player for i, player in enumerate(players) if i % size > size // 2]
    donors = players[::size]
    hogs = []
    for _ in range(50):
        hogs += await start_game("solo", [new_hog()])

    if not fills_during_upload:
        await fill_memory(hogs)
    for donor in donors:
        donor.may_finish_upload.clear()
    repaired = asyncio.create_task(repair(players, odd))
    await until(donors, lambda donor: donor.has_begun_upload)
    if fills_during_upload:
        await fill_memory(hogs)
    for donor in donors:
        donor.may_finish_upload.set()
    await repaired


OPTIONS = ["--patience", "2m"]
for check in [many_restores, large_turns_read_late]:
    run(check, options=OPTIONS, memory="64M")
for memory, (games, size), fills_during_upload in itertools.product(
    ["48M", "128M"], [(1, 3), (1, 16), (5, 3)], [False, True]
):
    run(repairs_when_full, games, size, fills_during_upload, options=OPTIONS, memory=memory)
