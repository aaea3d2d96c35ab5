#!/usr/bin/env python3
"""Fills the built server's memory with commands. It has to refuse more, and lose none it accepted."""
import asyncio
import time

from player import NEVER, Player, until
from server import run

# There are under 128, so that only memory can be the reason for a refusal.
COMMANDS = [b"%01024d" % i for i in range(100)]


async def join_alone():
    """Returns none if the server is full. The player reports nothing, so every turn is kept."""
    player = Player(has_key=False, forbidden=["bye"], first_report=NEVER)
    if await player.enter("join solo 1"):
        assert player.greeting.startswith("start")
        return player
    assert player.farewell == "full"
    player.drop()


async def flood(player):
    """Returns whether all of the commands were accepted."""
    player.give(COMMANDS)
    await until([player], lambda player: not player.unanswered)
    return len(player.accepted) == len(COMMANDS)


async def has_room():
    if not (player := await join_alone()):
        return False
    is_accepted = await flood(player)
    player.drop()
    return is_accepted


async def commands_are_refused():
    # These all join while memory is plentiful, and their buffers only grow afterwards.
    players = [await join_alone() for _ in range(110)]
    assert all(players)
    were_accepted = [await flood(player) for player in players]
    assert were_accepted[0] and not were_accepted[-1]

    # Sealing a turn frees a little, which may let a few more in.
    while newcomer := await join_alone():
        await flood(newcomer)
        players.append(newcomer)
        assert len(players) < 120

    await until(players, lambda player: len(player.played) >= len(player.accepted))
    for player in players:
        assert player.played == player.accepted
        player.drop()

    deadline = time.monotonic() + 30
    while not await has_room():
        assert time.monotonic() < deadline, "the memory never came back"
        await asyncio.sleep(0.1)


# The server keeps 18 MB free for repairs, out of 70% of this memory.
run(commands_are_refused, options=["--turn-ms", "2000", "--patience", "5m"], memory="58M", seconds=90)
