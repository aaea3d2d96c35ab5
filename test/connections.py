#!/usr/bin/env python3
"""Has newcomers take all the connections that the built server will give them."""
import asyncio

from player import Player, run, until


async def fill(first_line):
    """Returns all who got in. The one who didn't leaves their connection open."""
    players = []
    while await (player := Player()).enter(first_line.format(len(players))):
        players.append(player)
    assert player.farewell == "full"
    return players


async def rejoin(old):
    player = Player()
    assert await player.enter(f"rejoin {old.key}"), player.greeting
    await until([player], lambda player: player.restored)
    return player


async def held_seat():
    players = await fill("join game 4")
    assert len(players) > 500
    await fill("join lobby-{} 2")
    frozen, replaced = players[0], players[4]
    await until([frozen, replaced], lambda player: player.key)
    frozen.is_frozen = True
    await until([frozen], lambda player: player.farewell == "timeout")
    frozen.drop()
    await asyncio.sleep(1)

    assert not await fill("join late 2")
    await rejoin(frozen)
    await rejoin(replaced)
    await until([replaced], lambda player: player.farewell == "replaced")


run(held_seat, files=1024)
