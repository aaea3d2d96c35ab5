#!/usr/bin/env python3
"""Has the built server seal turns faster than one player in each game can read them."""
import asyncio

from player import Player, start_game, until
from server import run


async def start_busy_game(name, slow):
    return await start_game(name, [Player(commands=32), Player(commands=32), slow])


async def with_key(commands):
    """The game slows to the reader's pace, until they stop answering."""
    slow = Player(read_speed=256 << 10, commands=commands)
    players = await start_busy_game(f"key-{commands}", slow)
    await asyncio.sleep(30)
    assert not any(player.news for player in players), players[0].news
    agreed = players[0].agreed
    await until(players[:1], lambda player: player.agreed > agreed)
    slow.is_frozen = True
    await until([slow], lambda player: player.farewell == "timeout")


async def without_key():
    """Turn 48 takes the reader 26 s to get to, which is within the patience."""
    first, *_ = await start_busy_game("no-key", Player(has_key=False, read_speed=98 << 10))
    await until([first], lambda player: player.agreed >= 48 or player.news)
    assert first.agreed >= 48, first.news


async def slow_readers():
    await asyncio.gather(with_key(commands=0), with_key(commands=32), without_key())


async def deaf_flood(requests):
    """Replies that nobody reads don't fill the memory, or save their player from a timeout."""
    stayer, deaf = await start_game("flood", [Player(), Player()])
    deaf.may_read.clear()
    deaf.send(requests * 1_000_000)
    await until([stayer], lambda player: player.news == ["away 1"])
    assert await Player().enter("join newcomer 1")
    deaf.drop()
    deaf.writer.transport.abort()


run(slow_readers, seconds=120)
for requests in [b"key\n", b"do 0 a\nkey\n"]:
    run(deaf_flood, requests, options=["--patience", "4s"], memory="32M")
