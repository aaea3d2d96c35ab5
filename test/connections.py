#!/usr/bin/env python3
"""Has newcomers take all the connections that the built server will give them, and stops it
with one open."""
import asyncio
import random

from player import Player, fill, until
from server import run, stop


async def rejoin(old):
    player = Player()
    player.key = old.key
    assert await player.enter(f"rejoin {old.key}"), player.greeting
    await until([player], lambda player: player.restored_to)
    return player


async def held_seat():
    players = await fill("join game 4")
    assert len(players) > 500
    await fill("join lobby-{} 2")
    frozen, replaced = players[0], players[4]
    await until([frozen, replaced], lambda player: player.key)
    frozen.is_frozen = True
    await until([frozen], lambda player: player.farewell == "timeout")
    frozen.drop()
    await asyncio.sleep(1)

    assert not await fill("join late 2")
    await rejoin(frozen)
    await rejoin(replaced)
    await until([replaced], lambda player: player.farewell == "replaced")


async def pester(newcomer):
    while not newcomer.writer.is_closing():
        newcomer.writer.write(b"key\n")
        await asyncio.sleep(0.05)


async def any_crowd(seed):
    """However players lose their seats, and whatever newcomers then do, every key gets in."""
    draw = random.Random(seed)
    players = await fill("join game 4")
    players = [player for player in players if player.seat]  # Seat 0 keeps each game going.
    await until(players, lambda player: player.key)
    crowd, pestering = [], []
    for _ in range(5):
        draw.shuffle(players)
        dropped = draw.randint(0, len(players) - 5)
        for player in players[:dropped]:
            player.drop()
        if draw.random() < 0.5:
            players.pop().say("leave")
        await asyncio.sleep(0.1)

        for _ in range(draw.randint(20, 60)):
            crowd.append(newcomer := Player())
            first_line = draw.choice([f"join lobby-{len(crowd)} 2", f"rejoin {'0' * 32}", "hello"])
            if not await newcomer.enter(first_line) and draw.random() < 0.7:
                pestering.append(asyncio.create_task(pester(newcomer)))

        back = dropped + draw.randint(1, 4)  # The rest replace a connection that's still open.
        players[:back] = await asyncio.gather(*map(rejoin, players[:back]))


async def stop_with_lobby_open():
    assert await (player := Player()).enter("join duel 2") and player.greeting == "waiting 1 2"
    stop()


run(stop_with_lobby_open)
run(held_seat, files=1024)
for seed in range(4):
    run(any_crowd, seed, files=128)
