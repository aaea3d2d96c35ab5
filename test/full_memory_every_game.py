#!/usr/bin/env python3
"""Fills the built server's memory with games, which then all need the largest snapshot at once.

usage: full_memory_every_game.py [UPLOAD_BYTES_PER_SECOND]
"""
import asyncio
import sys

from player import Player, State, fill, until
from server import run

SPEED = int(sys.argv[1]) if sys.argv[1:] else None
LARGEST = State(8 << 20)


async def fill_with_games():
    """Returns the players of all the games that started."""
    players = await fill("join game 16", state=LARGEST, upload_speed=SPEED)
    assert len(players) >= 30 * 16
    await asyncio.sleep(3)
    return [player for player in players if player.seat is not None]


async def goes_on(players, restored):
    await until(players + restored, lambda _: all(player.restored_to for player in restored))
    last = max(player.restored_to[-1] for player in restored)
    await until(players + restored, lambda player: player.agreed > last + 50)


async def repairs():
    players = await fill_with_games()
    odd = [player for player in players if player.seat == 15]
    for player in odd:
        player.is_odd = True
    await goes_on(players, odd)
    assert not any(player.news for player in players)


async def rejoins():
    players = await fill_with_games()
    stayers = [player for player in players if player.seat != 15]
    back = []
    for old in set(players) - set(stayers):
        old.drop()
        back.append(Player(LARGEST))
        assert await back[-1].enter(f"rejoin {old.key}")
    await goes_on(stayers, back)
    assert all(player.news == ["away 15", "back 15"] for player in stayers)


for check in [repairs, rejoins]:
    run(check, memory="128M", seconds=90 + (32 * len(LARGEST.snapshot) / SPEED if SPEED else 0))
