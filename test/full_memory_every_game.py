#!/usr/bin/env python3
"""Fills the built server's memory with games, which then all need the largest snapshot at once.

usage: full_memory_every_game.py [UPLOAD_BYTES_PER_SECOND]

If a speed is given, it has to keep someone waiting for over a minute. That's longer than
`--patience`, and than a client may be silent in the middle of a message.
"""
import asyncio
import sys

from player import Player, State, fill, until
from server import run

SPEED = int(sys.argv[1]) if sys.argv[1:] else None
LARGEST = State(8 << 20)
TRAITS = dict(state=LARGEST, forbidden=["bye", "gone"])


async def fill_with_games():
    """Returns the players of all the games that started."""
    players = await fill("join game 16", upload_speed=SPEED, **TRAITS)
    assert len(players) >= 30 * 16
    await asyncio.sleep(3)
    return [player for player in players if player.seat is not None]


def check_wait(players, restored):
    uploads = [when for player in players for when in player.upload_times]
    last_restore = max(player.restore_times[-1] for player in restored)
    seconds = last_restore - min(uploads)
    summary = f"the last restore came {seconds:.1f} s after the first upload"
    print(summary, flush=True)
    assert seconds > 60, f"nobody waited for over a minute: {summary}"

    # That could be so with nobody in line, if the donors weren't all asked at once.
    in_line = last_restore - max(uploads) - len(LARGEST.snapshot) / SPEED
    assert in_line > 60, f"no donor was seen to wait in line for over a minute, only {in_line:.1f} s"


async def goes_on(players, restored):
    await until(players + restored, lambda _: all(player.restored_to for player in restored))
    last = max(player.restored_to[-1] for player in restored)
    await until(players + restored, lambda player: player.agreed > last + 50)
    if SPEED:
        check_wait(players, restored)


async def repairs():
    players = await fill_with_games()
    odd = [player for player in players if player.seat == 15]
    for player in odd:
        player.is_odd = True
    await goes_on(players, odd)
    assert not any(player.news for player in players)


async def rejoins():
    players = await fill_with_games()
    stayers = [player for player in players if player.seat != 15]
    back = []
    for old in set(players) - set(stayers):
        old.drop()
        back.append(Player(**TRAITS))
        assert await back[-1].enter(f"rejoin {old.key}")
    await goes_on(stayers, back)
    assert all(player.news == ["away 15", "back 15"] for player in stayers)


for check in [repairs, rejoins]:
    run(check, memory="128M", seconds=90 + (32 * len(LARGEST.snapshot) / SPEED if SPEED else 0))
