#!/usr/bin/env python3
"""Runs the built server at its largest sizes, with many games, and with a player who won't read."""
import asyncio

from player import Player, State, start_game, until
from server import run

LARGEST = State(8 << 20)


def new_players(count, **load):
    forbidden = ["bye", "paused", "not-found"]
    return [Player(LARGEST, has_key=False, forbidden=forbidden, **load) for _ in range(count)]


async def play(players, turns):
    """Everyone has to get the same turns, with each of their commands where it was promised."""
    await until(players, lambda player: player.agreed >= turns)
    for player in players:
        assert all(player.digests[turn] == players[0].digests[turn] for turn in range(1, turns + 1))
        due = [(turn, command) for turn, command in player.accepted if turn <= player.turn]
        assert player.played and player.played == due
        assert len(player.restored_to) == (player.goes_wrong_at == 1)
        player.drop()


async def largest_game():
    """Seven of 16 are restored from the largest snapshot, with 49 of the largest turns since."""
    load = dict(commands=128, first_report=50)
    players = new_players(7, goes_wrong_at=1, **load) + new_players(9, **load)
    await play(await start_game("largest", players), turns=55)


async def many_games():
    games = [new_players(4, commands=1, command_size=20) for _ in range(200)]
    await asyncio.gather(*(start_game(f"game-{i}", players) for i, players in enumerate(games)))
    await asyncio.gather(*(play(players, turns=30) for players in games))


async def deaf_player():
    deaf, others = Player(has_key=False), new_players(2, commands=128)
    deaf.may_read.clear()
    await start_game("deaf", [deaf, *others])
    await play(others, turns=55)


for check, patience in [(largest_game, "60s"), (many_games, "30s"), (deaf_player, "6s")]:
    run(check, options=["--patience", patience], seconds=90)
