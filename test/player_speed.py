#!/usr/bin/env python3
"""Checks that the scripts' player keeps to its speed, as timed from the other end of its link.

This stands in for the server, so that it can hold the player up at any point.
"""
import asyncio
import socket
import time

from player import PIECE, PORT, Player, State, raise_any_failure

MIB = 1 << 20
LARGEST = State(8 * MIB)


async def connect(listener, player):
    """Returns the server's end of the player's connection."""
    loop = asyncio.get_running_loop()
    entering = asyncio.create_task(player.enter("join solo 1"))
    link, _ = await loop.sock_accept(listener)
    await read_line(link)
    await loop.sock_sendall(link, b"start 0 1 100\n")
    assert await entering
    return link


async def read_line(link):
    while await asyncio.get_running_loop().sock_recv(link, 1) not in (b"\n", b""):
        pass


async def upload(link, holdups):
    """Asks for a snapshot, and yields the time and the bytes so far as each piece arrives.

    `holdups` gives the seconds for which it stops reading, by how many bytes have arrived.
    """
    loop = asyncio.get_running_loop()
    await loop.sock_sendall(link, b"upload 1\n")
    await read_line(link)
    for at in range(0, len(LARGEST.snapshot), PIECE):
        await asyncio.sleep(holdups.get(at, 0))
        piece = b""
        while len(piece) < PIECE:
            assert (more := await loop.sock_recv(link, PIECE - len(piece))), "the player hung up"
            piece += more
        assert piece == LARGEST.snapshot[at : at + PIECE]
        yield time.monotonic(), at + PIECE


async def held_up_halfway(listener):
    """After a wait of 10 s, the last 4 MiB still take about 4 s at 1 MiB a second."""
    link = await connect(listener, Player(LARGEST, has_key=False, upload_speed=MIB))
    times = [when async for when, done in upload(link, {4 * MIB: 10}) if done > 4 * MIB]
    seconds = times[-1] - times[0]
    assert 3.5 <= seconds <= 6, f"the last 4 MiB took {seconds:.1f} s"


async def main():
    with socket.create_server(("127.0.0.1", PORT)) as listener:
        listener.setblocking(False)
        listener.setsockopt(socket.SOL_SOCKET, socket.SO_RCVBUF, 64 << 10)
        await held_up_halfway(listener)


asyncio.run(asyncio.wait_for(main(), 60))
raise_any_failure()
