#!/usr/bin/env python3
"""Checks that the scripts' player keeps to its speed, as timed from the other end of its link.

This stands in for the server, so that it can hold the player up at any point.
"""
import asyncio
import random
import socket
import time

from player import PIECE, PORT, Player, State, raise_any_failure

MIB = 1 << 20
LARGEST = State(8 * MIB)
MAX_BURST = 768 << 10  # A player may get this far ahead of its speed, since both ends have buffers.

LINKS = []  # Otherwise a link that a check is done with would be collected, and fail its player.


async def connect(listener, **traits):
    """Returns the server's end of a new player's connection."""
    loop = asyncio.get_running_loop()
    entering = asyncio.create_task(Player(LARGEST, has_key=False, **traits).enter("join solo 1"))
    link, _ = await loop.sock_accept(listener)
    await read_line(link)
    await loop.sock_sendall(link, b"start 0 1 100\n")
    assert await entering
    LINKS.append(link)
    return link


async def read_line(link):
    while await asyncio.get_running_loop().sock_recv(link, 1) not in (b"\n", b""):
        pass


async def upload(link, holdups):
    """Asks for a snapshot, and yields the time and the bytes so far as each piece arrives.

    `holdups` gives the seconds for which it stops reading, by how many bytes have arrived.
    """
    loop = asyncio.get_running_loop()
    await loop.sock_sendall(link, b"upload 1\n")
    await read_line(link)
    for at in range(0, len(LARGEST.snapshot), PIECE):
        await asyncio.sleep(holdups.get(at, 0))
        piece = b""
        while len(piece) < PIECE:
            assert (more := await loop.sock_recv(link, PIECE - len(piece))), "the player hung up"
            piece += more
        assert piece == LARGEST.snapshot[at : at + PIECE]
        yield time.monotonic(), at + PIECE


async def restore(link, holdups):
    """As `upload`, but it sends the snapshot, and a holdup stops it sending."""
    loop = asyncio.get_running_loop()
    await loop.sock_sendall(link, b"restore 1 %d\n" % len(LARGEST.snapshot))
    for at in range(0, len(LARGEST.snapshot), PIECE):
        await asyncio.sleep(holdups.get(at, 0))
        await loop.sock_sendall(link, LARGEST.snapshot[at : at + PIECE])
        yield time.monotonic(), at + PIECE


async def held_up_halfway(link):
    """After a wait of 10 s, the last 4 MiB still take about 4 s at 1 MiB a second."""
    times = [when async for when, done in upload(link, {4 * MIB: 10}) if done > 4 * MIB]
    seconds = times[-1] - times[0]
    assert 3.5 <= seconds <= 6, f"the last 4 MiB took {seconds:.1f} s"


async def never_faster(link, transfer, speed, seed):
    """However it's held up, no stretch of a transfer is faster than the player's speed."""
    draw = random.Random(seed)
    places = range(0, len(LARGEST.snapshot), PIECE)
    holdups = {draw.choice([0, draw.choice(places)]): draw.uniform(0.1, 4) for _ in range(3)}
    least_lead = float("inf")
    async for when, done in transfer(link, holdups):
        lead = done - speed * when
        least_lead = min(least_lead, lead)
        assert lead - least_lead <= MAX_BURST, f"{transfer.__name__} {seed} sped up by byte {done}"


async def main():
    with socket.create_server(("127.0.0.1", PORT)) as listener:
        listener.setblocking(False)
        listener.setsockopt(socket.SOL_SOCKET, socket.SO_RCVBUF, 64 << 10)
        listener.setsockopt(socket.SOL_SOCKET, socket.SO_SNDBUF, 32 << 10)
        checks = [held_up_halfway(await connect(listener, upload_speed=MIB))]
        for seed, speed in enumerate([MIB, 2 * MIB] * 3):
            for transfer, trait in [(upload, "upload_speed"), (restore, "read_speed")]:
                link = await connect(listener, **{trait: speed})
                checks.append(never_faster(link, transfer, speed, seed))
        await asyncio.gather(*checks)


asyncio.run(asyncio.wait_for(main(), 60))
raise_any_failure()
