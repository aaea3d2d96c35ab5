"""Starts the built server for each of a script's checks, and stops it afterwards."""
import asyncio
import os
import resource
import signal
import subprocess
import time

from player import ENTERED, PORT, raise_any_failure

process = None


def run(check, *arguments, options=(), memory=None, files=None, seconds=60):
    """Runs `check` against a server of its own, which may have that much memory and open files."""
    global process
    print(check.__name__, *arguments, memory or "", flush=True)

    # Unless a check says otherwise, memory has to run out before file descriptors do.
    _, max_files = resource.getrlimit(resource.RLIMIT_NOFILE)
    resource.setrlimit(resource.RLIMIT_NOFILE, (min(4096, max_files), max_files))
    with subprocess.Popen(
        [os.environ["PROGRAM"], "--listen", f"127.0.0.1:{PORT}", *options],
        stdout=subprocess.PIPE,
        env={**os.environ, **({"STET_MEMORY": memory} if memory else {})},
        preexec_fn=files and (lambda: resource.setrlimit(resource.RLIMIT_NOFILE, (files, files))),
    ) as process:
        try:
            assert process.stdout.readline().startswith(b"listening")
            asyncio.run(asyncio.wait_for(check(*arguments), seconds))
            raise_any_failure()
        finally:
            process.terminate()
            ENTERED.clear()
    assert process.returncode == 0


def stop():
    """The server has to exit cleanly, though its clients are still connected."""
    process.terminate()
    assert process.wait(10) == 0


async def stall(seconds):
    """Suspends the server, and returns the time at which it could go on."""
    process.send_signal(signal.SIGSTOP)
    try:
        await asyncio.sleep(seconds)
        return time.monotonic()
    finally:
        process.send_signal(signal.SIGCONT)
