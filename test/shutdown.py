#!/usr/bin/env python3
# Stops the built server while a slow reader is far behind. A scene can't show a reset, or how much
# the system's own buffers hold.
import asyncio
import socket
import time

import harness
from harness import LARGEST, PORT, Client, run_checks

BYTES_PER_SECOND = 200_000
BACKLOG = [f"POST {id} ann :{LARGEST}" for id in range(2, 902)]


# Reads at a steady pace until the last line, or else until the server closes. A reset is an error.
def read_slowly(connection, last_line=None):
    received, began = bytearray(), time.monotonic()
    while chunk := connection.recv(4096):
        received += chunk
        if last_line and received.endswith(f"{last_line}\n".encode()):
            break
        time.sleep(max(0, began + len(received) / BYTES_PER_SECOND - time.monotonic()))
    return received.decode().splitlines()


# Bob has read post 1, which Ann deletes after 900 more. Returns the task in which he reads on.
async def fall_behind(last_line=None):
    ann = await Client.open("SIGNUP", "ann")
    bob = socket.create_connection(("127.0.0.1", PORT), timeout=60)
    bob.sendall(b"SIGNUP bob correct horse\nFOLLOW ann\n")
    assert read_slowly(bob, "OK\nOK") == ["OK", "OK"]
    await ann.run(["POST oops"])
    assert read_slowly(bob, ":oops") == ["POST 1 ann :oops"]

    reading = asyncio.create_task(asyncio.to_thread(read_slowly, bob, last_line))
    await ann.run([f"POST {LARGEST}"] * 900 + ["DELETE 1"])
    return reading


async def shutdown_skips_to_the_withdrawal():
    reading = await fall_behind()
    await asyncio.sleep(2)
    harness.server.terminate()
    *posts, withdrawal, goodbye = await reading
    assert (withdrawal, goodbye) == ("WITHDRAW 1", "BYE shutdown")
    assert posts and posts == BACKLOG[: len(posts)]
    assert harness.server.wait(30) == 0


async def otherwise_nothing_is_skipped():
    reading = await fall_behind("WITHDRAW 1")
    assert await reading == BACKLOG + ["WITHDRAW 1"]


run_checks([shutdown_skips_to_the_withdrawal], data="stopped")
run_checks([otherwise_nothing_is_skipped], data="running")
