#!/usr/bin/env python3
# Stops the built server while a slow reader is far behind. A scene can't show a reset, or how much
# the system's own buffers hold.
import asyncio
import socket
import time

import harness
from harness import LARGEST, PORT, Client, run_checks

BYTES_PER_SECOND = 200_000
BACKLOG = [f"POST {id} ann :{LARGEST}" for id in range(2, 902)]


# Reads at a steady pace until the last line, or else until the server closes. A reset is an error.
def read_slowly(connection, last_line=None):
    received, began = bytearray(), time.monotonic()
    while chunk := connection.recv(4096):
        received += chunk
        if last_line and received.endswith(f"{last_line}\n".encode()):
            break
        time.sleep(max(0, began + len(received) / BYTES_PER_SECOND - time.monotonic()))
    return received.decode().splitlines()


def connect_as_follower(name):
    connection = socket.create_connection(("127.0.0.1", PORT), timeout=60)
    connection.sendall(f"SIGNUP {name} correct horse\nFOLLOW ann\n".encode())
    assert read_slowly(connection, "OK\nOK") == ["OK", "OK"]
    return connection


# Bob has read post 1, which Ann deletes after 900 more. Returns the task in which he reads on.
async def fall_behind(last_line=None):
    ann = await Client.open("SIGNUP", "ann")
    bob = connect_as_follower("bob")
    await ann.run(["POST oops"])
    assert read_slowly(bob, ":oops") == ["POST 1 ann :oops"]

    reading = asyncio.create_task(asyncio.to_thread(read_slowly, bob, last_line))
    await ann.run([f"POST {LARGEST}"] * 900 + ["DELETE 1"])
    return reading


async def shutdown_skips_to_the_withdrawal():
    reading = await fall_behind()
    await asyncio.sleep(2)
    harness.server.terminate()
    *posts, withdrawal, goodbye = await reading
    assert (withdrawal, goodbye) == ("WITHDRAW 1", "BYE shutdown")
    assert posts and posts == BACKLOG[: len(posts)]
    assert harness.server.wait(30) == 0


async def otherwise_nothing_is_skipped():
    reading = await fall_behind("WITHDRAW 1")
    assert await reading == BACKLOG + ["WITHDRAW 1"]


# Each reader has asked for far more than they can read in the time allowed.
async def shutdown_skips_waiting_requests():
    ann = await Client.open("SIGNUP", "ann")
    await ann.run([f"POST {LARGEST}"] * 900)
    requests = {
        "pager": "HISTORY 100\n" * 9,
        "stepper": "HISTORY 1\n" * 900,
        "quoter": "".join(f"QUOTE {id} look\n" for id in range(1, 901)),
    }
    readers = {name: connect_as_follower(name) for name in requests}
    await ann.run(["POST oops"])
    for name, reader in readers.items():
        assert read_slowly(reader, ":oops") == ["POST 901 ann :oops"]
        reader.sendall(requests[name].encode())

    reading = asyncio.gather(*(asyncio.to_thread(read_slowly, each) for each in readers.values()))
    await asyncio.sleep(1)
    await ann.run(["DELETE 901"])
    harness.server.terminate()
    for lines in await reading:
        assert lines.count("WITHDRAW 901") == 1 and lines[-1] == "BYE shutdown"
    assert harness.server.wait(30) == 0


run_checks([shutdown_skips_to_the_withdrawal], data="stopped")
run_checks([otherwise_nothing_is_skipped], data="running")
run_checks([shutdown_skips_waiting_requests], data="asked")
