#!/usr/bin/env python3
# Sends one session of the built server as many posts as it can remember.
import asyncio

from harness import Client, run_checks

MOST_POSTS = 100_000


async def full_session():
    names = [f"author_{n}" for n in range(101)]
    last, *authors = [await Client.open("SIGNUP", name) for name in names]
    reader = await Client.open("SIGNUP", "reader")
    await reader.confirm(*(f"FOLLOW {name}" for name in names))

    # The authors go in rounds, so that the reader is never too far behind.
    for first in range(1, MOST_POSTS, 10_000):
        floods = [author.run(["POST hello"] * 100) for author in authors]
        await asyncio.gather(reader.expect_posts(range(first, first + 10_000), "author_"), *floods)

    await reader.confirm("PING")
    phone = await Client.open("LOGIN", "reader")

    # Only its author's attempt succeeds.
    await asyncio.gather(*(author.ask(["DELETE 1"]) for author in authors))
    await last.run(["POST one more"])
    await reader.expect(["WITHDRAW 1", "BYE session_full"])
    assert await reader.reader.read() == b"", "the connection stayed open"

    # The limit is on the session, and not on the account.
    await phone.expect([f"POST {MOST_POSTS + 1} author_0 :one more"])


run_checks([full_session])
