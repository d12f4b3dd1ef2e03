#!/usr/bin/env python3
# Times another user's PINGs while 300 sessions of one account all search their history.
# slow/many_follows.py does the same with 10,000 follows.
import asyncio

from crowd import others_are_served_during
from harness import Client, run_checks

AUTHORS = [f"author_{n}" for n in range(10)]


# The account isn't approved, so each search has to get past 9,900 posts.
async def long_searches():
    authors = [await Client.open("SIGNUP", name) for name in AUTHORS]
    await authors[0].run(["POST hello"] * 3)
    await asyncio.gather(*(each.run(["PROTECTED POST hello"] * 990) for each in authors))
    await (await Client.open("SIGNUP", "hub")).confirm(*(f"FOLLOW {name}" for name in AUTHORS))
    await others_are_served_during(
        "hub", "HISTORY 1", lambda attempt: [f"PAST {3 - attempt} author_0 :hello", "OK 1"]
    )


run_checks([long_searches])
