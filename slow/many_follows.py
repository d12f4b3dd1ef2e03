#!/usr/bin/env python3
# Times another user's PINGs while 300 sessions of an account with 10,000 follows all ask at once.
# Signing those up takes a minute, so the gate doesn't run this. AGENTS.md says how to.
import asyncio
import pathlib
import sys

sys.path.insert(0, str(pathlib.Path(__file__).resolve().parent.parent / "test"))
from crowd import others_are_served_during
from harness import Client, run_checks

AUTHORS = [f"a{n:04}" for n in range(10_000)]


async def sign_up_the_hub():
    await Client.open("SIGNUP", "hub")


async def follow(names):
    async def sign_up(some):
        for name in some:
            (await Client.open("SIGNUP", name)).writer.close()

    await asyncio.gather(*(sign_up(names[n::4]) for n in range(4)))
    await (await Client.open("LOGIN", "hub")).confirm(*(f"FOLLOW {name}" for name in names))


async def empty_history():
    await others_are_served_during("hub", "HISTORY 1", lambda _: ["OK 0"])


async def longest_listing():
    await others_are_served_during("hub", "FOLLOWING", lambda _: [f"OK {' '.join(AUTHORS)}"])


async def everyone_posts_and_reposts():
    async def post(names):
        for name in names:
            author = await Client.open("LOGIN", name)
            await author.run(["POST hello", "REPOST 1"])
            author.writer.close()

    await asyncio.gather(*(post(AUTHORS[n::4]) for n in range(4)))
    await (await Client.open("LOGIN", AUTHORS[0])).run(["POST newest"] * 3)


async def full_history():
    await others_are_served_during(
        "hub", "HISTORY 1", lambda attempt: [f"PAST {10_003 - attempt} a0000 :newest", "OK 1"]
    )


# Each run is a restart, which resets the limits on sign-ups and on an account's pace.
run_checks([sign_up_the_hub])
for at in range(0, len(AUTHORS), 1_000):

    async def follow_a_thousand():
        await follow(AUTHORS[at : at + 1_000])

    run_checks([follow_a_thousand])

run_checks([empty_history])
run_checks([longest_listing])
run_checks([everyone_posts_and_reposts, full_history])
