#!/usr/bin/env python3
# Runs the built server with 50,000 answers to one post. Its author follows those who answer only
# while they go past the limit on strangers.
import asyncio

from harness import LARGEST, Client, run_checks, time_to_read

STRANGERS = [f"stranger_{n}" for n in range(100)]
ANSWERS = range(2, 50_002)
ENDING = f" reply_to=1 :{LARGEST}"


async def read_just_the_question(reader):
    reader.send(["HISTORY 100"])
    await reader.expect(["PAST 1 ann :question", "OK 1"])


async def they_come_live_and_cost_a_follower_nothing():
    ann = await Client.open("SIGNUP", "ann")
    fan = await Client.open("SIGNUP", "fan")
    await fan.confirm("FOLLOW ann")
    ann.send(["POST question"])
    await ann.expect(["OK 1", "POST 1 ann :question"])
    alone = await time_to_read("fan", read_just_the_question)

    strangers = [await Client.open("SIGNUP", name) for name in STRANGERS]
    floods = [each.ask([f"REPLY 1 {LARGEST}"] * 40) for each in strangers]
    reading = ann.expect_posts(ANSWERS[:3_000], "stranger_", ENDING)
    _, *outcomes = await asyncio.gather(reading, *floods)
    for replies in outcomes:
        assert replies[30:] == ["ERR too_fast"] * 10, replies

    # Each round is short enough that Ann can't fall too far behind, however slowly she reads.
    await ann.confirm(*(f"FOLLOW {name}" for name in STRANGERS))
    for at in range(3_000, len(ANSWERS), 9_400):
        floods = [each.run([f"REPLY 1 {LARGEST}"] * 94) for each in strangers]
        reading = ann.expect_posts(ANSWERS[at : at + 9_400], "stranger_", ENDING)
        await asyncio.gather(reading, *floods)
    await ann.confirm(*(f"UNFOLLOW {name}" for name in STRANGERS))

    fan.send(["PING"])
    await fan.expect(["POST 1 ann :question", "OK"])
    crowded = await time_to_read("fan", read_just_the_question)
    print(f"a follower's history took {alone * 1000:.1f} ms, and then {crowded * 1000:.1f} ms")
    assert crowded < 3 * alone + 0.02


async def they_are_all_in_history():
    ann = await Client.open("LOGIN", "ann")
    for at in range(0, len(ANSWERS), 100):
        ann.send(["HISTORY 100"])
        await ann.expect_posts(ANSWERS[::-1][at : at + 100], "stranger_", ENDING, verb="PAST")
        await ann.expect(["OK 100"])

    await read_just_the_question(ann)


async def blocks_keep_them_all_out():
    ann = await Client.open("LOGIN", "ann")
    await ann.confirm(*(f"BLOCK {name}" for name in STRANGERS))
    took = await time_to_read("ann", read_just_the_question)
    print(f"getting past them took {took * 1000:.1f} ms")


run_checks(
    [they_come_live_and_cost_a_follower_nothing, they_are_all_in_history, blocks_keep_them_all_out]
)
