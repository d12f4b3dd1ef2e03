#!/usr/bin/env python3
# Reads history from the built server when it has over 100,000 posts.
import asyncio

from harness import LARGEST, Client, run_checks, time_to_read

AUTHORS = [f"author_{n}" for n in range(100)]
LAST_POST = 100_500


# Returns the ids that came, and the line that followed them. It waits out the limit on pace.
async def history(client, count):
    client.send([f"HISTORY {count}"])
    ids = []
    while (line := await client.line()).startswith("PAST "):
        ids.append(int(line.split()[1]))
    if line == "ERR too_fast" and not ids:
        await asyncio.sleep(0.1)
        return await history(client, count)
    return ids, line


async def expect_pages(client, newest, oldest):
    for top in range(newest, oldest, -100):
        assert await history(client, 100) == (list(range(top, top - 100, -1)), "OK 100"), top


async def read_all_of_ann(reader):
    await expect_pages(reader, 500, 1)
    assert await history(reader, 100) == ([], "OK 0")


async def strangers_posts_cost_nothing():
    ann = await Client.open("SIGNUP", "ann")
    await ann.run([f"POST {LARGEST}"] * 500)
    for name in ["bob", "cat"]:
        await (await Client.open("SIGNUP", name)).confirm("FOLLOW ann")
    alone = await time_to_read("bob", read_all_of_ann)

    authors = [await Client.open("SIGNUP", name) for name in AUTHORS]
    await asyncio.gather(*(each.run(["PROTECTED POST hello"] * 1000) for each in authors))
    crowded = await time_to_read("cat", read_all_of_ann)
    print(f"500 posts took {alone * 1000:.1f} ms alone, and {crowded * 1000:.1f} ms in a crowd")
    assert crowded < 3 * alone + 0.02


async def long_search_lets_others_in():
    reader = await Client.open("SIGNUP", "reader")
    await reader.confirm("FOLLOW ann", *(f"FOLLOW {name}" for name in AUTHORS))
    other = await Client.open("LOGIN", "bob")

    # The reader isn't approved, so the search has to get past 100,000 posts.
    search = asyncio.create_task(history(reader, 1))
    answered = 0
    while not search.done():
        await other.confirm("PING")
        answered += 1
    assert await search == ([500], "OK 1")
    assert answered > 5, answered


async def history_fills_a_session():
    for name in AUTHORS:
        author = await Client.open("LOGIN", name)
        while await author.ask(["APPROVE reader"]) != ["OK"]:
            await asyncio.sleep(0.1)

    reader = await Client.open("LOGIN", "reader")
    await expect_pages(reader, LAST_POST, 601)
    assert await history(reader, 50) == (list(range(600, 550, -1)), "OK 50")
    assert await history(reader, 100) == (list(range(550, 500, -1)), "BYE session_full")
    assert await reader.reader.read() == b"", "the connection stayed open"


run_checks([strangers_posts_cost_nothing, long_search_lets_others_in, history_fills_a_session])
