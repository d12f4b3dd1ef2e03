#!/usr/bin/env python3
# Runs the built server at a real size: many sessions, the largest posts, and a reader who stalls
# while the site is flooded.
import asyncio

from harness import LARGEST, Client, run_checks


async def many_sessions():
    star = await Client.open("SIGNUP", "star")
    fan = await Client.open("SIGNUP", "fan")
    await fan.confirm("FOLLOW star")
    fans = [fan] + [await Client.open("LOGIN", "fan") for _ in range(999)]

    ids = range(1, 21)
    for commands, pushes in [
        ([f"POST {LARGEST}" for _ in ids], [f"POST {id} star :{LARGEST}" for id in ids]),
        ([f"DELETE {id}" for id in ids], [f"WITHDRAW {id}" for id in ids]),
    ]:
        await asyncio.gather(star.run(commands), *(fan.expect(pushes) for fan in fans))

    for fan in fans:
        await fan.confirm("QUIT")
        fan.writer.close()


async def stalled_reader():
    names = [f"author_{n}" for n in range(60)]
    authors = [await Client.open("SIGNUP", name) for name in names]
    prompt = await Client.open("SIGNUP", "reader")
    await prompt.confirm(*(f"FOLLOW {name}" for name in names))
    stalled = await Client.open("LOGIN", "reader")

    ids = range(21, 21 + 60 * 500)
    floods = [author.run([f"POST {LARGEST}"] * 500) for author in authors]
    await asyncio.gather(prompt.expect_posts(ids, "author_", LARGEST), *floods)

    # Only its author's attempt succeeds.
    await asyncio.gather(*(author.ask([f"DELETE {ids[0]}"]) for author in authors))

    # It gets the first posts with no gaps, and the withdrawal, and is told that it missed the rest.
    assert await stalled.read_posts(ids, "author_", LARGEST) == f"WITHDRAW {ids[0]}"
    await stalled.expect(["BYE too_slow"])


async def long_line_from_stalled_reader():
    authors = [await Client.open("SIGNUP", f"writer_{n}") for n in range(10)]
    reader = await Client.open("SIGNUP", "rambler")
    await reader.confirm(*(f"FOLLOW writer_{n}" for n in range(10)))
    await authors[0].run(["POST oops"])
    id = (await reader.line()).split()[1]

    await asyncio.gather(*(author.run([f"POST {LARGEST}"] * 900) for author in authors))
    await authors[0].run([f"DELETE {id}"])
    reader.send([LARGEST * 3])
    while (line := await reader.line()).startswith("POST "):
        pass
    assert line == f"WITHDRAW {id}", line
    await reader.expect(["BYE too_long"])


run_checks([many_sessions, stalled_reader, long_line_from_stalled_reader])
