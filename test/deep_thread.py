#!/usr/bin/env python3
# Runs the built server with a thread that has as many protected authors as it may, and with a long
# one.
import asyncio

from harness import LARGEST, Client, run_checks


async def most_protected_authors():
    names = [f"p{n}" for n in range(1, 102)]
    people = [await Client.open("SIGNUP", name) for name in names]
    for n, person in enumerate(people):
        await person.run([f"FOLLOW {name}" for name in names[:n]])
    await asyncio.gather(
        *(each.run([f"APPROVE {name}" for name in names[n + 1 :]]) for n, each in enumerate(people))
    )

    assert await people[0].ask(["PROTECTED POST first"]) == ["OK 1"]
    for id, person in enumerate(people[1:], start=1):
        assert await person.ask([f"PROTECTED REPLY {id} {LARGEST}"]) == [f"OK {id + 1}"]

    assert await people[-1].ask(["REPLY 101 more", "QUOTE 101 more"]) == ["ERR too_deep"] * 2

    # The first author's protection still holds at the far end.
    await people[0].run(["UNAPPROVE p101"])
    assert await people[-1].ask(["REPOST 100"]) == ["ERR no_such_post"]


async def long_conversation():
    names = ["ann", "bob", "dan"]
    ann, bob, dan = [await Client.open("SIGNUP", name) for name in names]
    for name, person in zip(names, [ann, bob, dan]):
        await person.confirm(*(f"FOLLOW {other}" for other in names if other != name))
    await ann.confirm("APPROVE bob", "APPROVE dan")
    await bob.confirm("APPROVE ann")

    assert await ann.ask(["PROTECTED POST a"]) == ["OK 102"]
    assert await bob.ask(["PROTECTED REPLY 102 b"]) == ["OK 103"]
    assert await ann.ask(["REPLY 103 c", "REPLY 104 d"]) == ["OK 104", "OK 105"]
    for id in range(105, 405):
        assert await (ann if id % 2 else bob).ask([f"REPLY {id} more"]) == [f"OK {id + 1}"]

    dan.send(["PING"])
    await dan.expect(["POST 102 ann protected :a", "OK"])


run_checks([most_protected_authors, long_conversation])
