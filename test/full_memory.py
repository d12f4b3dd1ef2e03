#!/usr/bin/env python3
# Fills the built server's memory, which no scene can do, and checks that users can still sign in
# and take things back.
import asyncio

from harness import LARGEST, Client, run_checks


async def retractions_use_the_reserve():
    names = [f"author_{n}" for n in range(80)]
    authors = [await Client.open("SIGNUP", name) for name in names]
    ann = await Client.open("SIGNUP", "ann")
    bob = await Client.open("SIGNUP", "bob")
    cat = await Client.open("SIGNUP", "cat")
    await bob.confirm("FOLLOW ann", "FOLLOW cat")
    for friend in [ann, cat]:
        await friend.run(["APPROVE bob", "FOLLOW bob", "POST oops"])
    await cat.run(["REPOST 1"])
    dan = await Client.open("SIGNUP", "dan")
    await dan.run(["REPLY 2 hi"] * 30)

    strangers = [f"stranger_{n:021}" for n in range(300)]
    for name in strangers:
        (await Client.open("SIGNUP", name)).writer.close()

    # An account stays under its limit of 1,000 requests in a burst.
    for _ in range(9):
        floods = await asyncio.gather(*(each.ask([f"POST {LARGEST}"] * 100) for each in authors))
        refusals = {reply for flood in floods for reply in flood if not reply.startswith("OK ")}
        if refusals:
            break
    assert refusals == {"ERR full"}, refusals

    # These add thousands of rows, so they can't all fit in what the last post left.
    blocks = [[f"BLOCK {other}" for other in names if other != name] for name in names]
    await asyncio.gather(*map(Client.run, authors, blocks))

    # A reply that's over the limit is refused for the reason that it would be anyway.
    assert await dan.ask([f"REPLY 2 {LARGEST}"]) == ["ERR full"]

    phone = await Client.open("LOGIN", "ann")
    assert await phone.ask([f"POST {LARGEST}"]) == ["ERR full"]
    await phone.confirm("DELETE 1", "UNAPPROVE bob", "UNFOLLOW bob", "BLOCK author_0")
    assert await phone.ask(["APPROVED", "FOLLOWING", "BLOCKS"]) == ["OK", "OK", "OK author_0"]
    await bob.expect(["POST 1 ann :oops", "POST 2 cat :oops", "WITHDRAW 1"])

    # Once blocks have used the reserve up, whatever removes data still works.
    blocks = [f"BLOCK {name}" for name in strangers]
    floods = await asyncio.gather(*(each.ask(blocks) for each in authors))
    assert {reply for flood in floods for reply in flood} == {"OK", "ERR full"}

    tablet = await Client.open("LOGIN", "cat")
    await tablet.confirm("UNAPPROVE bob", "DELETE 2", "UNFOLLOW bob", "UNREPOST 1")
    await bob.expect(["WITHDRAW 2"])


# With much less, the server sets no memory aside for signing in.
run_checks([retractions_use_the_reserve], STET_MEMORY="128M")
