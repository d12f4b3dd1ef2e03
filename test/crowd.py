# Checks that a crowd of one account's sessions doesn't hold anyone else up. busy_account.py and
# slow/many_follows.py both run this.
import asyncio
import itertools
import time

from harness import Client

bystanders = (f"bystander_{n}" for n in itertools.count())


# Returns the longest that a PING waited while each session was asking.
async def longest_ping(bystander, sessions, request, response):
    for session in sessions:
        session.send([request])
    responses = asyncio.gather(*(session.expect(response) for session in sessions))
    longest = 0
    while not responses.done():
        began = time.monotonic()
        await bystander.confirm("PING")
        longest = max(longest, time.monotonic() - began)
    await responses
    return longest


# Has 300 sessions of the named account ask at once, while a new account sends PINGs. It takes the
# best of three tries, since other scripts share the machine, and `response` gives each try's lines.
async def others_are_served_during(name, request, response):
    bystander = await Client.open("SIGNUP", next(bystanders))
    sessions = [await Client.open("LOGIN", name) for _ in range(300)]
    waits = []
    for attempt in range(3):
        # History starts again after any new follow.
        await bystander.confirm(f"UNFOLLOW {name}", f"FOLLOW {name}")
        waits.append(await longest_ping(bystander, sessions, request, response(attempt)))
    print(f"during {request}, a PING waited up to", *(f"{wait * 1000:.0f} ms" for wait in waits))
    assert min(waits) < 0.1
