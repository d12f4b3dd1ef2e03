#!/usr/bin/env python3
# Starts the built server on data that it saved at commit 6a0a9d4, before replies inherited
# protection and before a name was refused as a password.
#
# In that data ann, bob, cat and dan follow each other, and ann has approved bob and dan. Post 1 is
# ann's, and protected. Posts 2 to 5 each answer the one before, and are by bob, ann, bob and bob.
# margaret_w has her name as her password.
from harness import Client, run_checks, unpack_data_for


async def old_password_still_works():
    await Client.open("LOGIN", "margaret_w", "margaret_w")


async def old_posts_keep_their_restrictions():
    cat = await Client.open("LOGIN", "cat")
    dan = await Client.open("LOGIN", "dan")
    assert await cat.ask(["REPOST 2", "REPOST 3"]) == ["ERR no_such_post", "OK"]
    await cat.expect(["POST 3 ann reply_to=2 reposted_by=cat :yes"])

    # A new reply takes on what the old post carries, which for post 3 is no protection.
    assert await dan.ask(["REPLY 2 hidden", "REPLY 3 open"]) == ["OK 6", "OK 7"]
    await cat.expect(["POST 7 dan reply_to=3 :open"])
    assert await cat.ask(["REPOST 6"]) == ["ERR no_such_post"]


unpack_data_for(__file__)
run_checks([old_password_still_works, old_posts_keep_their_restrictions])
