#!/usr/bin/env python3
# Starts the built server on data that it saved at commit 299ffaa, before there was any history.
#
# In that data cat follows ann and bob, and ann has approved only bob. ann made post 1 and the
# protected post 2, and dan made post 3. bob answered 1 and 3, reposted 3 and quoted 1. ann's post 7
# is deleted.
from harness import Client, run_checks, unpack_data_for


async def old_posts_are_in_history_with_no_reposts():
    cat = await Client.open("LOGIN", "cat")
    cat.send(["HISTORY 10"])
    await cat.expect(
        [
            "PAST 1 ann quoted_in=6 :one",
            "PAST 6 bob quotes=1 :six",
            "PAST 4 bob reply_to=1 :four",
            "OK 2",
        ]
    )


async def an_old_reply_reaches_the_person_it_answers():
    dan = await Client.open("LOGIN", "dan")
    dan.send(["FOLLOWING", "HISTORY 10"])
    await dan.expect(["OK", "PAST 5 bob reply_to=3 :five", "PAST 3 dan :three", "OK 2"])


async def a_new_repost_is_newer_than_them():
    bob = await Client.open("LOGIN", "bob")
    await bob.run(["REPOST 3"])
    cat = await Client.open("LOGIN", "cat")
    cat.send(["HISTORY 1"])
    await cat.expect(["PAST 3 dan reposted_by=bob :three", "OK 1"])


unpack_data_for(__file__)
run_checks(
    [
        old_posts_are_in_history_with_no_reposts,
        an_old_reply_reaches_the_person_it_answers,
        a_new_repost_is_newer_than_them,
    ]
)
