// Who is pushed each kind of post, and its withdrawal.
import tasks
import server/scenarios { power_loss, set_disk_fault, start, wait, write_bytes }
import ../main { confirm, log_in, publish, receive, send, sign_up, with_server }

with scenarios

// ## Posts

test "a post goes to its author's sessions and followers, and to nobody else" {
  with_server(() => {
    sign_up(["ann", "bob", "cat"])
    log_in("phone", "ann")
    confirm("bob", ["FOLLOW ann"])
    confirm("ann", ["FOLLOW cat"])

    expect send("ann", "POST hello, world") == "OK 1\nPOST 1 ann :hello, world"
    expect receive("phone") == "POST 1 ann :hello, world"
    expect receive("bob") == "POST 1 ann :hello, world"
    expect receive("cat") == ""
  })
}

test "a feed has nothing from before the session or the follow, or after the unfollow" {
  with_server(() => {
    sign_up(["ann", "bob"])
    publish("ann", "POST before the follow", 1)
    confirm("bob", ["FOLLOW ann"])
    publish("ann", "POST while following", 2)
    log_in("phone", "bob")
    expect send("bob", "UNFOLLOW ann") == "POST 2 ann :while following\nOK"
    publish("ann", "POST after the unfollow", 3)
    expect receive("bob") == "" and receive("phone") == ""
  })
}

test "a post isn't pushed until it's on disk, or at all if it can't be saved" {
  with_server(() => {
    sign_up(["ann", "bob"])
    confirm("bob", ["FOLLOW ann"])
    set_disk_fault(:slow(5s))
    expect write_bytes("ann", "POST slow\n", 1s).bytes().is_empty()
    expect receive("bob") == ""
    wait(20s)
    expect receive("bob") == "POST 1 ann :slow"
    expect receive("ann") == "OK 1\nPOST 1 ann :slow"

    set_disk_fault(:full)
    expect send("ann", "POST lost") == "ERR full"
    expect receive("bob") == ""
  })
}

test "posts that are made at once reach every reader in the same order" {
  with_server(() => {
    sign_up(["ann", "bob", "cat"])
    for reader in ["bob", "cat"] { confirm(reader, ["FOLLOW ann"]) }
    log_in("phone", "ann")
    _ = simulate(
      only: [],
      () => tasks.map(["ann", "phone"], device => send(device, "POST {device}")),
    )

    lines = receive("bob")
    expect lines is "POST 1 ann :ann\nPOST 2 ann :phone" | "POST 1 ann :phone\nPOST 2 ann :ann"
    expect receive("cat") == lines
  })
}

// ## Deleting

test "a withdrawal goes to just the sessions that were shown the post" {
  with_server(() => {
    sign_up(["ann", "left", "late", "stranger"])
    confirm("left", ["FOLLOW ann"])
    publish("ann", "POST oops", 1)
    expect send("left", "UNFOLLOW ann") == "POST 1 ann :oops\nOK"
    confirm("late", ["FOLLOW ann"])
    log_in("phone", "ann")

    expect send("ann", "DELETE 1") == "OK\nWITHDRAW 1"
    expect receive("left") == "WITHDRAW 1"
    for reader in ["late", "stranger", "phone"] { expect receive(reader) == "" }
  })
}

test "only its author can delete a post, and its id isn't used again" {
  with_server(() => {
    sign_up(["ann", "bob"])
    publish("ann", "POST mine", 1)
    expect send("bob", "DELETE 1") == "ERR no_such_post"
    expect send("ann", "DELETE 1") == "OK\nWITHDRAW 1"

    power_loss()
    start([])
    log_in("phone", "ann")
    expect send("phone", "DELETE 1") == "ERR no_such_post"
    publish("phone", "POST next", 2)
  })
}

test "a post that two sessions delete at once is withdrawn once" {
  with_server(() => {
    sign_up(["ann", "bob"])
    confirm("bob", ["FOLLOW ann"])
    publish("ann", "POST oops", 1)
    devices = ["phone", "tablet"]
    for device in devices { log_in(device, "ann") }

    replies = simulate(only: [], () => tasks.map(devices, device => send(device, "DELETE 1")))
    expect replies.sorted() == ["ERR no_such_post", "OK"]
    expect receive("bob") == "POST 1 ann :oops\nWITHDRAW 1"
  })
}

test "a reader's queued commands don't hold up a withdrawal, or each other's replies" {
  with_server(() => {
    sign_up(["ann", "bob", "cat"])
    confirm("bob", ["FOLLOW ann"])
    publish("ann", "POST oops", 1)
    expect receive("bob") == "POST 1 ann :oops"

    // Bob's commands take at least 40 seconds in all, and the deletion takes a few.
    set_disk_fault(:slow(1s))
    first = write_bytes("bob", "FOLLOW cat\nUNFOLLOW cat\n".repeat(20), 5s).bytes()
    expect send("ann", "DELETE 1") == "OK\nWITHDRAW 1"
    wait(5s)
    expect receive("bob").contains("WITHDRAW 1")
    expect first == "OK\n"
  })
}

// ## Replies

test "a reply goes to its two parties, and to those who follow both" {
  with_server(() => {
    sign_up(["ann", "bob", "both", "only_ann", "only_bob"])
    publish("ann", "POST question", 1)
    for reader in ["both", "only_ann"] { confirm(reader, ["FOLLOW ann"]) }
    for reader in ["both", "only_bob"] { confirm(reader, ["FOLLOW bob"]) }

    expect send("bob", "REPLY 1 answer") == "OK 2\nPOST 2 bob reply_to=1 :answer"
    for reader in ["ann", "both"] { expect receive(reader) == "POST 2 bob reply_to=1 :answer" }
    for reader in ["only_ann", "only_bob"] { expect receive(reader) == "" }

    // Ann gets one copy if she follows Bob, and he's both parties in a thread of his own.
    confirm("ann", ["FOLLOW bob"])
    publish("bob", "REPLY 1 again", 3)
    expect receive("ann") == "POST 3 bob reply_to=1 :again"
    publish("bob", "REPLY 3 more", 4)
    expect receive("only_bob") == "POST 4 bob reply_to=3 :more"
  })
}

test "a reply to a protected post stays among its author's approved followers" {
  with_server(() => {
    sign_up(["ann", "friend", "fan"])
    publish("ann", "PROTECTED POST secret", 1)
    confirm("friend", ["FOLLOW ann"])
    confirm("fan", ["FOLLOW ann", "FOLLOW friend"])
    confirm("ann", ["APPROVE friend", "FOLLOW friend"])

    publish("friend", "REPLY 1 I won't tell", 2)
    expect receive("ann") == "POST 2 friend reply_to=1 :I won't tell"
    expect receive("fan") == ""
  })
}

test "a post that someone may not read can't be told from one that doesn't exist" {
  with_server(() => {
    sign_up(["ann", "bob", "cat"])
    publish("ann", "PROTECTED POST secret", 1)
    publish("cat", "POST news", 2)
    confirm("cat", ["BLOCK bob"])
    for id in 1..=3 {
      for line in ["REPLY {id} hi", "QUOTE {id} hi", "REPOST {id}", "DELETE {id}"] {
        expect send("bob", line) == "ERR no_such_post"
      }
    }
  })
}

// ## Reposts

test "a post is shown once in a session, however many friends repost it at once" {
  with_server(() => {
    friends = ["bob", "cat"]
    sign_up(["ann", "bob", "cat", "reader"])
    confirm("reader", ["FOLLOW bob", "FOLLOW cat"])
    publish("ann", "POST news", 1)
    _ = simulate(only: [], () => tasks.map(friends, friend => send(friend, "REPOST 1")))
    expect receive("reader") is "POST 1 ann reposted_by=bob :news"
      | "POST 1 ann reposted_by=cat :news"

    log_in("phone", "reader")
    confirm("bob", ["REPOST 1"])
    expect receive("phone") == "POST 1 ann reposted_by=bob :news"
    expect receive("reader") == ""

    expect send("bob", "DELETE 1") == "ERR no_such_post"
    expect send("ann", "DELETE 1") == "OK\nWITHDRAW 1"
    for reader in ["reader", "phone", "bob"] { expect receive(reader) == "WITHDRAW 1" }
    expect send("bob", "REPOST 1") == "ERR no_such_post"
  })
}

test "a block holds through a repost, whoever made the block" {
  with_server(() => {
    sign_up(["ann", "bob", "reader"])
    confirm("reader", ["FOLLOW bob"])
    (blocker, target) = each(("ann", "reader"), ("reader", "ann"))
    confirm(blocker, ["BLOCK {target}"])
    publish("ann", "POST news", 1)
    expect send("bob", "REPOST 1") == "OK\nPOST 1 ann reposted_by=bob :news"
    expect send("ann", "DELETE 1") == "OK\nWITHDRAW 1"
    expect receive("reader") == ""
  })
}

test "a repost of a protected post reaches only its author's approved followers" {
  with_server(() => {
    sign_up(["ann", "bob", "friend", "fan"])
    publish("ann", "PROTECTED POST secret", 1)
    confirm("bob", ["FOLLOW ann"])
    for reader in ["friend", "fan"] { confirm(reader, ["FOLLOW ann", "FOLLOW bob"]) }
    confirm("ann", ["APPROVE bob", "APPROVE friend"])
    confirm("bob", ["APPROVE fan"])

    _ = send("bob", "REPOST 1")
    expect receive("friend") == "POST 1 ann protected reposted_by=bob :secret"
    expect receive("fan") == ""
  })
}

test "a reposted reply goes to the reposter's followers, but not across either party's block" {
  with_server(() => {
    sign_up(["ann", "bob", "cat", "reader", "troll"])
    for reader in ["reader", "troll"] { confirm(reader, ["FOLLOW cat"]) }
    confirm("ann", ["BLOCK troll"])
    publish("ann", "POST question", 1)
    publish("bob", "REPLY 1 answer", 2)
    _ = send("cat", "REPOST 2")
    expect receive("reader") == "POST 2 bob reply_to=1 reposted_by=cat :answer"
    expect receive("troll") == ""
  })
}

test "UNREPOST gets OK whatever the post, and withdraws nothing" {
  with_server(() => {
    sign_up(["ann", "bob", "reader"])
    confirm("reader", ["FOLLOW bob"])
    publish("ann", "POST news", 1)
    publish("ann", "PROTECTED POST secret", 2)
    publish("ann", "POST oops", 3)
    _ = send("ann", "DELETE 3")
    _ = send("bob", "REPOST 1")

    confirm("bob", ["UNREPOST 1", "UNREPOST 1", "UNREPOST 2", "UNREPOST 3", "UNREPOST 999"])
    expect send("bob", "UNREPOST x") == "ERR bad_id"
    expect receive("reader") == "POST 1 ann reposted_by=bob :news"
  })
}

// ## Quotations

test "a quotation brings the quoted post, to a session that hasn't had it" {
  with_server(() => {
    sign_up(["ann", "bob", "both", "only_bob"])
    confirm("both", ["FOLLOW ann", "FOLLOW bob"])
    confirm("only_bob", ["FOLLOW bob"])
    publish("ann", "POST news", 1)
    publish("bob", "QUOTE 1 look", 2)
    confirm("bob", ["REPOST 1"])
    expect receive("both") == "POST 1 ann :news\nPOST 2 bob quotes=1 :look"
    expect receive("only_bob") == "POST 1 ann quoted_in=2 :news\nPOST 2 bob quotes=1 :look"

    _ = send("ann", "DELETE 1")
    for reader in ["both", "only_bob"] { expect receive(reader) == "WITHDRAW 1" }

    log_in("phone", "only_bob")
    _ = send("bob", "REPOST 2")
    expect receive("phone") == "POST 2 bob quotes=1 reposted_by=bob :look"
  })
}

test "a block holds down a chain of quotations, even once its middle is deleted" {
  with_server(() => {
    sign_up(["ann", "bob", "cat", "reader"])
    confirm("reader", ["FOLLOW bob", "FOLLOW cat"])
    (blocker, target) = each(("ann", "reader"), ("reader", "ann"))
    confirm(blocker, ["BLOCK {target}"])
    publish("ann", "POST news", 1)
    publish("bob", "QUOTE 1 look", 2)
    publish("cat", "QUOTE 2 look again", 3)
    _ = send("bob", "DELETE 2")
    _ = send("bob", "REPOST 3")
    expect receive("reader") == ""
    expect send("reader", "QUOTE 3 what's this?") == "ERR no_such_post"
  })
}

test "a quotation of a protected post reaches only its author's approved followers" {
  with_server(() => {
    sign_up(["ann", "bob", "friend", "fan"])
    publish("ann", "PROTECTED POST secret", 1)
    confirm("bob", ["FOLLOW ann"])
    for reader in ["friend", "fan"] { confirm(reader, ["FOLLOW ann", "FOLLOW bob"]) }
    confirm("ann", ["APPROVE bob", "APPROVE friend"])

    publish("bob", "QUOTE 1 look", 2)
    expect receive("friend")
      == "POST 1 ann protected quoted_in=2 :secret\nPOST 2 bob quotes=1 :look"
    expect receive("fan") == ""
  })
}
