// Who gets each post as a conversation goes on, live and in history.
import tasks
import server/scenarios { close, power_loss, start }
import ../main {
  cast, confirm, expect_history, log_in, publish, receive, reconnect, send, sign_up, with_server,
}

with scenarios

// Signs up the cast, and gives Ann a second session, on her phone.
fn with_cast(scenario: fn()) {
  with_server(() => {
    for name in cast { sign_up([name]) }
    log_in("phone", "ann")
    scenario()
  })
}

// Each of the cast follows the others, and Ann has approved all but Cat.
fn with_circle(scenario: fn()) {
  with_cast(() => {
    for name in cast {
      for other in cast.filter(other => other != name) { confirm(name, ["FOLLOW {other}"]) }
    }

    confirm("ann", ["APPROVE bob", "APPROVE dan"])
    scenario()
  })
}

// Dan follows Bob and Cat, and Cat follows Ann, who has approved her.
fn with_neighbors(scenario: fn()) {
  with_cast(() => {
    confirm("dan", ["FOLLOW bob", "FOLLOW cat"])
    confirm("cat", ["FOLLOW ann"])
    confirm("ann", ["APPROVE cat"])
    scenario()
  })
}

// Expects a request to be accepted, and to push this line to each session of these readers, and
// nothing to the rest of the cast.
fn reaches(sender: Str, request: Str, readers: [Str], push: Str) {
  (reply, own_push) = send(sender, request).cut('\n')
  expect reply == "OK" or push.starts_with("POST {reply.trim_prefix("OK ")} ")
  for name in cast {
    pushed: Text = if name == sender { own_push else "" } else { receive(name) }
    expect pushed == if readers.has(name) { push } else { "" }
  }

  expect receive("phone") == if readers.has("ann") { push } else { "" }
}

// ## Protected conversations

test "a conversation stays protected down replies and quotations, past deletions and a restart" {
  with_circle(() => {
    approved = ["ann", "bob", "dan"]
    reaches("ann", "PROTECTED POST I'm ill", approved, "POST 1 ann protected :I'm ill")
    reaches("bob", "REPLY 1 is it serious?", approved, "POST 2 bob reply_to=1 :is it serious?")
    reaches("ann", "REPLY 2 yes", approved, "POST 3 ann reply_to=2 :yes")
    reaches("bob", "REPLY 3 get well", approved, "POST 4 bob reply_to=3 :get well")
    reaches("bob", "REPLY 4 soon", approved, "POST 5 bob reply_to=4 :soon")

    reaches("bob", "QUOTE 1 send flowers", approved, "POST 6 bob quotes=1 :send flowers")
    reaches("dan", "REPLY 6 where to?", approved, "POST 7 dan reply_to=6 :where to?")
    reaches("dan", "REPOST 5", [], "")
    reaches("dan", "QUOTE 5 same", approved, "POST 8 dan quotes=5 :same")
    for line in ["REPLY 5 hi", "QUOTE 7 hi", "REPOST 3"] {
      expect send("cat", line) == "ERR no_such_post"
    }

    reaches("ann", "DELETE 1", approved, "WITHDRAW 1")
    reaches("bob", "DELETE 2", approved, "WITHDRAW 2")
    power_loss()
    start([])
    for name in cast { reconnect(name) }
    close("phone")
    log_in("phone", "ann")

    reaches("dan", "REPLY 5 any news?", approved, "POST 9 dan reply_to=5 :any news?")
    confirm("ann", ["APPROVE cat"])
    reaches("dan", "REPOST 9", ["cat"], "POST 9 dan reply_to=5 reposted_by=dan :any news?")
  })
}

test "a reply needs the approval of everyone who made a protected post further up" {
  with_circle(() => {
    confirm("bob", ["APPROVE ann", "APPROVE cat"])
    reaches("ann", "PROTECTED POST a", ["ann", "bob", "dan"], "POST 1 ann protected :a")
    reaches("bob", "PROTECTED REPLY 1 b", ["ann", "bob"], "POST 2 bob protected reply_to=1 :b")
    reaches("ann", "REPLY 2 c", ["ann", "bob"], "POST 3 ann reply_to=2 :c")
    reaches("ann", "REPLY 3 d", ["ann", "bob"], "POST 4 ann reply_to=3 :d")
  })
}

test "the blocks of someone who posted publicly further up don't reach a later reply" {
  with_circle(() => {
    confirm("ann", ["BLOCK cat"])
    reaches("ann", "POST open", ["ann", "bob", "dan"], "POST 1 ann :open")
    reaches("bob", "REPLY 1 one", ["ann", "bob", "dan"], "POST 2 bob reply_to=1 :one")
    reaches("bob", "REPLY 2 two", ["ann", "bob", "cat", "dan"], "POST 3 bob reply_to=2 :two")
  })
}

// ## Answers to one's own posts

test "a reply reaches the person it answers, and nobody else new" {
  with_cast(() => {
    for name in ["bob", "cat", "dan"] { confirm(name, ["FOLLOW ann"]) }
    confirm("dan", ["FOLLOW bob"])
    everyone = ["ann", "bob", "cat", "dan"]
    reaches("ann", "POST anyone have a ladder?", everyone, "POST 1 ann :anyone have a ladder?")

    but_cat = ["ann", "bob", "dan"]
    reaches("bob", "REPLY 1 I do", but_cat, "POST 2 bob reply_to=1 :I do")
    expect send("ann", "FOLLOWING") == "OK"
    reaches("ann", "REPLY 2 thanks", but_cat, "POST 3 ann reply_to=2 :thanks")
    reaches("cat", "REPLY 2 me next", ["bob", "cat"], "POST 4 cat reply_to=2 :me next")

    fans = ["bob", "dan"]
    reaches("bob", "POST off to the shed", fans, "POST 5 bob :off to the shed")
    reaches("bob", "QUOTE 1 good question", fans, "POST 6 bob quotes=1 :good question")
    reaches("cat", "REPLY 6 it is", ["bob", "cat"], "POST 7 cat reply_to=6 :it is")

    confirm("ann", ["FOLLOW bob"])
    reaches("bob", "REPLY 3 any time", but_cat, "POST 8 bob reply_to=3 :any time")
    confirm("ann", ["UNFOLLOW bob"])
    reaches("bob", "REPLY 1 it's red", but_cat, "POST 9 bob reply_to=1 :it's red")

    reaches("bob", "REPOST 4", ["dan"], "POST 4 cat reply_to=2 reposted_by=bob :me next")
    reaches("dan", "REPLY 4 then me", ["cat", "dan"], "POST 10 dan reply_to=4 :then me")

    reaches("dan", "DELETE 10", ["cat", "dan"], "WITHDRAW 10")
    reaches("bob", "DELETE 2", but_cat, "WITHDRAW 2")
  })
}

test "a protected reply reaches the person it answers only once they're approved" {
  with_server(() => {
    sign_up(["ann", "bob"])
    publish("ann", "POST question", 1)
    publish("bob", "PROTECTED REPLY 1 secret", 2)
    expect_history("ann", 5, ["OK 0"])
    confirm("ann", ["FOLLOW bob"])
    expect_history("ann", 5, ["OK 0"])

    confirm("bob", ["APPROVE ann"])
    expect_history("ann", 5, ["PAST 2 bob protected reply_to=1 :secret", "OK 1"])
  })
}

test "someone who has lost their approval gets no answers from the protected conversation" {
  with_circle(() => {
    approved = ["ann", "bob", "dan"]
    reaches("ann", "PROTECTED POST a", approved, "POST 1 ann protected :a")
    reaches("bob", "REPLY 1 b", approved, "POST 2 bob reply_to=1 :b")
    confirm("ann", ["UNAPPROVE bob"])
    reaches("dan", "REPLY 2 c", ["ann", "dan"], "POST 3 dan reply_to=2 :c")
    expect_history("bob", 5, ["OK 0"])
  })
}

test "missed answers are in history, in order and once, even after the question is deleted" {
  with_server(() => {
    for name in cast { sign_up([name]) }
    confirm("ann", ["FOLLOW cat"])
    publish("ann", "POST question", 1)
    close("ann")
    publish("bob", "REPLY 1 first", 2)
    publish("cat", "REPLY 1 second", 3)
    publish("bob", "POST aside", 4)
    publish("dan", "REPLY 2 further down", 5)
    publish("dan", "QUOTE 1 look", 6)
    publish("dan", "REPLY 1 third", 7)
    log_in("phone", "ann")
    confirm("phone", ["DELETE 1"])

    power_loss()
    start([])
    log_in("ann", "ann")
    reconnect("bob")
    expect_history("ann", 2, [
      "PAST 7 dan reply_to=1 :third",
      "PAST 3 cat reply_to=1 :second",
      "OK 2",
    ])
    confirm("ann", ["UNFOLLOW cat"])
    expect_history("ann", 2, ["PAST 2 bob reply_to=1 :first", "OK 1"])

    confirm("bob", ["DELETE 2"])
    expect receive("ann") == "WITHDRAW 2"
  })
}

test "a block keeps an earlier answer out of history, until it's lifted" {
  with_server(() => {
    sign_up(["ann", "bob"])
    publish("ann", "POST question", 1)
    publish("bob", "REPLY 1 answer", 2)
    for name in ["ann", "bob"] { reconnect(name) }
    (blocker, target) = each(("ann", "bob"), ("bob", "ann"))
    confirm(blocker, ["BLOCK {target}"])
    expect_history("ann", 5, ["PAST 1 ann :question", "OK 1"])

    confirm(blocker, ["UNBLOCK {target}"])
    expect_history("ann", 5, ["PAST 2 bob reply_to=1 :answer", "OK 1"])
  })
}

test "an answer that races with an unfollow, a deletion and a HISTORY comes once, if it's accepted" {
  with_server(() => {
    sign_up(["ann", "bob"])
    confirm("ann", ["FOLLOW bob"])
    publish("ann", "POST question", 1)
    for device in ["phone", "tablet"] { log_in(device, "ann") }
    (reply, unfollowed, deleted, history) = simulate(
      only: [],
      () => tasks.all(
        () => send("bob", "REPLY 1 answer"),
        () => send("ann", "UNFOLLOW bob"),
        () => send("phone", "DELETE 1"),
        () => send("tablet", "HISTORY 5"),
      ),
    )

    expect reply.lines()[0] is "OK 2" | "ERR no_such_post"
    for (device, first) in [("ann", unfollowed), ("phone", deleted), ("tablet", history)] {
      lines = first.lines() + receive(device).lines()
      copies = lines.count(line => line.ends_with(" 2 bob reply_to=1 :answer"))
      expect copies == if reply.starts_with("OK") { 1 } else { 0 }
    }
  })
}

// ## One's own posts

test "my own posts stay in my history after a block or a lost approval, and I can delete them" {
  with_neighbors(() => {
    // Cat is shut out of what her posts refer to, first by a block and then by protection.
    publish("bob", "POST one", 1)
    publish("cat", "REPLY 1 two", 2)
    publish("cat", "QUOTE 1 three", 3)
    _ = send("bob", "BLOCK cat")
    for name in ["bob", "cat"] { reconnect(name) }
    expect_history("cat", 10, ["PAST 3 cat quotes=1 :three", "PAST 2 cat reply_to=1 :two", "OK 2"])
    expect_history("bob", 10, ["PAST 1 bob :one", "OK 1"])

    for line in ["REPOST 2", "REPLY 2 x", "QUOTE 3 x"] {
      expect send("cat", line) == "ERR no_such_post"
    }

    _ = receive("dan")
    reaches("cat", "DELETE 2", ["cat", "dan"], "WITHDRAW 2")

    publish("ann", "PROTECTED POST four", 4)
    expect receive("cat") == "POST 4 ann protected :four"
    publish("cat", "REPLY 4 five", 5)
    expect receive("ann") == "POST 5 cat reply_to=4 :five"
    publish("ann", "REPLY 5 six", 6)
    confirm("ann", ["UNAPPROVE cat"])
    reconnect("cat")
    expect_history("cat", 10, ["PAST 5 cat reply_to=4 :five", "PAST 3 cat quotes=1 :three", "OK 2"])
  })
}

test "my own post is pushed to me across a block, but the post that it quotes isn't" {
  with_neighbors(() => {
    publish("bob", "POST one", 1)
    publish("cat", "QUOTE 1 two", 2)
    publish("cat", "QUOTE 2 three", 3)
    _ = send("bob", "BLOCK cat")
    reconnect("cat")
    confirm("cat", ["FOLLOW dan"])

    _ = send("dan", "REPOST 3\nQUOTE 3 four")
    expect receive("cat")
      == "POST 2 cat quotes=1 quoted_in=3 :two\nPOST 3 cat quotes=2 reposted_by=dan :three"
  })
}
