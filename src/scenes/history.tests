// What HISTORY sends, and in what order.
import tasks
import server/scenarios { close, kill, power_loss, start }
import ../main {
  cast, confirm, expect_history, log_in, post_in_bulk, publish, receive, reconnect, send,
  send_and_stall, sign_up, with_server,
}

with scenarios

const past_1 = "PAST 1 ann quoted_in=6 :one"
const past_2 = "PAST 2 ann protected :two"
const past_3_by_bob = "PAST 3 dan reposted_by=bob :three"
const past_4 = "PAST 4 bob reply_to=1 :four"
const past_6 = "PAST 6 bob quotes=1 :six"

// Cat follows Ann and Bob, and is away while they post. Then the server is killed, and all come
// back.
fn with_missed_posts(scenario: fn()) {
  with_server(() => {
    for name in cast { sign_up([name]) }
    confirm("cat", ["FOLLOW ann", "FOLLOW bob"])
    close("cat")
    confirm("bob", ["FOLLOW ann"])
    confirm("ann", ["APPROVE bob"])
    publish("ann", "POST one", 1)
    publish("ann", "PROTECTED POST two", 2)
    publish("dan", "POST three", 3)
    for line in ["REPLY 1 four", "REPLY 3 five", "REPOST 3", "QUOTE 1 six"] {
      _ = send("bob", line)
    }

    for line in ["POST seven", "DELETE 7"] { _ = send("ann", line) }

    kill()
    start([])
    for name in ["ann", "bob", "dan"] { reconnect(name) }
    log_in("cat", "cat")
    scenario()
  })
}

test "history goes further back each time, and picks up what a follow or an approval opens" {
  with_missed_posts(() => {
    expect receive("cat") == ""
    expect_history("cat", 2, [past_1, past_6, past_3_by_bob, "OK 2"])
    expect_history("cat", 2, [past_4, "OK 1"])
    expect_history("cat", 2, ["OK 0"])

    confirm("ann", ["APPROVE cat"])
    confirm("cat", ["FOLLOW dan"])
    expect receive("cat") == ""
    expect_history("cat", 10, ["PAST 5 bob reply_to=3 :five", past_2, "OK 2"])

    // What came as PAST counts as shown, in that session alone.
    log_in("phone", "cat")
    _ = send("ann", "REPOST 4")
    expect receive("cat") == ""
    expect receive("phone") == "POST 4 bob reply_to=1 reposted_by=ann :four"
    _ = send("bob", "DELETE 5")
    expect receive("cat") == "WITHDRAW 5" and receive("phone") == ""
    expect_history("phone", 1, [past_1, past_6, "OK 1"])
  })
}

test "a post comes by its newest entry, until that is undone or blocked" {
  with_missed_posts(() => {
    confirm("ann", ["APPROVE cat"])
    confirm("cat", ["FOLLOW dan"])
    for (name, line) in [
      ("ann", "REPOST 4"),
      ("bob", "DELETE 5"),
      ("ann", "REPOST 3"),
      ("bob", "REPOST 3"),
    ] {
      _ = send(name, line)
    }

    reconnect("cat")
    expect_history("cat", 1, ["PAST 3 dan reposted_by=ann :three", "OK 1"])
    confirm("ann", ["UNREPOST 3", "UNREPOST 4"])
    confirm("dan", ["UNREPOST 3"])
    for name in cast { expect receive(name) == "" }

    reconnect("cat")
    expect_history("cat", 10, [past_1, past_6, past_3_by_bob, past_4, past_2, "OK 4"])

    confirm("ann", ["BLOCK cat"])
    reconnect("cat")
    expect_history("cat", 10, [past_3_by_bob, "OK 1"])

    confirm("bob", ["UNREPOST 3"])
    kill()
    start([])
    reconnect("cat")
    expect_history("cat", 10, ["PAST 3 dan :three", "OK 1"])
    confirm("cat", ["UNREPOST 2", "UNREPOST 7", "UNREPOST 999"])
  })
}

test "history picks up what a lifted block opens, whoever lifts it" {
  with_server(() => {
    sign_up(["ann", "bob", "cat"])
    publish("ann", "POST news", 1)
    _ = send("bob", "REPOST 1")
    confirm("cat", ["FOLLOW bob"])
    (blocker, target) = each(("ann", "cat"), ("cat", "ann"))
    confirm(blocker, ["BLOCK {target}"])
    expect_history("cat", 5, ["OK 0"])

    confirm(blocker, ["UNBLOCK {target}"])
    expect_history("cat", 5, ["PAST 1 ann reposted_by=bob :news", "OK 1"])
  })
}

test "HISTORY takes one number, from 1 to 100" {
  with_server(() => {
    sign_up(["ann"])
    for line in ["HISTORY", "HISTORY 0", "HISTORY 101", "HISTORY x", "HISTORY 5 5"] {
      expect send("ann", line) == "ERR bad_arguments"
    }
  })
}

test "a stalled HISTORY is judged as it goes on, and what it showed is withdrawn" {
  with_server(() => {
    sign_up(["ann", "bob", "cat"])
    body = "x".repeat(2_000)
    for id in 1..=100 { publish("ann", "PROTECTED POST {body}", id) }
    confirm("bob", ["FOLLOW ann"])
    confirm("ann", ["APPROVE bob"])
    log_in("phone", "bob")

    // The server is left waiting with the first posts, and has yet to judge the rest.
    send_and_stall("bob", "FOLLOW cat", "HISTORY 100\n")

    (name, line) = each(("ann", "BLOCK bob"), ("ann", "UNAPPROVE bob"), ("phone", "UNFOLLOW ann"))
    confirm(name, [line])
    for id in [100, 1] { expect send("ann", "DELETE {id}") == "OK\nWITHDRAW {id}" }

    lines = receive("bob").lines()
    shown = lines.size - 3
    expect lines[0] == "OK" and 0 < shown < 99
    for n in 1..=shown { expect lines[n] == "PAST {101 - n} ann protected :{body}" }

    expect lines[shown + 1..] == ["WITHDRAW 100", "OK {shown}"]
  })
}

test "a stalled HISTORY holds up none of the account's other sessions" {
  with_server(() => {
    sign_up(["ann", "bob"])
    post_in_bulk(4)
    publish("ann", "POST newest", 101)
    send_and_stall("bob", "FOLLOW ann", "HISTORY 100\n")

    devices = ["phone", "tablet"]
    for device in devices { log_in(device, "bob") }
    replies = simulate(only: [], () => tasks.map(devices, device => send(device, "HISTORY 1")))
    expect replies.all(reply => reply == "PAST 101 ann :newest\nOK 1")
    expect send("phone", "FOLLOWING") == "OK ann"
  })
}

test "a post that's reposted and deleted during a HISTORY is shown at most once, and withdrawn" {
  with_server(() => {
    sign_up(["ann", "bob", "cat"])
    publish("ann", "POST news", 1)
    confirm("cat", ["FOLLOW ann", "FOLLOW bob"])
    (first, _, _) = simulate(
      only: [],
      () => tasks.all(
        () => send("cat", "HISTORY 5"),
        () => send("bob", "REPOST 1"),
        () => send("ann", "DELETE 1"),
      ),
    )

    lines = first.lines() + receive("cat").lines()
    expect lines.join("|") is "OK 0" | "PAST 1 ann :news|OK 1|WITHDRAW 1"
      | "PAST 1 ann reposted_by=bob :news|OK 1|WITHDRAW 1"
      | "POST 1 ann reposted_by=bob :news|OK 0|WITHDRAW 1"
      | "POST 1 ann reposted_by=bob :news|WITHDRAW 1|OK 0"
  })
}

test "a post that two sessions repost at once is kept once, so one UNREPOST undoes it" {
  with_server(() => {
    sign_up(["ann", "bob"])
    log_in("phone", "bob")
    publish("ann", "POST news", 1)
    _ = simulate(only: [], () => tasks.map(["bob", "phone"], device => send(device, "REPOST 1")))

    reconnect("bob")
    confirm("bob", ["UNREPOST 1"])
    expect_history("bob", 5, ["OK 0"])
  })
}

test "a repost stays in history when the reposter can no longer read it, and can still be undone" {
  with_server(() => {
    sign_up(["ann", "bob", "cat"])
    publish("ann", "POST news", 1)
    _ = send("bob", "REPOST 1")
    confirm("ann", ["BLOCK bob"])
    confirm("cat", ["FOLLOW bob"])
    expect_history("cat", 5, ["PAST 1 ann reposted_by=bob :news", "OK 1"])

    confirm("bob", ["UNREPOST 1"])
    reconnect("cat")
    expect_history("cat", 5, ["OK 0"])
  })
}

test "a repost that's made after a restart is newer than one from before it" {
  with_server(() => {
    sign_up(["ann", "bob"])
    for id in 1..=2 { publish("ann", "POST news", id) }
    _ = send("bob", "REPOST 2")
    power_loss()
    start([])
    reconnect("bob")
    _ = send("bob", "REPOST 1")

    reconnect("bob")
    expect_history("bob", 5, [
      "PAST 1 ann reposted_by=bob :news",
      "PAST 2 ann reposted_by=bob :news",
      "OK 2",
    ])
  })
}
