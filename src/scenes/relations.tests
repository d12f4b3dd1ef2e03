// Follows, blocks and approvals.
import tasks
import server/scenarios
import ../main { confirm, log_in, publish, receive, send, sign_up, with_server }

with scenarios

// ## Following

test "a follow is listed at both ends until it's undone, and can be repeated" {
  with_server(() => {
    sign_up(["ann", "anna", "bob"])
    confirm("ann", ["FOLLOW bob", "FOLLOW anna", "FOLLOW bob"])
    confirm("anna", ["FOLLOW bob"])
    expect send("ann", "FOLLOWING") == "OK anna bob"
    expect send("bob", "FOLLOWERS") == "OK ann anna"
    expect send("bob", "FOLLOWING") == "OK"

    confirm("ann", ["UNFOLLOW bob", "UNFOLLOW bob"])
    expect send("bob", "FOLLOWERS") == "OK anna"
  })
}

test "only another account that exists can be followed" {
  with_server(() => {
    sign_up(["ann"])
    expect send("ann", "FOLLOW ann") == "ERR yourself"
    expect send("ann", "FOLLOW bob") == "ERR no_such_user"
    expect send("ann", "FOLLOW bob cat") == "ERR bad_name"
  })
}

// ## Blocking

test "a block ends both follows, and stops new ones until its maker lifts it" {
  with_server(() => {
    sign_up(["ann", "bob"])
    confirm("bob", ["FOLLOW ann"])
    confirm("ann", ["FOLLOW bob", "BLOCK bob"])
    confirm("bob", ["UNBLOCK ann"])
    expect send("ann", "BLOCKS") == "OK bob" and send("bob", "BLOCKS") == "OK"
    expect send("ann", "FOLLOW bob") == "ERR blocked" and send("bob", "FOLLOW ann") == "ERR blocked"
    expect send("ann", "POST one") == "OK 1\nPOST 1 ann :one"
    expect send("bob", "POST two") == "OK 2\nPOST 2 bob :two"

    confirm("ann", ["UNBLOCK bob"])
    expect send("bob", "FOLLOWING") == "OK" and send("ann", "FOLLOWING") == "OK"
    confirm("bob", ["FOLLOW ann"])
  })
}

test "a reader who has since been blocked still gets the withdrawal" {
  with_server(() => {
    sign_up(["ann", "bob"])
    confirm("bob", ["FOLLOW ann"])
    publish("ann", "POST oops", 1)
    confirm("ann", ["BLOCK bob"])
    expect send("ann", "DELETE 1") == "OK\nWITHDRAW 1"
    expect receive("bob") == "POST 1 ann :oops\nWITHDRAW 1"
  })
}

test "a stalled reader who is blocked gets no more of the backlog, but gets a withdrawal" {
  with_server(() => {
    sign_up(["ann", "bob"])
    confirm("bob", ["FOLLOW ann"])
    body = "x".repeat(2_000)
    for id in 1..=100 { publish("ann", "POST {body}", id) }

    // Bob hasn't been reading, so the server is waiting with the first posts, and has yet to judge
    // the rest.
    confirm("ann", ["BLOCK bob"])
    for id in [1, 100] { expect send("ann", "DELETE {id}") == "OK\nWITHDRAW {id}" }

    lines = send("bob", "PING").lines()
    shown = lines.size - 2
    expect 0 < shown < 99
    for id in 1..=shown { expect lines[id - 1] == "POST {id} ann :{body}" }

    expect lines[shown..] == ["WITHDRAW 1", "OK"]
  })
}

test "a follow that races with a block never outlasts it" {
  with_server(() => {
    sign_up(["ann", "bob"])
    (blocked, followed) = simulate(
      only: [],
      () => tasks.all(() => send("ann", "BLOCK bob"), () => send("bob", "FOLLOW ann")),
    )
    expect blocked == "OK" and followed is "OK" | "ERR blocked"
    expect send("ann", "FOLLOWERS") == "OK"
  })
}

// This runs many times, each with a different fault inside `simulate`: a crash, a power loss, a
// full disk or a failed sync, at each write and sync in turn.
test "whatever fails, a block happens whole or not at all, and a confirmed one is kept" {
  with_server(() => {
    sign_up(["ann", "bob"])
    confirm("bob", ["FOLLOW ann"])
    reply = simulate(() => send("ann", "BLOCK bob"))

    log_in("phone", "ann")
    lists = (send("phone", "BLOCKS"), send("phone", "FOLLOWERS"))
    expect lists == ("OK bob", "OK") or (lists == ("OK", "OK bob") and reply != "OK")
  })
}

// ## Protected posts

test "a protected post goes only to approved followers" {
  with_server(() => {
    sign_up(["ann", "friend", "fan"])
    for reader in ["friend", "fan"] { confirm(reader, ["FOLLOW ann"]) }
    confirm("ann", ["APPROVE friend", "FOLLOW fan"])
    confirm("fan", ["APPROVE ann"])
    confirm("friend", ["FOLLOW ann"])
    expect send("ann", "APPROVED") == "OK friend"

    expect send("ann", "PROTECTED POST secret") == "OK 1\nPOST 1 ann protected :secret"
    expect send("ann", "DELETE 1") == "OK\nWITHDRAW 1"
    expect receive("friend") == "POST 1 ann protected :secret\nWITHDRAW 1"
    expect receive("fan") == ""
  })
}

test "an approval needs a follow, and doesn't come back once it has ended" {
  with_server(() => {
    sign_up(["ann", "bob"])
    expect send("ann", "APPROVE bob") == "ERR not_a_follower"
    confirm("bob", ["FOLLOW ann"])
    confirm("ann", ["APPROVE bob"])
    match each(0..3) {
      0 => confirm("ann", ["UNAPPROVE bob"])
      1 => confirm("ann", ["BLOCK bob", "UNBLOCK bob"])
      else => confirm("bob", ["UNFOLLOW ann"])
    }

    confirm("bob", ["FOLLOW ann"])
    publish("ann", "PROTECTED POST secret", 1)
    publish("ann", "POST news", 2)
    expect receive("bob") == "POST 2 ann :news"
  })
}
