// What the server does when its disk is full or fails, or it crashes.
import server/scenarios { main_host, power_loss, set_disk_fault, start, wait }
import ../main {
  confirm, expect_history, log_in, password, publish, receive, reconnect, send, sign_up,
  with_server,
}

with scenarios

// Unlike the fault `:full`, this leaves the store's reserve usable.
fn set_free_disk_space(bytes: Int) {
  main_host().edit_disk(disk => { disk.free_bytes = bytes })
}

// Expects what's found after a restart to agree with how the request was answered before it.
fn expect_as_told(told: Str, found: Str, if_done: Str, if_not_done: Str) {
  if told.starts_with("OK") {
    expect found == if_done
  } else if told is "" | "ERR unconfirmed" {
    expect found == if_done or found == if_not_done
  } else {
    expect found == if_not_done
  }
}

test "on a full disk nothing can be added, but anything can be taken back, and that is saved" {
  with_server(() => {
    sign_up(["ann", "bob", "cat", "dan"])
    confirm("bob", ["FOLLOW ann"])
    confirm("cat", ["FOLLOW ann"])
    confirm("ann", ["APPROVE bob", "FOLLOW cat"])
    publish("ann", "POST oops", 1)

    set_free_disk_space(0)
    for line in ["POST more", "REPOST 1", "FOLLOW bob", "APPROVE cat"] {
      expect send("ann", line) == "ERR full"
    }

    expect send("eve", "SIGNUP eve {password}") == "ERR full"
    log_in("phone", "ann")
    confirm("phone", ["DELETE 1", "UNAPPROVE bob", "UNFOLLOW cat", "BLOCK dan"])
    expect receive("bob") == "POST 1 ann :oops\nWITHDRAW 1"
    expect send("phone", "POST more") == "ERR full"

    power_loss()
    set_free_disk_space(1 << 30)
    start([])
    log_in("tablet", "ann")
    expect send("tablet", "REPOST 1") == "ERR no_such_post"
    expect send("tablet", "APPROVED") == "OK" and send("tablet", "FOLLOWING") == "OK"
    expect send("tablet", "BLOCKS") == "OK dan"
    publish("tablet", "POST there's room", 2)
  })
}

test "on a full disk history can be read, and a repost can be undone" {
  with_server(() => {
    sign_up(["ann", "bob"])
    for id in 1..=2 {
      publish("ann", "POST news", id)
      _ = send("bob", "REPOST {id}")
    }

    set_free_disk_space(0)
    reconnect("bob")
    confirm("bob", ["UNREPOST 2"])
    expect_history("bob", 5, ["PAST 1 ann reposted_by=bob :news", "OK 1"])
  })
}

test "a post whose sync fails is unconfirmed and isn't pushed, and the server carries on" {
  with_server(() => {
    sign_up(["ann", "bob"])
    confirm("bob", ["FOLLOW ann"])
    set_disk_fault(:error)
    expect send("ann", "POST in doubt") == "ERR unconfirmed"
    expect send("cat", "SIGNUP cat {password}") == "ERR try_later"

    set_disk_fault(:ok)
    wait(10s)
    expect receive("bob") == ""
    publish("ann", "POST certain", 1)
    expect receive("bob") == "POST 1 ann :certain"

    // The post in doubt doesn't come back in place of the one that readers know by this id.
    power_loss()
    start([])
    log_in("phone", "ann")
    expect send("phone", "REPOST 1") == "OK\nPOST 1 ann reposted_by=ann :certain"
    publish("phone", "POST next", 2)
  })
}

// This runs many times, each with a different fault inside `simulate`.
test "whatever fails, OK means done, and any ERR but unconfirmed means not done" {
  set_time_limit(120s)
  with_server(() => {
    sign_up(["ann", "bob"])
    confirm("bob", ["FOLLOW ann"])
    confirm("ann", ["APPROVE bob", "FOLLOW bob"])
    expect send("ann", "POST one") == "OK 1\nPOST 1 ann :one"
    (request, question, if_done, if_not_done) = each(
      ("DELETE 1", "REPOST 1", "ERR no_such_post", "OK"),
      ("POST two", "REPOST 2", "OK", "ERR no_such_post"),
      ("UNAPPROVE bob", "APPROVED", "OK", "OK bob"),
      ("UNFOLLOW bob", "FOLLOWING", "OK", "OK bob"),
    )
    reply = simulate(() => send("ann", request))

    power_loss()
    start([])
    log_in("phone", "ann")
    expect_as_told(reply, send("phone", question).lines()[0], if_done, if_not_done)
  })
}

// This runs many times, each with a different fault inside `simulate`.
test "whatever fails, a confirmed repost or undoing holds, and a refused one doesn't" {
  set_time_limit(120s)
  with_server(() => {
    sign_up(["ann"])
    publish("ann", "POST one", 1)
    (plain, reposted) = ("PAST 1 ann :one\nOK 1", "PAST 1 ann reposted_by=ann :one\nOK 1")
    (request, if_done, if_not_done) =
      each(("REPOST 1", reposted, plain), ("UNREPOST 1", plain, reposted))
    if request == "UNREPOST 1" { confirm("ann", ["REPOST 1"]) }
    reply = simulate(() => send("ann", request))

    // Ann has had the post, so no push follows.
    expect reply == "OK" or not reply.starts_with("OK")

    power_loss()
    start([])
    log_in("phone", "ann")
    expect_as_told(reply, send("phone", "HISTORY 5"), if_done, if_not_done)
  })
}
