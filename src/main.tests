// A scene is a test that runs the real main on a simulated network, disk and clock. The scenes are
// in scenes/, and these are the helpers that several of its files share.
import random
import tasks
import server/scenarios { close, main_host, power_loss, set_disk_fault, start, wait, write_bytes }

with scenarios

pub const password = "correct horse"
pub const cast: List<Text> = ["ann", "bob", "cat", "dan"]

pub fn with_server(scenario: fn()) {
  scenarios.run(main, settings: ["--listen", "127.0.0.1:8090"], scenario)
}

// ## Sending and receiving

// Sends a line on the named connection, which stays open, and returns the lines that come back.
pub fn send(connection: Str, line: Str) -> Text {
  write_bytes(connection, "{line}\n", 10s).bytes().utf8_lossy().trim_end()
}

// Returns the lines that have been pushed to the named connection.
pub fn receive(connection: Str) -> Text {
  write_bytes(connection, "", 1s).bytes().utf8_lossy().trim_end()
}

// Sends a line many times at once, and returns its replies without the pushes.
pub fn send_many(connection: Str, line: Str, count: Int) -> List<Text> {
  received = write_bytes(connection, "{line}\n".repeat(count), 10s).bytes().utf8_lossy()
  replies = received.lines().filter(it => it.starts_with("OK") or it.starts_with("ERR"))
  replies.map(reply => "{reply}")
}

// ## Signing in

// Signs each name up, on a connection of the same name.
pub fn sign_up(names: [Str]) {
  for name in names { expect send(name, "SIGNUP {name} {password}") == "OK" }
}

pub fn log_in(connection: Str, name: Str) {
  expect send(connection, "LOGIN {name} {password}") == "OK"
}

// Starts a new session on the connection that has the account's name.
pub fn reconnect(name: Str) {
  close(name)
  log_in(name, name)
}

// ## Requests that have to work

// Sends each line on the named connection, and expects a bare OK.
pub fn confirm(connection: Str, lines: [Str]) {
  for line in lines { expect send(connection, line) == "OK" }
}

// Sends a line that publishes a post, and expects the post to get this id.
pub fn publish(connection: Str, line: Str, id: Int) {
  expect send(connection, line).lines()[0] == "OK {id}"
}

pub fn expect_history(connection: Str, count: Int, lines: [Str]) {
  expect send(connection, "HISTORY {count}") == lines.join("\n")
}

// ## Falling behind

// Ann makes 25 of the largest posts at a time, which is as much as a scene can send at once.
pub fn post_in_bulk(rounds: Int) {
  for _ in 0..rounds {
    _ = write_bytes("ann", "POST {"x".repeat(2_000)}\n".repeat(25), 10s)
  }
}

// Sends the requests without reading what they bring. They wait behind `change` on a slow disk,
// until the client has stopped listening.
pub fn send_and_stall(connection: Str, change: Str, requests: Str) {
  set_disk_fault(:slow(2s))
  expect write_bytes(connection, "{change}\n{requests}", 1s).bytes().is_empty()
  set_disk_fault(:ok)
  wait(10s)
}

// ## Replies from strangers

// The replies to `count` posts, if just the first `accepted` get ids, from `first_id` up.
fn outcomes(count: Int, accepted: Int, first_id: Int) -> List<Text> {
  List.filled_by(count, n => if n < accepted { "OK {first_id + n}" } else { "ERR too_fast" })
}

test "I can reply 30 times in a burst to someone who doesn't follow me, and then once a minute" {
  with_server(() => {
    sign_up(["ann", "bob", "dan"])
    confirm("dan", ["FOLLOW bob"])
    publish("ann", "POST one", 1)
    publish("ann", "POST two", 2)
    publish("ann", "PROTECTED POST three", 3)
    publish("bob", "POST four", 4)
    expect send_many("dan", "REPLY 1 hi", 30) == outcomes(30, 30, first_id: 5)
    expect receive("ann") == List.filled_by(30, n => "POST {5 + n} dan reply_to=1 :hi").join("\n")

    // The count is the pair's, whatever the session or the post.
    log_in("phone", "dan")
    for line in ["REPLY 2 hi", "PROTECTED REPLY 1 hi"] {
      expect send("phone", line) == "ERR too_fast"
    }

    expect send("phone", "REPLY 3 hi") == "ERR no_such_post"
    publish("phone", "REPLY 4 hi", 35)
    publish("phone", "REPLY 5 hi", 36)
    expect receive("bob") == "POST 35 dan reply_to=4 :hi"
    publish("bob", "REPLY 1 hi", 37)
    expect receive("ann") == "POST 37 bob reply_to=1 :hi"

    // Deleting gives nothing back, and a follow lifts the limit only while it lasts.
    expect send_many("dan", "DELETE 34", 1) == ["OK"]
    expect send("dan", "REPLY 2 hi") == "ERR too_fast"
    expect send("ann", "FOLLOW dan") == "WITHDRAW 34\nOK"
    publish("dan", "REPLY 2 hi", 38)
    expect send("ann", "UNFOLLOW dan") == "POST 38 dan reply_to=2 :hi\nOK"
    expect send("dan", "REPLY 2 hi") == "ERR too_fast"

    wait(1m)
    expect send_many("dan", "REPLY 2 hi", 2) == ["OK 39", "ERR too_fast"]
  })
}

// The model counts whole minutes, which is exact since all the sends take less than one.
test "replies among several people, sessions and posts are limited as a plain count says" (
  seed: u64,
) {
  set_time_limit(120s)
  with_server(() => {
    names = ["ann", "bob", "cat"]
    sign_up(names)
    for name in names { log_in("{name}-phone", name) }
    for id in 1..=6 { publish(names[id % 3], "POST question", id) }

    var rng = random.new(seed), next_id = 7
    var left = Map<(Int, Int), Int>(), follows = Set<(Int, Int)>()
    for _ in 0..40 {
      (user, id) = (rng.below(2), 1 + rng.below(6))
      (other, connection) = (id % 3, "{names[user]}{["", "-phone"][rng.below(2)]}")
      match rng.below(10) {
        0 => {
          minutes = [1, 2, 45][rng.below(3)]
          wait(1m * minutes, jumps: 2)
          for pair in left.keys() { left[pair] = min((left.get(pair) else 30) + minutes, 30) }
        }
        1 if user != other => {
          verb = if follows.add((other, user)) { "FOLLOW" } else { "UNFOLLOW" }
          if verb == "UNFOLLOW" { follows.swap_remove((other, user)) }
          expect send_many(names[other], "{verb} {names[user]}", 1) == ["OK"]
        }
        2 if next_id > 7 => _ = send(connection, "DELETE {next_id - 1}")
        else => {
          count = 1 + rng.below(35)
          var accepted = count
          if user != other and not follows.has((other, user)) {
            edit allowance = left.get_or_insert((user, other), 30)
            accepted = min(count, allowance)
            allowance -= accepted
          }

          line = "{["", "PROTECTED "][rng.below(2)]}REPLY {id} hi"
          expect send_many(connection, line, count) == outcomes(count, accepted, next_id)
          next_id += accepted
        }
      }
    }
  })
}

test "sessions that reply at once share one burst" {
  with_server(() => {
    sign_up(["ann", "bob"])
    log_in("phone", "bob")
    publish("ann", "POST question", 1)
    _ = send_many("bob", "REPLY 1 hi", 27)
    replies = simulate(
      only: [],
      () => tasks.map(["bob", "phone"], device => send_many(device, "REPLY 1 hi", 2)),
    )
    expect (replies[0] + replies[1]).sorted() == ["ERR too_fast", "OK 29", "OK 30", "OK 31"]
  })
}

test "a reply that's refused for another reason isn't counted" {
  with_server(() => {
    sign_up(["ann", "bob"])
    publish("ann", "POST question", 1)
    publish("ann", "PROTECTED POST secret", 2)
    expect send_many("bob", "REPLY 2 hi", 31) == List<Text>.filled(31, "ERR no_such_post")

    set_disk_fault(:full)
    expect send_many("bob", "REPLY 1 hi", 31) == List<Text>.filled(31, "ERR full")
    set_disk_fault(:ok)
    wait(10s)
    expect send_many("bob", "REPLY 1 hi", 31) == outcomes(31, 30, first_id: 3)
  })
}

// ## Limits

test "an account that floods the server is slowed, and others aren't" {
  with_server(() => {
    sign_up(["ann", "bob"])
    (request, reply) = each(
      ("DELETE 1", "ERR no_such_post"),
      ("FOLLOWERS", "OK"),
      ("UNREPOST 1", "OK"),
      ("HISTORY 100", "OK 0"),
    )
    flood = "{request}\n".repeat(1_100)
    replies = write_bytes("ann", flood, 10s).bytes().utf8_lossy().lines()
    expect replies[..1_000].all(line => line == reply)
    expect replies.last() == "ERR too_fast"
    publish("bob", "POST hello", 1)

    wait(1s)
    publish("ann", "POST hello", 2)
  })
}

test "one address can try to sign up only so often" {
  set_time_limit(120s)
  with_server(() => {
    for _ in 0..1_000 {
      expect send("client", "SIGNUP ann short") == "ERR weak_password"
      close("client")
    }

    expect send("client", "SIGNUP ann {password}") == "ERR too_fast"
  })
}

// ## A server in trouble

// Unlike the fault `:full`, this leaves the store's reserve usable.
fn set_free_disk_space(bytes: Int) {
  main_host().edit_disk(disk => { disk.free_bytes = bytes })
}

test "on a full disk nothing can be added, but anything can be taken back, and that is saved" {
  with_server(() => {
    sign_up(["ann", "bob", "cat", "dan"])
    confirm("bob", ["FOLLOW ann"])
    confirm("cat", ["FOLLOW ann"])
    confirm("ann", ["APPROVE bob", "FOLLOW cat"])
    publish("ann", "POST oops", 1)

    set_free_disk_space(0)
    for line in ["POST more", "REPOST 1", "FOLLOW bob", "APPROVE cat"] {
      expect send("ann", line) == "ERR full"
    }

    expect send("eve", "SIGNUP eve {password}") == "ERR full"
    log_in("phone", "ann")
    confirm("phone", ["DELETE 1", "UNAPPROVE bob", "UNFOLLOW cat", "BLOCK dan"])
    expect receive("bob") == "POST 1 ann :oops\nWITHDRAW 1"
    expect send("phone", "POST more") == "ERR full"

    power_loss()
    set_free_disk_space(1 << 30)
    start([])
    log_in("tablet", "ann")
    expect send("tablet", "REPOST 1") == "ERR no_such_post"
    expect send("tablet", "APPROVED") == "OK" and send("tablet", "FOLLOWING") == "OK"
    expect send("tablet", "BLOCKS") == "OK dan"
    publish("tablet", "POST there's room", 2)
  })
}

test "on a full disk history can be read, and a repost can be undone" {
  with_server(() => {
    sign_up(["ann", "bob"])
    for id in 1..=2 {
      publish("ann", "POST news", id)
      _ = send("bob", "REPOST {id}")
    }

    set_free_disk_space(0)
    reconnect("bob")
    confirm("bob", ["UNREPOST 2"])
    expect_history("bob", 5, ["PAST 1 ann reposted_by=bob :news", "OK 1"])
  })
}

test "a post whose sync fails is unconfirmed and isn't pushed, and the server carries on" {
  with_server(() => {
    sign_up(["ann", "bob"])
    confirm("bob", ["FOLLOW ann"])
    set_disk_fault(:error)
    expect send("ann", "POST in doubt") == "ERR unconfirmed"
    expect send("cat", "SIGNUP cat {password}") == "ERR try_later"

    set_disk_fault(:ok)
    wait(10s)
    expect receive("bob") == ""
    publish("ann", "POST certain", 1)
    expect receive("bob") == "POST 1 ann :certain"

    // The post in doubt doesn't come back in place of the one that readers know by this id.
    power_loss()
    start([])
    log_in("phone", "ann")
    expect send("phone", "REPOST 1") == "OK\nPOST 1 ann reposted_by=ann :certain"
    publish("phone", "POST next", 2)
  })
}

// Expects what's found after a restart to agree with how the request was answered before it.
fn expect_as_told(told: Str, found: Str, if_done: Str, if_not_done: Str) {
  if told.starts_with("OK") {
    expect found == if_done
  } else if told is "" | "ERR unconfirmed" {
    expect found == if_done or found == if_not_done
  } else {
    expect found == if_not_done
  }
}

// This runs many times, each with a different fault inside `simulate`.
test "whatever fails, OK means done, and any ERR but unconfirmed means not done" {
  set_time_limit(120s)
  with_server(() => {
    sign_up(["ann", "bob"])
    confirm("bob", ["FOLLOW ann"])
    confirm("ann", ["APPROVE bob", "FOLLOW bob"])
    expect send("ann", "POST one") == "OK 1\nPOST 1 ann :one"
    (request, question, if_done, if_not_done) = each(
      ("DELETE 1", "REPOST 1", "ERR no_such_post", "OK"),
      ("POST two", "REPOST 2", "OK", "ERR no_such_post"),
      ("UNAPPROVE bob", "APPROVED", "OK", "OK bob"),
      ("UNFOLLOW bob", "FOLLOWING", "OK", "OK bob"),
    )
    reply = simulate(() => send("ann", request))

    power_loss()
    start([])
    log_in("phone", "ann")
    expect_as_told(reply, send("phone", question).lines()[0], if_done, if_not_done)
  })
}

// This runs many times, each with a different fault inside `simulate`.
test "whatever fails, a confirmed repost or undoing holds, and a refused one doesn't" {
  set_time_limit(120s)
  with_server(() => {
    sign_up(["ann"])
    publish("ann", "POST one", 1)
    (plain, reposted) = ("PAST 1 ann :one\nOK 1", "PAST 1 ann reposted_by=ann :one\nOK 1")
    (request, if_done, if_not_done) =
      each(("REPOST 1", reposted, plain), ("UNREPOST 1", plain, reposted))
    if request == "UNREPOST 1" { confirm("ann", ["REPOST 1"]) }
    reply = simulate(() => send("ann", request))

    // Ann has had the post, so no push follows.
    expect reply == "OK" or not reply.starts_with("OK")

    power_loss()
    start([])
    log_in("phone", "ann")
    expect_as_told(reply, send("phone", "HISTORY 5"), if_done, if_not_done)
  })
}
