// The limits on how often someone may reply, ask or sign up.
import random
import tasks
import server/scenarios { close, set_disk_fault, wait, write_bytes }
import ../main {
  confirm, log_in, password, publish, receive, send, send_many, sign_up, with_server,
}

with scenarios

// ## Replies from strangers

// The replies to `count` posts, if just the first `accepted` get ids, from `first_id` up.
fn outcomes(count: Int, accepted: Int, first_id: Int) -> List<Text> {
  List.filled_by(count, n => if n < accepted { "OK {first_id + n}" } else { "ERR too_fast" })
}

test "I can reply 30 times in a burst to someone who doesn't follow me, and then once a minute" {
  with_server(() => {
    sign_up(["ann", "bob", "dan"])
    confirm("dan", ["FOLLOW bob"])
    publish("ann", "POST one", 1)
    publish("ann", "POST two", 2)
    publish("ann", "PROTECTED POST three", 3)
    publish("bob", "POST four", 4)
    expect send_many("dan", "REPLY 1 hi", 30) == outcomes(30, 30, first_id: 5)
    expect receive("ann") == List.filled_by(30, n => "POST {5 + n} dan reply_to=1 :hi").join("\n")

    // The count is the pair's, whatever the session or the post.
    log_in("phone", "dan")
    for line in ["REPLY 2 hi", "PROTECTED REPLY 1 hi"] {
      expect send("phone", line) == "ERR too_fast"
    }

    expect send("phone", "REPLY 3 hi") == "ERR no_such_post"
    publish("phone", "REPLY 4 hi", 35)
    publish("phone", "REPLY 5 hi", 36)
    expect receive("bob") == "POST 35 dan reply_to=4 :hi"
    publish("bob", "REPLY 1 hi", 37)
    expect receive("ann") == "POST 37 bob reply_to=1 :hi"

    // Deleting gives nothing back, and a follow lifts the limit only while it lasts.
    expect send_many("dan", "DELETE 34", 1) == ["OK"]
    expect send("dan", "REPLY 2 hi") == "ERR too_fast"
    expect send("ann", "FOLLOW dan") == "WITHDRAW 34\nOK"
    publish("dan", "REPLY 2 hi", 38)
    expect send("ann", "UNFOLLOW dan") == "POST 38 dan reply_to=2 :hi\nOK"
    expect send("dan", "REPLY 2 hi") == "ERR too_fast"

    wait(1m)
    expect send_many("dan", "REPLY 2 hi", 2) == ["OK 39", "ERR too_fast"]
  })
}

// The model counts whole minutes, which is exact since all the sends take less than one.
test "replies among several people, sessions and posts are limited as a plain count says" (
  seed: u64,
) {
  set_time_limit(120s)
  with_server(() => {
    names = ["ann", "bob", "cat"]
    sign_up(names)
    for name in names { log_in("{name}-phone", name) }
    for id in 1..=6 { publish(names[id % 3], "POST question", id) }

    var rng = random.new(seed), next_id = 7
    var left = Map<(Int, Int), Int>(), follows = Set<(Int, Int)>()
    for _ in 0..40 {
      (user, id) = (rng.below(2), 1 + rng.below(6))
      (other, connection) = (id % 3, "{names[user]}{["", "-phone"][rng.below(2)]}")
      match rng.below(10) {
        0 => {
          minutes = [1, 2, 45][rng.below(3)]
          wait(1m * minutes, jumps: 2)
          for pair in left.keys() { left[pair] = min((left.get(pair) else 30) + minutes, 30) }
        }
        1 if user != other => {
          verb = if follows.add((other, user)) { "FOLLOW" } else { "UNFOLLOW" }
          if verb == "UNFOLLOW" { follows.swap_remove((other, user)) }
          expect send_many(names[other], "{verb} {names[user]}", 1) == ["OK"]
        }
        2 if next_id > 7 => _ = send(connection, "DELETE {next_id - 1}")
        else => {
          count = 1 + rng.below(35)
          var accepted = count
          if user != other and not follows.has((other, user)) {
            edit allowance = left.get_or_insert((user, other), 30)
            accepted = min(count, allowance)
            allowance -= accepted
          }

          line = "{["", "PROTECTED "][rng.below(2)]}REPLY {id} hi"
          expect send_many(connection, line, count) == outcomes(count, accepted, next_id)
          next_id += accepted
        }
      }
    }
  })
}

test "sessions that reply at once share one burst" {
  with_server(() => {
    sign_up(["ann", "bob"])
    log_in("phone", "bob")
    publish("ann", "POST question", 1)
    _ = send_many("bob", "REPLY 1 hi", 27)
    replies = simulate(
      only: [],
      () => tasks.map(["bob", "phone"], device => send_many(device, "REPLY 1 hi", 2)),
    )
    expect (replies[0] + replies[1]).sorted() == ["ERR too_fast", "OK 29", "OK 30", "OK 31"]
  })
}

test "a reply that's refused for another reason isn't counted" {
  with_server(() => {
    sign_up(["ann", "bob"])
    publish("ann", "POST question", 1)
    publish("ann", "PROTECTED POST secret", 2)
    expect send_many("bob", "REPLY 2 hi", 31) == List<Text>.filled(31, "ERR no_such_post")

    set_disk_fault(:full)
    expect send_many("bob", "REPLY 1 hi", 31) == List<Text>.filled(31, "ERR full")
    set_disk_fault(:ok)
    wait(10s)
    expect send_many("bob", "REPLY 1 hi", 31) == outcomes(31, 30, first_id: 3)
  })
}

// ## Requests and sign-ups

test "an account that floods the server is slowed, and others aren't" {
  with_server(() => {
    sign_up(["ann", "bob"])
    (request, reply) = each(
      ("DELETE 1", "ERR no_such_post"),
      ("FOLLOWERS", "OK"),
      ("UNREPOST 1", "OK"),
      ("HISTORY 100", "OK 0"),
    )
    flood = "{request}\n".repeat(1_100)
    replies = write_bytes("ann", flood, 10s).bytes().utf8_lossy().lines()
    expect replies[..1_000].all(line => line == reply)
    expect replies.last() == "ERR too_fast"
    publish("bob", "POST hello", 1)

    wait(1s)
    publish("ann", "POST hello", 2)
  })
}

test "one address can try to sign up only so often" {
  set_time_limit(120s)
  with_server(() => {
    for _ in 0..1_000 {
      expect send("client", "SIGNUP ann short") == "ERR weak_password"
      close("client")
    }

    expect send("client", "SIGNUP ann {password}") == "ERR too_fast"
  })
}
