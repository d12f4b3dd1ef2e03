// Signing up, signing in, and how a connection begins and ends.
import random
import tasks
import server/scenarios { close, power_loss, send_sigterm, start, wait, write_bytes }
import ../main { log_in, password, receive, send, sign_up, with_server }

with scenarios

// Spells each letter small or as a capital. A password is hashed in NFC, which has a second way to
// write a capital K: the Kelvin sign.
fn respell(name: Str, edit rng: random.Rng) -> Text {
  var spelling = ""
  for letter in name.chars {
    capital = if letter == 'k' and rng.below(2) == 0 {
      "\u{212a}"
    } else {
      "{letter}".upper_ascii()
    }

    spelling.add(if rng.below(2) == 0 { "{letter}" } else { capital })
  }

  spelling
}

// Tries to sign in on a new connection, and returns the reply.
fn try_password(name: Str, guess: Str) -> Text {
  reply = send("guesser", "LOGIN {name} {guess}")
  close("guesser")
  reply
}

test "a name can be taken only once, even after a power failure" {
  with_server(() => {
    expect send("first", "SIGNUP ann {password}") == "OK"
    power_loss()
    start([])
    expect send("second", "SIGNUP ann {password}") == "ERR name_taken"
  })
}

test "a short or common password is refused" {
  with_server(() => {
    expect send("short", "SIGNUP ann x7!") == "ERR weak_password"
    expect send("common", "SIGNUP ann iloveyou") == "ERR weak_password"
  })
}

test "an account's own name is refused as its password, in any case" {
  with_server(() => {
    expect send("same", "SIGNUP margaret_w margaret_w") == "ERR weak_password"
    expect send("capitals", "SIGNUP margaret_w Margaret_W") == "ERR weak_password"
    expect send("longer", "SIGNUP margaret_w margaret_w likes tea") == "OK"
  })
}

test "no spelling of a name is accepted as its password, but one more character is" (seed: u64) {
  var rng = random.new(seed), name = "k"
  for _ in 0..7 + rng.below(23) {
    name.push_char(Char("abcdefghijklmnopqrstuvwxyz0123456789_".bytes[rng.below(37)]))
  }

  spelling = respell(name, edit rng)
  with_server(() => {
    expect send("weak", "SIGNUP {name} {spelling}") == "ERR weak_password"
    expect send("longer", "SIGNUP {name} {spelling}!") == "OK"
  })
}

test "when two clients ask for a name at once, one gets it" {
  with_server(() => {
    replies =
      simulate(only: [], () => tasks.map_index(2, i => send("client-{i}", "SIGNUP ann {password}")))
    expect replies.sorted() == ["ERR name_taken", "OK"]
  })
}

test "a client that says nothing, or sends an endless line, is dropped" {
  with_server(() => {
    expect send("endless", "x".repeat(5_000)) == "BYE too_long"
    expect receive("silent") == ""
    wait(30s)
    expect receive("silent") == "BYE idle"
  })
}

test "only the right password signs in" {
  with_server(() => {
    sign_up(["ann"])
    expect send("thief", "SIGNUP ann another horse") == "ERR name_taken"
    expect send("guesser", "LOGIN ann another horse") == "ERR bad_login"
    expect send("empty", "LOGIN ann") == "ERR bad_login"
    expect send("stranger", "LOGIN bob {password}") == "ERR bad_login"
    log_in("phone", "ann")
    expect send("phone", "PING") == "OK"
  })
}

test "one account's password doesn't open another, even just after it has been used" {
  with_server(() => {
    sign_up(["ann"])
    expect send("anna", "SIGNUP anna battery staple") == "OK"
    expect try_password("ann", password) == "OK"
    expect try_password("anna", "battery staple") == "OK"
    expect try_password("anna", password) == "ERR bad_login"
    expect try_password("ann", "battery staple") == "ERR bad_login"
  })
}

test "after five wrong passwords, even the right one has to wait, but only for that account" {
  with_server(() => {
    sign_up(["ann", "bob"])

    // The server remembers a recent sign-in, and that mustn't give a guesser a way round.
    if each(false, true) { log_in("phone", "ann") }
    for n in 0..5 { expect try_password("ann", "guess {n}") == "ERR bad_login" }

    expect try_password("ann", password) == "ERR try_later"
    expect try_password("bob", password) == "OK"
    expect send("ann", "PING") == "OK"
    wait(1500ms)
    expect try_password("ann", password) == "OK"
  })
}

test "a guesser who keeps on gets one try every 30 seconds" {
  with_server(() => {
    sign_up(["ann"])
    var judged = List<Moment>()
    for n in 0..300 {
      reply = try_password("ann", "guess {n}")
      if reply == "ERR bad_login" {
        judged.push(Clock.now())
      } else {
        expect reply == "ERR try_later"
      }

      wait(900ms)
    }

    // It asked about once a second for five minutes, so each gap is seen to within a second.
    expect judged.size == 39
    for n in 33..39 { expect 29s < judged[n] - judged[n - 1] < 31s }
  })
}

test "of many passwords that are tried at once, only five are judged" {
  with_server(() => {
    sign_up(["ann"])
    replies =
      simulate(only: [], () => tasks.map_index(8, n => send("guesser-{n}", "LOGIN ann guess {n}")))
    expect replies.count(reply => reply == "ERR bad_login") == 5
    expect replies.count(reply => reply == "ERR try_later") == 3
  })
}

test "a connection that doesn't sign in is closed, and its later lines aren't run" {
  with_server(() => {
    reply = write_bytes("stranger", "PING\nSIGNUP ann {password}\n", 10s)
    expect reply.bytes() == "ERR unknown_command\n"
    expect reply.is_closed()
    sign_up(["ann"])
  })
}

test "a session outlasts a mistake and a long silence, and ends at QUIT or a shutdown" {
  with_server(() => {
    sign_up(["ann", "bob"])
    expect send("ann", "DANCE") == "ERR unknown_command"
    wait(1h)
    reply = write_bytes("ann", "QUIT\nPING\n", 1s)
    expect reply.bytes() == "OK\n" and reply.is_closed()

    send_sigterm()
    expect receive("bob") == "BYE shutdown"
  })
}
