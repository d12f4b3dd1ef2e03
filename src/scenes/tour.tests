// Two walks through the protocol, as a client would see it.
import server/scenarios { send_sigterm, start, write_bytes }
import ../main {
  confirm, expect_history, password, publish, receive, reconnect, send, send_many, sign_up,
  with_server,
}

with scenarios

test "the example in README.md runs as shown" {
  with_server(() => {
    expect send("ann", "SIGNUP ann correct horse") == "OK"
    expect send("bob", "SIGNUP bob battery staple") == "OK"
    expect send("ann", "POST hello") == "OK 1\nPOST 1 ann :hello"
    expect send("bob", "FOLLOW ann") == "OK"
    expect send("ann", "POST oops") == "OK 2\nPOST 2 ann :oops"
    expect send("ann", "DELETE 2") == "OK\nWITHDRAW 2"
    expect receive("bob") == "POST 2 ann :oops\nWITHDRAW 2"
    expect send("bob", "HISTORY 10") == "PAST 1 ann :hello\nOK 1"
  })
}

// Each part goes on from the one before.
test "a tour of the protocol, on one server" {
  with_server(() => {
    sign_up(["ann", "cat"])
    cr_lf_is_accepted_and_http_is_not()
    deletion_between_sessions_is_not_withdrawn()
    each_side_lifts_its_own_block()
    only_replies_are_limited()
    restart_resets_the_limit_and_a_block_does_not()
    quotation_outlasts_the_post_in_history()
    longest_line_is_4096_bytes()
    ping_and_quit_are_never_too_fast()
  })
}

fn cr_lf_is_accepted_and_http_is_not() {
  lines = "SIGNUP bob {password}\r\nFOLLOW ann\r\nFOLLOWING\r\n"
  expect write_bytes("bob", lines, 10s).bytes() == "OK\nOK\nOK ann\n"

  browser = write_bytes("browser", "GET / HTTP/1.1\r\n", 10s)
  expect browser.bytes().is_empty() and browser.is_closed()
}

fn deletion_between_sessions_is_not_withdrawn() {
  publish("ann", "POST one", 1)
  expect send("bob", "QUIT") == "POST 1 ann :one\nOK"
  expect send("ann", "DELETE 1") == "OK\nWITHDRAW 1"
  reconnect("bob")
  expect receive("bob") == ""
  expect_history("bob", 5, ["OK 0"])
}

fn each_side_lifts_its_own_block() {
  confirm("ann", ["BLOCK bob"])
  confirm("bob", ["BLOCK ann"])
  confirm("ann", ["UNBLOCK bob"])
  expect send("ann", "FOLLOW bob") == "ERR blocked" and send("bob", "FOLLOW ann") == "ERR blocked"
  expect send("ann", "BLOCKS") == "OK" and send("bob", "BLOCKS") == "OK ann"
  confirm("bob", ["UNBLOCK ann", "FOLLOW ann"])
}

fn only_replies_are_limited() {
  publish("ann", "POST two", 2)
  expect send_many("bob", "REPLY 2 hi", 31)
    == List.filled_by(30, n => "OK {3 + n}") + ["ERR too_fast"]

  publish("bob", "QUOTE 2 look", 33)
  confirm("bob", ["REPOST 2"])
  expect receive("ann").lines().size == 30
  publish("ann", "REPLY 3 thanks", 34)
}

fn restart_resets_the_limit_and_a_block_does_not() {
  confirm("ann", ["BLOCK bob"])
  expect send("bob", "REPLY 2 hi") == "POST 34 ann reply_to=3 :thanks\nERR no_such_post"
  confirm("ann", ["UNBLOCK bob"])
  expect send("bob", "REPLY 2 hi") == "ERR too_fast"

  send_sigterm()
  start([])
  for name in ["ann", "bob", "cat"] { reconnect(name) }
  publish("bob", "REPLY 2 hi", 35)
}

fn quotation_outlasts_the_post_in_history() {
  quotation = "PAST 33 bob quotes=2 :look"
  confirm("cat", ["FOLLOW bob"])
  expect_history("cat", 3, ["PAST 2 ann reposted_by=bob :two", quotation, "OK 2"])
  expect send("ann", "DELETE 2") == "POST 35 bob reply_to=2 :hi\nOK"
  expect receive("cat") == "WITHDRAW 2"
  reconnect("cat")
  expect_history("cat", 3, [quotation, "OK 1"])
}

fn longest_line_is_4096_bytes() {
  expect send("cat", "POST {"x".repeat(4_091)}") == "ERR bad_text"
  confirm("cat", ["PING"])
  goodbye = write_bytes("cat", "POST {"x".repeat(4_092)}\n", 10s)
  expect goodbye.bytes() == "BYE too_long\n" and goodbye.is_closed()
}

fn ping_and_quit_are_never_too_fast() {
  sign_up(["dan"])
  lines = send("dan", "{"FOLLOWING\n".repeat(1_100)}PING\nQUIT").lines()
  expect lines.size == 1_102 and lines[..1_000].all(line => line == "OK")
  expect lines[1_000..1_100].count(line => line == "ERR too_fast") > 50
  expect lines[1_100..] == ["OK", "OK"]
}
