// A scene is a test that runs the real main on a simulated network, disk and clock. The scenes are
// in scenes/, and these are the helpers that several of its files share.
import server/scenarios { close, set_disk_fault, wait, write_bytes }

with scenarios

pub const password = "correct horse"
pub const cast: List<Text> = ["ann", "bob", "cat", "dan"]

pub fn with_server(scenario: fn()) {
  scenarios.run(main, settings: ["--listen", "127.0.0.1:8090"], scenario)
}

// ## Sending and receiving

// Sends a line on the named connection, which stays open, and returns the lines that come back.
pub fn send(connection: Str, line: Str) -> Text {
  write_bytes(connection, "{line}\n", 10s).bytes().utf8_lossy().trim_end()
}

// Returns the lines that have been pushed to the named connection.
pub fn receive(connection: Str) -> Text {
  write_bytes(connection, "", 1s).bytes().utf8_lossy().trim_end()
}

// Sends a line many times at once, and returns its replies without the pushes.
pub fn send_many(connection: Str, line: Str, count: Int) -> List<Text> {
  received = write_bytes(connection, "{line}\n".repeat(count), 10s).bytes().utf8_lossy()
  replies = received.lines().filter(it => it.starts_with("OK") or it.starts_with("ERR"))
  replies.map(reply => "{reply}")
}

// ## Signing in

// Signs each name up, on a connection of the same name.
pub fn sign_up(names: [Str]) {
  for name in names { expect send(name, "SIGNUP {name} {password}") == "OK" }
}

pub fn log_in(connection: Str, name: Str) {
  expect send(connection, "LOGIN {name} {password}") == "OK"
}

// Starts a new session on the connection that has the account's name.
pub fn reconnect(name: Str) {
  close(name)
  log_in(name, name)
}

// ## Requests that have to work

// Sends each line on the named connection, and expects a bare OK.
pub fn confirm(connection: Str, lines: [Str]) {
  for line in lines { expect send(connection, line) == "OK" }
}

// Sends a line that publishes a post, and expects the post to get this id.
pub fn publish(connection: Str, line: Str, id: Int) {
  expect send(connection, line).lines()[0] == "OK {id}"
}

pub fn expect_history(connection: Str, count: Int, lines: [Str]) {
  expect send(connection, "HISTORY {count}") == lines.join("\n")
}

// ## Falling behind

// Ann makes 25 of the largest posts at a time, which is as much as a scene can send at once.
pub fn post_in_bulk(rounds: Int) {
  for _ in 0..rounds {
    _ = write_bytes("ann", "POST {"x".repeat(2_000)}\n".repeat(25), 10s)
  }
}

// Sends the requests without reading what they bring. They wait behind `change` on a slow disk,
// until the client has stopped listening.
pub fn send_and_stall(connection: Str, change: Str, requests: Str) {
  set_disk_fault(:slow(2s))
  expect write_bytes(connection, "{change}\n{requests}", 1s).bytes().is_empty()
  set_disk_fault(:ok)
  wait(10s)
}
