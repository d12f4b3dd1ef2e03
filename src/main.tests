// These tests run the real main on a simulated network, disk and clock.
import tasks
import server/scenarios { power_loss, start, wait, write_bytes }

with scenarios

const password = "correct horse"

fn with_server(scenario: fn()) {
  scenarios.run(main, settings: ["--listen", "127.0.0.1:8090"], scenario)
}

// Sends a line on the named connection, which stays open, and returns the lines that come back.
fn send(connection: Str, line: Str) -> Text {
  write_bytes(connection, "{line}\n", 10s).bytes().utf8_lossy().trim_end()
}

// Returns the lines that have been pushed to the named connection.
fn receive(connection: Str) -> Text {
  write_bytes(connection, "", 1s).bytes().utf8_lossy().trim_end()
}

// ## Accounts

test "a name can be taken only once, even after a power failure" {
  with_server(() => {
    expect send("first", "SIGNUP ann {password}") == "OK"
    power_loss()
    start([])
    expect send("second", "SIGNUP ann {password}") == "ERR name_taken"
  })
}

test "a short or common password is refused" {
  with_server(() => {
    expect send("short", "SIGNUP ann x7!") == "ERR weak_password"
    expect send("common", "SIGNUP ann iloveyou") == "ERR weak_password"
  })
}

test "when two clients ask for a name at once, one gets it" {
  with_server(() => {
    replies =
      simulate(only: [], () => tasks.map_index(2, i => send("client-{i}", "SIGNUP ann {password}")))
    expect replies.sorted() == ["ERR name_taken", "OK"]
  })
}

test "a client that says nothing, or sends an endless line, is dropped" {
  with_server(() => {
    expect send("endless", "x".repeat(5_000)) == "BYE too_long"
    expect receive("silent") == ""
    wait(30s)
    expect receive("silent") == "BYE idle"
  })
}
