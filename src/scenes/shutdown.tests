// What a reader gets when the server is told to stop. test/shutdown.py has real sockets.
import tasks
import server/scenarios { send_sigterm, set_disk_fault, wait, write_bytes, write_bytes_until }
import ../main {
  confirm, post_in_bulk, publish, receive, send, send_and_stall, sign_up, with_server,
}

with scenarios

// Stops the server, and only then reads what it has for the named connection.
fn receive_at_shutdown(connection: Str) -> Text {
  (_, lines) = tasks.all(send_sigterm, () => {
    wait(500ms)
    receive(connection)
  })

  lines
}

test "a reader who is behind at a shutdown gets the withdrawal before the BYE" {
  with_server(() => {
    sign_up(["ann", "bob"])
    confirm("bob", ["FOLLOW ann"])
    for id in 1..=60 { publish("ann", "POST {"x".repeat(2_000)}", id) }

    expect send("ann", "DELETE 1") == "OK\nWITHDRAW 1"
    expect receive_at_shutdown("bob").lines().last_items(2) == ["WITHDRAW 1", "BYE shutdown"]
  })
}

test "however a reader got behind, a shutdown adds little but the withdrawal and BYE" {
  set_time_limit(120s)
  with_server(() => {
    sign_up(["ann", "bob"])
    post_in_bulk(8)
    publish("ann", "POST oops", 201)
    expect send("bob", "REPOST 201") == "OK\nPOST 201 ann reposted_by=bob :oops"

    requests = each("HISTORY 40\nPING\n", "HISTORY 100\n", "HISTORY 1\n".repeat(200))
    send_and_stall("bob", "FOLLOW ann", requests)
    post_in_bulk(each(0, 8))
    expect send("ann", "DELETE 201") == "OK\nWITHDRAW 201"

    // A scene's connection holds 64 KB, the listener as much again, and the session one batch.
    received = receive_at_shutdown("bob")
    expect received.size < 150 << 10
    expect received.lines().count(line => line == "WITHDRAW 201") == 1
    expect received.ends_with("\nBYE shutdown")
  })
}

test "at a shutdown, a client that keeps up has the commands that it already sent carried out" {
  with_server(() => {
    sign_up(["ann"])
    for id in 1..=3 { publish("ann", "POST oops", id) }

    set_disk_fault(:slow(200ms))
    _ = write_bytes_until("ann", "DELETE 1\nDELETE 2\nDELETE 3\n", 50ms, _ => true)
    (_, reply) = tasks.all(send_sigterm, () => write_bytes_until("ann", "", 5s, _ => false))
    expect reply.bytes() == "OK\nWITHDRAW 1\nOK\nWITHDRAW 2\nOK\nWITHDRAW 3\nBYE shutdown\n"
  })
}

test "a reader whose command is stuck on the disk at a shutdown still gets the withdrawal" {
  with_server(() => {
    sign_up(["ann", "bob", "cat"])
    confirm("bob", ["FOLLOW ann"])
    publish("ann", "POST oops", 1)
    expect receive("bob") == "POST 1 ann :oops"

    // Bob's command is read just before the deletion is confirmed, and outlasts the shutdown.
    set_disk_fault(:slow(8s))
    expect write_bytes("ann", "DELETE 1\n", 7s).bytes().is_empty()
    expect write_bytes("bob", "FOLLOW cat\n", 500ms).bytes().is_empty()
    expect write_bytes("ann", "", 10s).bytes() == "OK\nWITHDRAW 1\n"

    (_, reply) = tasks.all(send_sigterm, () => write_bytes_until("bob", "", 10s, _ => false))
    expect reply.bytes() == "ERR unconfirmed\nWITHDRAW 1\nBYE shutdown\n"
  })
}
