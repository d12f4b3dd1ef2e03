import ./posts { Body, Post }

test "a backlog comes in bounded batches, with nothing lost between them" {
  var state = State.new(), session = Session("ann", state), expected = ""
  body = Body("x".repeat(2_000))
  for _ in 0..30 {
    id = state.publish(Post { author: "ann", body })
    expected.add("POST {id} ann :{body}\n")
  }

  var received = ""
  while session.feed.position < state.events.end {
    batch = session.next_batch(state)
    expect batch.end is none and batch.lines.size < batch_size + 2_100
    received.add(batch.lines)
  }

  expect received == expected
}
