import ./events

test "a feed ends if it falls further behind than the log goes" {
  var state = State.new(), feed = Feed("ann", state), slower = Feed("ann", state)
  for _ in 0..events.max_backlog { _ = state.publish(Post { author: "bob", body: "hello" }) }

  expect feed.advance(state).is_empty()

  _ = state.publish(Post { author: "bob", body: "one too many" })
  expect feed.advance(state).is_empty()
  expect slower.advance(state) fails :too_slow
}
