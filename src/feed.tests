import ./events

test "a feed ends if it falls further behind than the log goes" {
  var state = State.new(), feed = Feed("ann", state), slower = Feed("ann", state)
  for _ in 0..events.max_backlog { _ = state.publish(Post { author: "bob", body: "hello" }) }

  expect feed.advance(state).is_empty()

  _ = state.publish(Post { author: "bob", body: "one too many" })
  expect feed.advance(state).is_empty()
  expect slower.advance(state) fails :too_slow
}

test "a post that's deleted before a slow reader gets to it is neither shown nor withdrawn" {
  var state = State.new(), feed = Feed("ann", state)
  state.delete("ann", state.publish(Post { author: "ann", body: "oops" }))
  expect feed.advance(state).is_empty() and feed.advance(state).is_empty()
}

test "a feed ends once it has as many posts as it can remember" {
  var state = State.new(), feed = Feed("ann", state)
  for n in 1..max_received { feed.received[PostId(-n)] = :shown }
  for _ in 0..2 { _ = state.publish(Post { author: "ann", body: "hello" }) }

  expect feed.advance(state).size == 1
  expect feed.advance(state) fails :session_full
}

test "history ends a full feed only at an entry that's due" {
  var state = State.new(), feed = Feed("ann", state)
  for n in 1..max_received { feed.received[PostId(-n)] = :shown }
  for _ in 0..2 { _ = state.publish(Post { author: "ann", body: "hello" }) }
  hidden = state.publish(Post { author: "bob", is_protected: true, body: "secret" })

  expect feed.recall(state, PostId(2), :direct).size == 1
  expect feed.recall(state, PostId(2), :reposted_by("ann")).is_empty()
  expect feed.recall(state, hidden, :reposted_by("ann")).is_empty()
  expect feed.recall(state, PostId(1), :direct) fails :session_full
}

test "a slow reader gets an answer after deleting the question, but not after a block" {
  var state = State.new()
  question = Post { author: "ann", body: "question" }
  id = state.publish(question)
  var feed = Feed("ann", state)
  for author in [Name("bob"), Name("cat")] {
    _ = state.publish(Post { author, link: :reply_to(id, question.own_party()), body: "answer" })
  }

  state.delete("ann", id)
  state.graph.block("ann", "cat")
  expect feed.advance(state) is [:post(_, Post { author: "bob", .. }, :direct)]
  expect feed.advance(state).is_empty()
}

test "a slow reader doesn't get a protected post after losing their approval" {
  var state = State.new(), feed = Feed("bob", state)
  state.graph.follow("bob", "ann")
  state.graph.set_approval("bob", "ann", true)
  _ = state.publish(Post { author: "ann", is_protected: true, body: "secret" })
  state.graph.set_approval("bob", "ann", false)
  expect feed.advance(state).is_empty()
}
