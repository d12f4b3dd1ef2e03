import ./posts { Post }

fn State.post_as(edit self, author: Name) { _ = @publish(Post { author, body: "hello" }) }

fn State.reply_as(edit self, author: Name, id: Int) {
  parent = @post_to_answer_or_pass_on(author, PostId(id))
  _ = @publish(Post { author, link: :reply_to(PostId(id), parent.own_party()), body: "yes" })
}

// Takes every step that's left, and describes what each one gave.
fn Scroll.rest(edit self, state: State) -> List<Text> {
  var steps = List<Text>()
  while not @is_finished() {
    steps.push(match @step(state) {
      none => "-"
      some(Entry { source: :posts_by(name), id, .. }) => "{name} posted {id}"
      some(Entry { source: :reposts_by(name), id, .. }) => "{name} reposted {id}"
      some(Entry { source: :replies_to(name), id, .. }) => "{name} was answered in {id}"
    })
  }

  steps
}

// Starts the scroll, and takes the steps that come before its first entry.
fn Scroll.go_to_first(edit self, state: State) {
  @start(state)
  while not @unmerged.is_empty() { expect @step(state) is none }
}

fn started(reader: Name, state: State) -> Scroll {
  var scroll = Scroll(reader)
  scroll.go_to_first(state)
  scroll
}

test "entries come newest first, and a stranger's take no steps" {
  var state = State.new()
  state.graph.follow("cat", "ann")
  state.post_as("ann")
  state.post_as("anna")
  state.repost("cat", PostId(2))
  state.repost("anna", PostId(1))
  state.repost("ann", PostId(2))
  state.repost("cat", PostId(1))
  state.post_as("cat")
  state.post_as("ann")
  state.repost("cat", PostId(2))

  var scroll = started("cat", state)
  expect scroll.rest(state) == [
    "ann posted 4", "cat posted 3", "cat reposted 1", "ann reposted 2", "cat reposted 2",
    "ann posted 1",
  ]
}

test "a stranger's replies to the reader come in their places, and other replies take no steps" {
  var state = State.new()
  state.graph.follow("cat", "ann")
  state.post_as("cat")
  state.reply_as("bob", 1)
  state.post_as("ann")
  state.reply_as("bob", 3)
  state.reply_as("dan", 2)
  state.reply_as("dan", 1)
  state.repost("ann", PostId(5))
  state.reply_as("dan", 1)
  state.delete("dan", PostId(7))
  state.delete("cat", PostId(1))

  var scroll = started("cat", state)
  expect scroll.rest(state)
    == ["ann reposted 5", "cat was answered in 6", "ann posted 3", "cat was answered in 2"]
}

test "someone who's unfollowed along the way still has their replies to the reader come" {
  var state = State.new()
  state.graph.follow("cat", "ann")
  state.post_as("cat")
  state.reply_as("ann", 1)
  state.post_as("ann")

  var scroll = started("cat", state)
  state.graph.unfollow("cat", "ann")
  expect scroll.rest(state) == ["-", "cat was answered in 2", "cat posted 1"]
}

test "a repost that's undone along the way doesn't come, even if it's made again" {
  var state = State.new()
  for _ in 0..2 { state.post_as("ann") }
  for id in 1..=2 { state.repost("cat", PostId(id)) }

  var scroll = started("cat", state)
  state.unrepost("cat", PostId(2))
  if each(false, true) { state.repost("cat", PostId(2)) }
  expect scroll.rest(state) == ["-", "cat reposted 1"]
}

test "someone who's unfollowed along the way takes one step, however much they posted" {
  var state = State.new()
  state.graph.follow("cat", "ann")
  state.post_as("cat")
  for _ in 0..100 { state.post_as("ann") }

  var scroll = started("cat", state)
  state.graph.unfollow("cat", "ann")
  expect scroll.rest(state) == ["-", "cat posted 1"]
}

test "each person takes a step to merge, and what changes meanwhile keeps its order" {
  var state = State.new(), scroll = Scroll("cat")
  for name in [Name("ann"), Name("bob"), Name("dan")] {
    state.graph.follow("cat", name)
    state.post_as(name)
  }

  scroll.start(state)
  expect scroll.step(state) is none
  state.post_as("ann")
  state.delete("dan", PostId(3))
  expect scroll.rest(state) == ["-", "-", "-", "ann posted 4", "bob posted 2", "ann posted 1"]
}

test "a scroll carries on from where it was, until something opens" {
  var state = State.new()
  state.graph.follow("cat", "ann")
  state.graph.block("dan", "cat")
  for _ in 0..2 { state.post_as("ann") }

  var scroll = started("cat", state)
  _ = scroll.step(state)
  state.graph.follow("cat", "ann")
  state.graph.set_approval("cat", "ann", false)
  state.graph.unblock("cat", "dan")
  scroll.go_to_first(state)
  expect scroll.rest(state) == ["ann posted 1"]

  match each(0..3) {
    0 => state.graph.follow("cat", "bob")
    1 => state.graph.set_approval("cat", "ann", true)
    else => state.graph.unblock("dan", "cat")
  }

  scroll.go_to_first(state)
  expect scroll.rest(state) == ["ann posted 2", "ann posted 1"]
}
