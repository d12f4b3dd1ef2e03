// These tests break each rule in `State.rules` on purpose, which the commands never do.

// Returns whether the rules allow this edit of a State in which Ann's post 1 stands and her post 2
// has been deleted.
fn is_allowed(make_edit: fn(edit State) fails Rejection) -> Bool {
  var before = State.new()
  before.add_account("ann", "hash")
  _ = before.publish(by_ann("kept"))
  before.delete("ann", before.publish(by_ann("deleted")))

  var after = copy before, tx = saved_state.fake_tx("", Moment.epoch())
  make_edit(edit after)
  saved_state.run_rules(before, after, edit tx)
  tx.broken_rule is none
}

fn by_ann(body: posts.Body) -> Post { Post { author: "ann", body } }

test "an account can't be taken over" {
  expect is_allowed(state => state.add_account("bob", "hash"))
  expect not is_allowed(state => state.accounts.put("ann", Account { password_hash: "other" }))
}

test "a post can be added or deleted, but not edited or brought back" {
  expect is_allowed(state => { _ = state.publish(by_ann("new")) })
  expect is_allowed(state => state.delete("ann", PostId(1)))
  expect not is_allowed(state => state.posts.put(PostId(1), by_ann("edited")))
  expect not is_allowed(state => state.posts.put(PostId(2), by_ann("deleted")))
}

test "an account can keep only so many posts, and deleting one makes room" {
  var state = State.new()
  for _ in 0..max_posts_per_account { _ = state.publish(by_ann("hello")) }

  expect state.publish(by_ann("one too many")) fails :over_quota
  _ = state.publish(Post { author: "bob", body: "hello" })

  state.delete("ann", PostId(1))
  _ = state.publish(by_ann("there's room"))
}
