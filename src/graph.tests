test "an account can follow only so many, and unfollowing makes room" {
  var graph = Graph()
  for n in 0..max_following { graph.follow("ann", Name("author_{n}")) }

  graph.follow("ann", "author_0")
  expect graph.follow("ann", "bob") fails :over_quota
  graph.follow("bob", "ann")

  graph.unfollow("ann", "author_0")
  graph.follow("ann", "bob")
}

test "an account can block only so many, and can still be blocked" {
  var graph = Graph()
  for n in 0..max_blocks { graph.block("ann", Name("troll_{n}")) }

  graph.block("ann", "troll_0")
  expect graph.block("ann", "bob") fails :over_quota
  graph.block("bob", "ann")
}
