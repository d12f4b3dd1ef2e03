fn nth_place(n: Int) -> Place { Place { post_number: 20_000, event_number: n } }

fn Reposts.ids(self, by: Name) -> List<Int> {
  @kept.all().under(by).values().map(repost => Int(repost.id))
}

test "a repeated repost keeps its first place, unless it was undone" {
  var reposts = Reposts()
  for n, id in [7, 8, 7] { reposts.add("ann", PostId(id), nth_place(n)) }
  expect reposts.ids("ann") == [7, 8]

  reposts.remove("ann", PostId(7))
  expect not reposts.is_kept("ann", PostId(7), nth_place(0))
  reposts.add("ann", PostId(7), nth_place(3))
  expect reposts.ids("ann") == [8, 7]
}

test "undoing a repost leaves everyone else's" {
  var reposts = Reposts()
  reposts.add("ann", PostId(7), nth_place(1))
  reposts.add("anna", PostId(7), nth_place(2))
  for name in ["ann", "ann", "bob"] { reposts.remove(Name(name), PostId(7)) }
  expect reposts.ids("ann").is_empty() and reposts.ids("anna") == [7]
}

test "only an account's latest 10,000 reposts are kept" {
  var reposts = Reposts()
  reposts.add("anna", PostId(1), nth_place(0))
  for n in 1..=10_000 { reposts.add("ann", PostId(10_001 - n), nth_place(n)) }

  reposts.add("ann", PostId(5), nth_place(10_001))  // A repeat needs no room.
  expect reposts.ids("ann").size == 10_000 and reposts.ids("ann")[0] == 10_000

  reposts.add("ann", PostId(10_001), nth_place(10_002))
  expect reposts.ids("ann").size == 10_000 and reposts.ids("ann")[0] == 9_999
  expect reposts.is_kept("ann", PostId(10_001), nth_place(10_002))
  expect reposts.ids("anna") == [1]
}
