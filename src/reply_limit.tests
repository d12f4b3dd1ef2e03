fn ReplyLimit.count_admitted(edit self, replier: Name, now: MonotonicTime) -> Int {
  var admitted = 0
  while admitted < 100 and @admit(Graph(), replier, "ann", now) { admitted += 1 }

  admitted
}

test "a reply comes back at each full minute, up to 30" {
  var limit = ReplyLimit()
  start = Clock.monotonic()
  expect limit.count_admitted("bob", start) == 30

  (later, restored) = each((0s, 0), (59_999ms, 0), (1m, 1), (1_799s, 29), (30m, 30), (9_000h, 30))
  expect limit.count_admitted("bob", start + later) == restored
}

test "a pair is forgotten once it has a whole burst again, and no sooner" {
  var limit = ReplyLimit()
  start = Clock.monotonic()
  expect limit.count_admitted("bob", start) == 30
  for n in 0..1_000 {
    expect limit.admit(Graph(), Name("stranger_{n}"), "ann", start + 1s * n)
  }

  expect limit.in_use.size() == 1 + 60
  expect limit.count_admitted("bob", start + 1_000s) == 16
}
