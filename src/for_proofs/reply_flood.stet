// Proves that the limit on replies holds over any stretch of time.
import ../graph { Graph }
import ../names { Name }
import ../reply_limit { micros_of, ReplyLimit }

pub data Attempt { replier: Name, answered: Name, time: MonotonicTime }

// However they time their replies, and whoever else is replying, a stranger gets no more through to
// a person than 30, and one for each minute that has passed.
pub fn no_stranger_floods_anyone(
  edit limit: ReplyLimit,
  graph: Graph,
  stranger: Name,
  person: Name,
  start: MonotonicTime,
  attempts: [Attempt],
) -> ProofOnly<Bool> {
  claim result

  if graph.is_following(person, stranger) { return proof_only(true) }
  spec minute = 60_000_000
  spec var admitted = 0
  var time = start
  for attempt in attempts {
    invariant admitted * minute
      <= micros_of(time) - micros_of(start) + min(limit.debt((stranger, person), time), 30 * minute)

    time = max(time, attempt.time)
    is_admitted = limit.admit(graph, attempt.replier, attempt.answered, time)
    if is_admitted and attempt.replier == stranger and attempt.answered == person {
      spec admitted += 1
    }
  }

  proof_only((admitted - 30) * minute <= micros_of(time) - micros_of(start))
}
