// Limits how often someone may reply to a person who doesn't follow them. It's part of the State,
// so that a reply is counted just if it's saved.
import server/store
import ./graph { Graph }
import ./names { Name }

const burst = 30
const interval: Micros = 60_000_000

// Times are kept as numbers, since a MonotonicTime can't be an index's key.
type Micros = Int

pub fn micros_of(time: MonotonicTime) -> Micros { (time - MonotonicTime.distant_past()).micros() }

// The replier, and the person whom they answer.
type Pair = (Name, Name)

// When the pair has a whole burst again. Each reply puts that off by one interval.
data Allowance { restored_at: Micros }
data AllowanceIndexes { restored_at: store.Index<Micros> }

AllowanceIndexes is store.Indexes<Pair, Allowance> {
  fn add_keys(edit self, _pair: Pair, allowance: Allowance) {
    @restored_at.add(allowance.restored_at)
  }
}

// The counts aren't saved, so a restart resets them.
pub type ReplyLimit {
  in_use: store.Table<Pair, Allowance, store.Unsaved, AllowanceIndexes> = store.Table(),
}

pub ReplyLimit is store.Tables

pub fn ReplyLimit.new() -> ReplyLimit { ReplyLimit {} }

// How long it is until the pair has a whole burst again.
pub spec fn ReplyLimit.debt(self, pair: Pair, time: MonotonicTime) -> Int {
  allowance = @in_use.row(pair) else return 0
  max(allowance.restored_at - micros_of(time), 0)
}

// Returns whether the reply may go ahead, and counts it if the limit applies.
pub fn ReplyLimit.admit(
  edit self,
  graph: Graph,
  replier: Name,
  answered: Name,
  time: MonotonicTime,
) -> Bool {
  spec before = old self
  spec minute = 60_000_000
  spec is_exempt = replier == answered or graph.has_follow(answered, replier)

  claim result == (is_exempt or before.debt((replier, answered), time) <= 29 * minute)

  // A reply that's counted costs its own pair a minute. Nothing else changes any count.
  claim every pair: Pair {
    is_counted = pair == (replier, answered) and result and not is_exempt
    @debt(pair, time) == before.debt(pair, time) + if is_counted { minute } else { 0 }
  }

  if graph.is_following(answered, replier) { return true }
  now = micros_of(time)
  restored_at = max(@in_use.get((replier, answered))?.restored_at else now, now) + interval
  if restored_at - now > interval * burst { return false }
  @forget_restored(now)
  @in_use.put((replier, answered), Allowance { restored_at })
  true
}

// A reply adds one row at most, so removing two keeps the table to the pairs of the busiest half
// hour.
fn ReplyLimit.forget_restored(edit self, now: Micros) {
  for (pair, allowance) in @in_use.all_by(it => it.restored_at).limit(2).to_list() {
    if allowance.restored_at <= now { @in_use.remove(pair) }
  }
}
