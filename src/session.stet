// Turns a session's feed into lines to send. For proofs, it also keeps every notice that it has
// handed out, so that its claims are about the whole session and not just one event.
import ./audience
import ./events { Event }
import ./feed { Feed, FeedEnd, is_due, Notice, shows, withdraws }
import ./names { Name }
import ./posts { PostId }
import ./protocol { Timing }
import ./scroll { Entry, Scroll }
import ./state { State }

const batch_size = 16 << 10  // About the most that a session holds for a reader who has stalled.
const steps_per_batch = 200  // Of history. Other sessions wait for these, even if none is sent.

pub type Session {
  pub readonly feed: Feed,
  pub readonly scroll: Scroll,
  pub readonly sent: ProofOnly<List<Notice>> = proof_only([]),
}
  claim @scroll.reader == @feed.reader
  // A post is shown at most once and withdrawn at most once, just as the feed remembers.
  claim every id: PostId {
    times_shown(@sent, id) == if @feed.has_had(id) { 1 } else { 0 }
  }
  claim every id: PostId {
    times_withdrawn(@sent, id) == if @feed.has_withdrawn(id) { 1 } else { 0 }
  }
  // A withdrawal comes only after the post itself.
  claim every i, notice in @sent {
    if notice is :withdrawal(id) { times_shown(@sent[..i], id) == 1 }
  }

// If there's an `end`, the session is over once the lines have been sent.
pub data Batch { lines: Text, end: FeedEnd? }

pub fn Session.new(reader: Name, state: State) -> Session {
  claim result.feed.reader == reader and result.feed.position == state.events.end
  claim result.sent.is_empty()

  Session { feed: Feed(reader, state), scroll: Scroll(reader) }
}

// Moves past some events, and returns what the reader is to be sent because of them.
pub fn Session.next_batch(edit self, state: State) -> Batch {
  spec before = old self

  claim @feed.reader == before.feed.reader

  // The lines are those of the notices that it adds to `sent`.
  claim before.sent.is_prefix_of(@sent)
  claim result.lines == lines_of(@sent[before.sent.size..], :live)

  // None of them is a post that's deleted, or someone else's across a block or without approval.
  claim every notice in @sent[before.sent.size..] {
    is_sendable_notice(state, @feed.reader, notice)
  }

  // It skips no event, and does what each one calls for.
  claim before.feed.position <= @feed.position <= max(before.feed.position, state.events.end)
  claim every position in before.feed.position..@feed.position {
    state.events.row(position) is some(event) and @has_handled(state, event)
  }

  // It makes progress, unless the next event has been forgotten or the session is full.
  claim match result.end {
    none => @feed.position > before.feed.position or @feed.position >= state.events.end
    some(:too_slow) =>
      @feed.position < state.events.end and state.events.row(@feed.position) is none
    some(:session_full) => @feed.post_count() >= 100_000
  }

  claim @only_adds_to(before, state)

  var lines = ""
  spec var added = List<Notice>()
  while @feed.position < state.events.end and lines.size < batch_size {
    invariant @sent == before.sent + added and lines == lines_of(added, :live)
    invariant before.feed.position <= @feed.position <= max(before.feed.position, state.events.end)

    notices = @advance(state) catch reason { return Batch { lines, end: reason } }
    add_lines(edit lines, notices)
    spec added = added + notices
  }

  Batch { lines, end: none }
}

fn Session.advance(edit self, state: State) -> List<Notice> fails FeedEnd {
  require @feed.position < state.events.end

  spec before = old self
  spec next_event = state.events.row(before.feed.position)

  claim @feed.reader == before.feed.reader
  claim if fails { identical(self, before) }
  claim if fails :too_slow { next_event is none }
  claim if fails :session_full { @feed.post_count() >= 100_000 }
  claim if succeeds {
    @feed.position == before.feed.position + 1 and @sent == before.sent + result
  }

  claim if succeeds {
    every notice in result { is_sendable_notice(state, @feed.reader, notice) }
  }

  claim if succeeds { next_event is some(event) and @has_handled(state, event) }
  claim @only_adds_to(before, state)

  notices = @feed.advance(state)
  @sent = proof_only(@sent + notices)
  notices
}

pub fn Session.start_history(edit self, state: State) { @scroll.start(state) }

// Goes some way back in history. Returns the lines to send, and how many entries they have.
pub fn Session.next_past(edit self, state: State, wanted: Int) -> (Batch, Int) {
  spec before = old self

  claim @feed.reader == before.feed.reader and @feed.position == before.feed.position
  claim before.sent.is_prefix_of(@sent)
  claim result.0.lines == lines_of(@sent[before.sent.size..], :past)
  claim every notice in @sent[before.sent.size..] {
    is_sendable_notice(state, @feed.reader, notice)
  }

  claim @only_adds_to(before, state)

  claim every notice in @sent[before.sent.size..] { is_from_history(state, @feed.reader, notice) }
  claim @scroll.openings == before.scroll.openings
  claim if result.0.end is none { @passes_nothing_owed(before, state) }

  // A post that comes with a quotation isn't counted.
  claim result.1 == entry_count(@sent[before.sent.size..]) and result.1 <= max(wanted, 0)
  claim if result.0.end is some(reason) {
    reason is :session_full and @feed.post_count() >= 100_000
  }

  var lines = "", found = 0
  spec var added = List<Notice>()
  for _ in 0..steps_per_batch {
    invariant @sent == before.sent + added and lines == lines_of(added, :past)
    invariant found == entry_count(added) and found <= max(wanted, 0)

    if found >= wanted or lines.size >= batch_size or @scroll.is_finished() { break }
    notices = @step_back(state) catch reason { return (Batch { lines, end: reason }, found) }
    add_lines(edit lines, notices, :past)
    if not notices.is_empty() { found += 1 }
    spec added = added + notices
  }

  (Batch { lines, end: none }, found)
}

// Moves past one entry of history, and returns what the reader is to be sent because of it.
fn Session.step_back(edit self, state: State) -> List<Notice> fails FeedEnd {
  spec before = old self

  claim @feed.reader == before.feed.reader and @feed.position == before.feed.position
  claim if fails {
    fails :session_full and @feed.post_count() >= 100_000 and @sent == before.sent
  }

  claim if succeeds { @sent == before.sent + result }
  claim if succeeds {
    entry_count(result) == if result.is_empty() { 0 } else { 1 }
  }

  claim if succeeds {
    every notice in result {
      is_sendable_notice(state, @feed.reader, notice)
        and is_from_history(state, @feed.reader, notice)
    }
  }

  claim @only_adds_to(before, state)
  claim @scroll.openings == before.scroll.openings
  claim if succeeds { @passes_nothing_owed(before, state) }

  // What's sent is the newest of the entries that are owed and that the scroll had yet to reach.
  claim if succeeds and result.last() is some(:post(id, _, route)) {
    any sent: Entry {
      sent.id == id
        and sent.source.route() == route
        and sent.is_in_place(state)
        and every other: Entry {
          if before.is_owed(state, other) and before.scroll.will_reach(other) {
            other.place <= sent.place
          }
        }
    }
  }

  entry = @scroll.step(state) else return []
  notices = @feed.recall(state, entry.id, entry.source.route())
  @sent = proof_only(@sent + notices)
  notices
}

// Returns the withdrawals that the reader is owed as the session ends. It doesn't go by the log,
// which may have forgotten them.
pub fn Session.last_withdrawals(edit self, state: State) -> Text {
  spec before = old self

  claim @feed.reader == before.feed.reader
  claim @owes_no_withdrawal(state)
  claim before.sent.is_prefix_of(@sent)
  claim result == lines_of(@sent[before.sent.size..], :live)
  claim every notice in @sent[before.sent.size..] {
    notice is :withdrawal(id) and state.stored_post(id) is none
  }

  // This saves a shutdown from looking up every post of every session.
  if @feed.position >= state.events.end { return "" }

  var lines = ""
  spec var added = List<Notice>()
  deleted = @feed.deleted_on_show(state)
  for at, id in deleted {
    invariant @sent == before.sent + added and lines == lines_of(added, :live)
    invariant every other: PostId {
      @is_on_show(other) == (before.is_on_show(other) and not deleted[..at].has(other))
    }

    notices = @withdraw(id)
    add_lines(edit lines, notices)
    spec added = added + notices
  }

  lines
}

fn Session.withdraw(edit self, id: PostId) -> List<Notice> {
  notices = @feed.withdraw(id)
  @sent = proof_only(@sent + notices)
  notices
}

fn add_lines(edit lines: Text, notices: [Notice], timing: Timing = :live) {
  claim lines == old lines + lines_of(notices, timing)

  for notice in notices { lines.add(protocol.notice_line(notice, timing)) }
}

// ## For claims

pub spec fn times_shown(notices: [Notice], id: PostId) -> Int {
  notices.count(notice => shows(notice, id))
}

pub spec fn times_withdrawn(notices: [Notice], id: PostId) -> Int {
  notices.count(notice => withdraws(notice, id))
}

spec fn entry_count(notices: [Notice]) -> Int {
  notices.count(notice => notice is not :post(_, _, :quoted_in(_)))
}

// The notice is a withdrawal, or else shows a post that's stored and is sendable to the reader.
spec fn is_sendable_notice(state: State, reader: Name, notice: Notice) -> Bool {
  :post(id, post, _) = notice else return true
  state.stored_post(id) == post and audience.is_sendable(state.graph, reader, post)
}

// The reader has had the event's post if it's due, and a deleted post isn't left on show.
pub spec fn Session.has_handled(self, state: State, event: Event) -> Bool {
  match event {
    :published(id) | :reposted(id, _) => @feed.has_had(id) or not is_due(state, @feed.reader, event)
    :deleted(id) => state.stored_post(id) is not none or not @is_on_show(id)
  }
}

// The post comes with a quotation, or else by an entry that would be due if it were happening now.
spec fn is_from_history(state: State, reader: Name, notice: Notice) -> Bool {
  :post(id, _, route) = notice else return false
  if route is :quoted_in(_) { return true }
  is_due(state, reader, feed.event_of(id, route))
    and if route is :reposted_by(name) { state.reposts.has(name, id) }
}

// The entry belongs in the reader's feed, and this session hasn't had its post.
pub spec fn Session.is_missing(self, state: State, entry: Entry) -> Bool {
  state.is_in_order()
    and entry.is_kept(state)
    and is_due(state, @feed.reader, entry.event())
    and not @feed.has_had(entry.id)
}

// The same, for an entry in one of the reader's own sources.
pub spec fn Session.is_owed(self, state: State, entry: Entry) -> Bool {
  @is_missing(state, entry) and entry.is_followed(state, @feed.reader)
}

spec fn Session.passes_nothing_owed(self, before: Session, state: State) -> Bool {
  every entry: Entry {
    if @is_owed(state, entry) and before.scroll.will_reach(entry) { @scroll.will_reach(entry) }
  }
}

pub spec fn Session.is_on_show(self, id: PostId) -> Bool {
  @feed.has_had(id) and not @feed.has_withdrawn(id)
}

// A session that has caught up has had all of its withdrawals, as for_proofs/pushes.stet proves.
pub spec fn Session.owes_no_withdrawal(self, state: State) -> Bool {
  @feed.position >= state.events.end or every id: PostId {
    if @is_on_show(id) { state.stored_post(id) is not none }
  }
}

// The session has forgotten no post, and has put none on show that isn't stored.
spec fn Session.only_adds_to(self, before: Session, state: State) -> Bool {
  every id: PostId {
    (@feed.has_had(id) or not before.feed.has_had(id))
      and (before.is_on_show(id) or not @is_on_show(id) or state.stored_post(id) is not none)
  }
}

spec fn lines_of(notices: [Notice], timing: Timing) -> [u8] {
  notices.flat_map(notice => protocol.notice_line(notice, timing).bytes)
}
