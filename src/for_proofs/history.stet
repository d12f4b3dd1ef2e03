// Proves that HISTORY skips nothing, however a session's batches and everyone's commands are
// interleaved.
import ../commands
import ../names { Name }
import ../posts { PostId }
import ../protocol { Command }
import ../reposts { Place }
import ../scroll { Entry }
import ../session { Session }
import ../state { State }
import ./steps { SessionStep }

// A State that an earlier version saved has no reposts either, and its ids came from the counter.
pub proof fn new_state_is_in_order() { claim State.new().is_in_order() }

// Going by the reader's own sources leaves out nobody's post or repost, since a stranger's reply
// has the same place among the replies to the reader.
pub proof fn missing_entry_is_owed(session: Session, state: State, entry: Entry) {
  spec as_answer = Entry { ..entry, source: :replies_to(session.feed.reader) }
  claim if entry.source is :posts_by(_) | :reposts_by(_) and session.is_missing(state, entry) {
    session.is_owed(state, entry)
      or (session.is_owed(state, as_answer) and as_answer.event() == entry.event())
  }
}

// Whatever the blocks and approvals, the reader is owed each of their own posts that's left.
pub proof fn own_post_is_owed(session: Session, state: State, id: PostId) {
  spec reader = session.feed.reader
  spec place = Place { post_number: Int(id), event_number: 0 }
  claim if state.is_in_order() and state.stored_post(id)?.author == reader {
    session.feed.has_had(id)
      or session.is_owed(state, Entry { source: :posts_by(reader), place, id })
  }
}

// Whatever has gone before, a HISTORY that begins once the session has caught up will reach every
// entry that's owed. So if its scroll is finished, none is.
pub fn history_skips_nothing(
  edit state: State,
  reader: Name,
  steps: [SessionStep],
  entry: Entry,
) -> ProofOnly<Bool> fails nothing {
  claim result

  spec was_in_order = state.is_in_order()
  var session = Session(reader, state)
  for step in steps {
    invariant if was_in_order { is_on_its_way(session, state, entry) }

    match step {
      :command(user, command) => run_before_history(edit state, user, command, session, entry)
      :batch => _ = session.next_batch(state)
      :start_history => session.start_history(state)
      :past_batch(wanted) => if session.next_past(state, wanted).0.end is not none {
        return proof_only(true)
      }
    }
  }

  if session.feed.position < state.events.end { return proof_only(true) }
  session.start_history(state)
  proof_only(
    if was_in_order and session.is_owed(state, entry) {
      session.scroll.will_reach(entry) and not session.scroll.is_finished()
    }
  )
}

// If the entry is owed and the next HISTORY would carry on from where the last one stopped, then
// either that will reach it, or the live feed has yet to reach its event or a gap in the log.
spec fn is_on_its_way(session: Session, state: State, entry: Entry) -> Bool {
  state.is_in_order()
    and session.feed.position <= state.events.end
    and (if session.scroll.openings is some(seen) { seen <= state.graph.openings })
    and if session.is_owed(state, entry) and session.scroll.openings == state.graph.openings {
      session.scroll.will_reach(entry) or any position in session.feed.position..state.events.end {
        state.events.row(position) is none or state.events.row(position) == entry.event()
      }
    }
}

fn run_before_history(
  edit state: State,
  user: Name,
  command: Command,
  session: Session,
  entry: Entry,
) {
  claim if is_on_its_way(session, old state, entry) { is_on_its_way(session, state, entry) }

  spec was = state
  _ = commands.run(edit state, user, command) catch _ { return }

  // A new entry has an event, and an older one becomes due only by an opening.
  prove if entry.is_kept(state) and not entry.is_kept(was) {
    state.events.end > was.events.end and state.events.row(was.events.end) == entry.event()
  }

  prove if entry.is_kept(was)
      and was.is_in_order()
      and state.graph.openings == was.graph.openings
      and session.is_owed(state, entry) {
    session.is_owed(was, entry)
  }
}
