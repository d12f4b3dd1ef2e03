// Proves what a session has been pushed, however its batches and everyone's commands are
// interleaved. That the real connection sends each batch is claimed in delivery.stet.
import ../commands
import ../feed { is_due }
import ../names { Name }
import ../posts { PostId }
import ../protocol { Command }
import ../scroll { Entry }
import ../session { Session, times_shown, times_withdrawn }
import ../state { State }
import ./steps { SessionStep }

// A session that has caught up has been sent one withdrawal for each post that it was shown and
// that has been deleted.
pub fn no_deleted_post_stays_on_show(
  edit state: State,
  reader: Name,
  steps: [SessionStep],
) -> ProofOnly<Bool> fails nothing {
  claim result

  var session = Session(reader, state)
  for step in steps {
    invariant session.feed.position <= state.events.end
    invariant awaits_withdrawals(session, state)

    match step {
      :command(user, command) => run_command(edit state, user, command, session)
      :batch => take_batch(edit session, state)
      :start_history => session.start_history(state)
      :past_batch(wanted) => _ = session.next_past(state, wanted)
    }
  }

  proof_only(
    session.feed.position < state.events.end or every id: PostId {
      if state.stored_post(id) is none {
        times_withdrawn(session.sent, id) == times_shown(session.sent, id)
      }
    }
  )
}

// For each deleted post that's on show, the session has yet to reach its deletion, or else a gap
// in the log, which it can't pass.
spec fn awaits_withdrawals(session: Session, state: State) -> Bool {
  every id: PostId {
    if session.is_on_show(id) and state.stored_post(id) is none {
      any position in session.feed.position..state.events.end {
        state.events.row(position) is none or state.events.row(position) == some(:deleted(id))
      }
    }
  }
}

fn run_command(edit state: State, user: Name, command: Command, session: Session) {
  claim state.is_logged_since(old state)
  claim if session.feed.position <= (old state).events.end
      and awaits_withdrawals(session, old state) {
    awaits_withdrawals(session, state)
  }

  _ = commands.run(edit state, user, command) catch _ {}
}

fn take_batch(edit session: Session, state: State) {
  claim if (old session).feed.position <= state.events.end {
    session.feed.position <= state.events.end
  }

  claim if awaits_withdrawals(old session, state) { awaits_withdrawals(session, state) }

  _ = session.next_batch(state)
}

// Once a session has got past a post or a repost that was due at each of its batches, it has been
// sent that post exactly once. It can get past, unless it has fallen over 20,000 events behind.
pub fn due_post_is_shown_once(
  edit state: State,
  edit session: Session,
  position: Int,
  steps: [SessionStep],
) -> ProofOnly<Bool> fails nothing {
  claim result

  if not (session.feed.position <= position < state.events.end) { return proof_only(true) }
  event = state.events.at(position) else return proof_only(true)
  id = match event {
    :published(id) | :reposted(id, _) => id
    :deleted(_) => return proof_only(true)
  }

  spec var was_always_due = true
  for step in steps {
    invariant position < state.events.end
    invariant state.events.row(position) == event
      or (state.events.row(position) is none and state.events.end - position > 20_000)

    // The batch that passes the event sends its post, and the session never forgets that.
    invariant if was_always_due and session.feed.position > position { session.feed.has_had(id) }

    match step {
      :command(user, command) => _ = commands.run(edit state, user, command) catch _ {}
      :batch => {
        spec was_always_due = was_always_due and is_due(state, session.feed.reader, event)
        _ = session.next_batch(state)
      }
      :start_history => session.start_history(state)
      :past_batch(wanted) => _ = session.next_past(state, wanted)
    }
  }

  proof_only(
    if session.feed.position > position {
      not was_always_due or times_shown(session.sent, id) == 1
    } else {
      state.events.row(position) == event or state.events.end - position > 20_000
    }
  )
}

// Whatever has gone before, a HISTORY that begins once the session has caught up will reach every
// entry that's owed. So if its scroll is finished, none is.
pub fn history_skips_nothing(
  edit state: State,
  reader: Name,
  steps: [SessionStep],
  entry: Entry,
) -> ProofOnly<Bool> fails nothing {
  claim result

  spec was_in_order = state.is_in_order()
  var session = Session(reader, state)
  for step in steps {
    invariant if was_in_order { is_on_its_way(session, state, entry) }

    match step {
      :command(user, command) => run_before_history(edit state, user, command, session, entry)
      :batch => _ = session.next_batch(state)
      :start_history => session.start_history(state)
      :past_batch(wanted) => if session.next_past(state, wanted).0.end is not none {
        return proof_only(true)
      }
    }
  }

  if session.feed.position < state.events.end { return proof_only(true) }
  session.start_history(state)
  proof_only(
    if was_in_order and session.is_owed(state, entry) {
      session.scroll.will_reach(entry) and not session.scroll.is_finished()
    }
  )
}

// If the entry is owed and the next HISTORY would carry on from where the last one stopped, then
// either that will reach it, or the live feed has yet to reach its event or a gap in the log.
spec fn is_on_its_way(session: Session, state: State, entry: Entry) -> Bool {
  state.is_in_order()
    and session.feed.position <= state.events.end
    and (if session.scroll.openings is some(seen) { seen <= state.graph.openings })
    and if session.is_owed(state, entry) and session.scroll.openings == state.graph.openings {
      session.scroll.will_reach(entry) or any position in session.feed.position..state.events.end {
        state.events.row(position) is none or state.events.row(position) == entry.event()
      }
    }
}

fn run_before_history(
  edit state: State,
  user: Name,
  command: Command,
  session: Session,
  entry: Entry,
) {
  claim if is_on_its_way(session, old state, entry) { is_on_its_way(session, state, entry) }

  spec was = state
  _ = commands.run(edit state, user, command) catch _ { return }

  // A new entry has an event, and an older one becomes due only by an opening.
  prove if entry.is_kept(state) and not entry.is_kept(was) {
    state.events.end > was.events.end and state.events.row(was.events.end) == entry.event()
  }

  prove if entry.is_kept(was)
      and was.is_in_order()
      and state.graph.openings == was.graph.openings
      and session.is_owed(state, entry) {
    session.is_owed(was, entry)
  }
}
