// Proves what a session has been pushed, however its batches and everyone's commands are
// interleaved. That the real connection sends each batch is claimed in delivery.stet.
import ../commands
import ../feed { is_due }
import ../names { Name }
import ../posts { PostId }
import ../protocol { Command }
import ../session { Session, times_shown, times_withdrawn }
import ../state { State }
import ./steps { SessionStep }

// A session that has caught up has been sent one withdrawal for each post that it was shown and
// that has been deleted.
pub fn no_deleted_post_stays_on_show(
  edit state: State,
  reader: Name,
  steps: [SessionStep],
) -> ProofOnly<Bool> fails nothing {
  claim result

  var session = Session(reader, state)
  for step in steps {
    invariant session.feed.position <= state.events.end
    invariant awaits_withdrawals(session, state)

    match step {
      :command(user, command) => run_command(edit state, user, command, session)
      :batch => take_batch(edit session, state)
      :start_history => session.start_history(state)
      :past_batch(wanted) => _ = session.next_past(state, wanted)
    }
  }

  proof_only(
    session.feed.position < state.events.end or every id: PostId {
      if state.stored_post(id) is none {
        times_withdrawn(session.sent, id) == times_shown(session.sent, id)
      }
    }
  )
}

// For each deleted post that's on show, the session has yet to reach its deletion, or else a gap
// in the log, which it can't pass.
spec fn awaits_withdrawals(session: Session, state: State) -> Bool {
  every id: PostId {
    if session.is_on_show(id) and state.stored_post(id) is none {
      any position in session.feed.position..state.events.end {
        state.events.row(position) is none or state.events.row(position) == some(:deleted(id))
      }
    }
  }
}

fn run_command(edit state: State, user: Name, command: Command, session: Session) {
  claim state.is_logged_since(old state)
  claim if session.feed.position <= (old state).events.end
      and awaits_withdrawals(session, old state) {
    awaits_withdrawals(session, state)
  }

  _ = commands.run(edit state, user, command) catch _ {}
}

fn take_batch(edit session: Session, state: State) {
  claim if (old session).feed.position <= state.events.end {
    session.feed.position <= state.events.end
  }

  claim if awaits_withdrawals(old session, state) { awaits_withdrawals(session, state) }

  _ = session.next_batch(state)
}

// Once a session has got past a post or a repost that was due at each of its batches, it has been
// sent that post exactly once. It can get past, unless it has fallen over 20,000 events behind.
pub fn due_post_is_shown_once(
  edit state: State,
  edit session: Session,
  position: Int,
  steps: [SessionStep],
) -> ProofOnly<Bool> fails nothing {
  claim result

  if not (session.feed.position <= position < state.events.end) { return proof_only(true) }
  event = state.events.at(position) else return proof_only(true)
  id = match event {
    :published(id) | :reposted(id, _) => id
    :deleted(_) => return proof_only(true)
  }

  spec var was_always_due = true
  for step in steps {
    invariant position < state.events.end
    invariant state.events.row(position) == event
      or (state.events.row(position) is none and state.events.end - position > 20_000)

    // The batch that passes the event sends its post, and the session never forgets that.
    invariant if was_always_due and session.feed.position > position { session.feed.has_had(id) }

    match step {
      :command(user, command) => _ = commands.run(edit state, user, command) catch _ {}
      :batch => {
        spec was_always_due = was_always_due and is_due(state, session.feed.reader, event)
        _ = session.next_batch(state)
      }
      :start_history => session.start_history(state)
      :past_batch(wanted) => _ = session.next_past(state, wanted)
    }
  }

  proof_only(
    if session.feed.position > position {
      not was_always_due or times_shown(session.sent, id) == 1
    } else {
      state.events.row(position) == event or state.events.end - position > 20_000
    }
  )
}
