// Sends a session its posts and withdrawals, live or for HISTORY, one batch at a time.
import server/listener
import server/saved_state
import ./feed { FeedEnd }
import ./protocol { HistoryCount }
import ./session { Session }
import ./shutdown
import ./state { database, State }
import ./turns

// Pushes all that has happened so far. It leaves what happens meanwhile for the next call, so that
// a busy site can't keep a client's requests from being read.
pub fn catch_up(edit connection: listener.Connection, edit session: Session) {
  claim session.feed.reader == (old session).feed.reader

  // A send may wait, so each batch is judged by a State that was read after the last one.
  claim before Session.next_batch(_, judged) {
    (last saved_state.Database<State>.state returned current
        and identical(current, Frozen.of(judged)))
      and after listener.Connection.send(_, _) returned _ { saved_state.Database.state called }
  }

  // Once a shutdown has begun, no batch follows another.
  claim before Session.next_batch(_, _) {
    after listener.Connection.send(_, _) returned _ { listener.is_draining returned false }
  }

  // Each batch is sent once, whole and in order, and nothing else is.
  claim before listener.Connection.send(_, bytes) {
    listener.Connection.send.calls.size + 1 == Session.next_batch.calls.size
      and last Session.next_batch returned batch
      and bytes == batch.lines
  }

  claim if succeeds or fails FeedEnd(_) {
    listener.Connection.send.calls.size == Session.next_batch.calls.size
  }

  claim if not (fails listener.EndReason) { listener.Connection.send never failed }

  // If it returns, the session has got past the end of the log, as that was at some time in the
  // call.
  claim if succeeds {
    any saved_state.Database<State>.state returned seen { session.feed.position >= seen.events.end }
  }

  shutdown.end_session_if_behind(connection.socket)
  end = database.state().events.end
  while session.feed.position < end {
    batch = session.next_batch(database.state())
    connection.send(batch.lines)  // Even a last batch may have withdrawals.
    if batch.end is some(reason) { fail reason }
    if session.feed.position < end { shutdown.end_session_if_begun() }
  }
}

// Sends up to `count` entries of history, and returns how many there were.
pub fn send_history(
  edit connection: listener.Connection,
  edit session: Session,
  count: HistoryCount,
) -> Int {
  // It stops short only when there's nothing left to look at.
  claim before send_past_batch(_, _, _) { Session.start_history returned _ }
  claim if succeeds {
    result == count or (result < count and session.scroll.is_finished())
  }

  // Once a shutdown has begun, no batch follows another.
  claim before Session.next_past(_, _, _) {
    after listener.Connection.send(_, _) returned _ { listener.is_draining returned false }
  }

  turns.wait_or_end_session(session.feed.reader)
  session.start_history(database.state())
  var sent = 0
  loop {
    // A long search holds up neither this session's pushes nor other sessions.
    catch_up(edit connection, edit session)
    connection.flush()
    turns.wait_or_end_session(session.feed.reader)

    sent += send_past_batch(edit connection, edit session, count - sent)
    if sent == count or session.scroll.is_finished() { return sent }
  }
}

// Returns how many entries it sent.
pub fn send_past_batch(
  edit connection: listener.Connection,
  edit session: Session,
  wanted: Int,
) -> Int {
  claim if succeeds { result <= max(wanted, 0) }

  // The batch is judged by the State as it is now, and is sent once and whole.
  claim before Session.next_past(_, judged, _) {
    (last saved_state.Database<State>.state returned current
        and identical(current, Frozen.of(judged)))
      and listener.Connection.send never called
  }

  claim listener.Connection.send.calls.size == 1 and Session.next_past.calls.size == 1
  claim before listener.Connection.send(_, bytes) {
    last Session.next_past returned (batch, _) and bytes == batch.lines
  }

  claim if succeeds {
    last Session.next_past returned (batch, found) and batch.end is none and result == found
  }

  (batch, found) = session.next_past(database.state(), wanted)
  connection.send(batch.lines)
  if batch.end is some(reason) { fail reason }
  found
}

pub fn send_last_withdrawals(edit connection: listener.Connection, edit session: Session) {
  claim if succeeds {
    last Session.last_withdrawals returned lines
      and listener.Connection.send(_, lines.bytes) returned _
  }

  connection.send(session.last_withdrawals(database.state()))
  connection.flush()
  connection.mark_idle()  // Otherwise the listener would reset the connection, with no BYE.
}
