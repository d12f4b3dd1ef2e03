// Handles one connection. A change gets its reply only once it's on disk.
import net
import server/listener
import server/rate
import server/saved_state
import ./commands
import ./feed { FeedEnd }
import ./names { Name }
import ./protocol { Command, HistoryCount, Request }
import ./rejection { Rejection }
import ./session { Session }
import ./shutdown
import ./sign_in
import ./state { database, State }
import ./turns

const max_line_size = 4_096
const requests_per_account = rate.Rate { name: "requests", n: 20, per: 1s, burst: 1_000 }

pub const options: listener.Options = listener.Options {
  idle_timeout: 30s,
  request_read_timeout: 30s,
  shutdown_timeout: shutdown.timeout,
  memory_per_connection: 256 << 10,  // A typical session, which remembers a few thousand posts.
}

pub fn handle_connection(edit connection: listener.Connection) {
  // A connection has one session, which reads and acts only as the user who signed in on it.
  claim Session.new.calls.size <= 1
  claim before Session.new(reader, _) { sign_in.identify returned reader }
  claim before commands.run(_, user, _) { sign_in.identify returned user }
  claim before commands.answer(_, user, _) { sign_in.identify returned user }

  // Only these three take lines from the session, and they send all that they take.
  claim never uses Session.next_batch except [catch_up]
  claim never uses Session.next_past except [send_past_batch]
  claim never uses Session.last_withdrawals except [send_last_withdrawals]

  connection.mark_idle()  // A shutdown doesn't wait for a connection that is between requests.
  line = connection.read_line(max_line_size)
  user = sign_in.identify(connection, protocol.parse_greeting(line)) catch reason {
    return connection.send(protocol.error_line(reason))
  }

  // The feed starts first, so that the client gets all that happens after its OK.
  var session = Session(user, database.state())
  connection.send(protocol.ok_line([]))
  run_session(edit connection, edit session) catch FeedEnd(reason) {
    connection.send(protocol.goodbye_line(reason.name))
  }
}

fn run_session(edit connection: listener.Connection, edit session: Session) {
  // However the server ends a session, it leaves no deleted post with a reader who can be reached.
  claim if fails and not (fails :closed | :aborted | :stopped(_)) {
    last saved_state.Database<State>.state returned current and session.owes_no_withdrawal(current)
  }

  serve_requests(edit connection, edit session) catch ending {
    if ending is not listener.EndReason(:closed | :aborted | :stopped(_)) {
      send_last_withdrawals(edit connection, edit session)
    }

    fail ending
  }
}

fn send_last_withdrawals(edit connection: listener.Connection, edit session: Session) {
  claim if succeeds {
    last Session.last_withdrawals returned lines
      and listener.Connection.send(_, lines.bytes) returned _
  }

  connection.send(session.last_withdrawals(database.state()))
  connection.flush()
  connection.mark_idle()  // Otherwise the listener would reset the connection, with no BYE.
}

fn serve_requests(edit connection: listener.Connection, edit session: Session) {
  // A request is carried out only after the pushes for all that happened before it was read.
  claim before respond(_, _, _) {
    after read_line_or_news(_, _) returned _ { catch_up returned _ }
  }

  // Nothing that the client has been sent is held back while the session waits for the disk.
  claim before saved_state.Database.change(_, _, _) {
    after listener.Connection.send(_, _) returned _ { listener.Connection.flush returned _ }
  }

  connection.idle_timeout = forever  // A reader may only listen. TCP keepalive drops a dead one.
  loop {
    catch_up(edit connection, edit session)
    line = read_line_or_news(edit connection, session.feed.position) else continue

    catch_up(edit connection, edit session)
    request = protocol.parse_request(line) catch reason {
      connection.send(protocol.error_line(reason))
      continue
    }

    // The listener holds output back while more requests are waiting, and these may take a while.
    if request is not :ping | :quit { connection.flush() }
    words = respond(edit connection, edit session, request) catch Rejection(reason) {
      connection.send(protocol.error_line(reason))
      continue
    }

    connection.send(protocol.ok_line(words))
    if request is :quit { return }
  }
}

// Returns the client's next line, or none if the event at `position` happens first.
fn read_line_or_news(edit connection: listener.Connection, position: Int) -> List<u8>? {
  news = database.watch(current => current.events.end > position) catch failure {
    Log.line("can't watch for events: {failure}")
    fail listener.EndReason.aborted
  }

  connection.mark_idle()
  connection.read_line_or(max_line_size, news.key, () => news.is_due())
}

// Pushes all that has happened so far. It leaves what happens meanwhile for the next call, so that
// a busy site can't keep a client's requests from being read.
fn catch_up(edit connection: listener.Connection, edit session: Session) {
  claim session.feed.reader == (old session).feed.reader

  // A send may wait, so each batch is judged by a State that was read after the last one.
  claim before Session.next_batch(_, judged) {
    (last saved_state.Database<State>.state returned current
        and identical(current, Frozen.of(judged)))
      and after listener.Connection.send(_, _) returned _ { saved_state.Database.state called }
  }

  // Once a shutdown has begun, no batch follows another.
  claim before Session.next_batch(_, _) {
    after listener.Connection.send(_, _) returned _ { listener.is_draining returned false }
  }

  // Each batch is sent once, whole and in order, and nothing else is.
  claim before listener.Connection.send(_, bytes) {
    listener.Connection.send.calls.size + 1 == Session.next_batch.calls.size
      and last Session.next_batch returned batch
      and bytes == batch.lines
  }

  claim if succeeds or fails FeedEnd(_) {
    listener.Connection.send.calls.size == Session.next_batch.calls.size
  }

  claim if not (fails listener.EndReason) { listener.Connection.send never failed }

  // If it returns, the session has got past the end of the log, as that was at some time in the
  // call.
  claim if succeeds {
    any saved_state.Database<State>.state returned seen { session.feed.position >= seen.events.end }
  }

  shutdown.end_session_if_behind(connection.socket)
  end = database.state().events.end
  while session.feed.position < end {
    batch = session.next_batch(database.state())
    connection.send(batch.lines)  // Even a last batch may have withdrawals.
    if batch.end is some(reason) { fail reason }
    if session.feed.position < end { shutdown.end_session_if_begun() }
  }
}

// Sends up to `count` entries of history, and returns how many there were.
fn send_history(
  edit connection: listener.Connection,
  edit session: Session,
  count: HistoryCount,
) -> Int {
  // It stops short only when there's nothing left to look at.
  claim before send_past_batch(_, _, _) { Session.start_history returned _ }
  claim if succeeds {
    result == count or (result < count and session.scroll.is_finished())
  }

  // Once a shutdown has begun, no batch follows another.
  claim before Session.next_past(_, _, _) {
    after listener.Connection.send(_, _) returned _ { listener.is_draining returned false }
  }

  turns.wait_or_end_session(session.feed.reader)
  session.start_history(database.state())
  var sent = 0
  loop {
    // A long search holds up neither this session's pushes nor other sessions.
    catch_up(edit connection, edit session)
    connection.flush()
    turns.wait_or_end_session(session.feed.reader)

    sent += send_past_batch(edit connection, edit session, count - sent)
    if sent == count or session.scroll.is_finished() { return sent }
  }
}

// Returns how many entries it sent.
fn send_past_batch(
  edit connection: listener.Connection,
  edit session: Session,
  wanted: Int,
) -> Int {
  claim if succeeds { result <= max(wanted, 0) }

  // The batch is judged by the State as it is now, and is sent once and whole.
  claim before Session.next_past(_, judged, _) {
    (last saved_state.Database<State>.state returned current
        and identical(current, Frozen.of(judged)))
      and listener.Connection.send never called
  }

  claim listener.Connection.send.calls.size == 1 and Session.next_past.calls.size == 1
  claim before listener.Connection.send(_, bytes) {
    last Session.next_past returned (batch, _) and bytes == batch.lines
  }

  claim if succeeds {
    last Session.next_past returned (batch, found) and batch.end is none and result == found
  }

  (batch, found) = session.next_past(database.state(), wanted)
  connection.send(batch.lines)
  if batch.end is some(reason) { fail reason }
  found
}

// Returns the words that follow OK in the reply.
fn respond(
  edit connection: listener.Connection,
  edit session: Session,
  request: Request,
) -> List<Text> {
  // A command is run as it was given, and gets OK only once the store has confirmed it.
  claim before commands.run(_, actor, command) {
    actor == (old session).feed.reader and request == :command(command)
  }

  claim if succeeds and request is :command(_) {
    saved_state.Database<State>.change<Outcome> returned :saved(_)
  }

  user = session.feed.reader
  if request is not :ping | :quit and not rate.spend(requests_per_account, user, 1) {
    fail Rejection.too_fast
  }

  match request {
    :ping | :quit => []
    :history(count) => ["{send_history(edit connection, edit session, count)}"]
    :query(query) => {
      turns.wait_or_end_session(user)
      commands.answer(database.state(), user, query)
    }
    :command(command) => match save(user, command) {
      :saved(words) => words
      :over_reply_limit => fail Rejection.too_fast
    }
  }
}

// What became of a command that nothing else refused.
type Outcome = saved(words: List<Text>) | over_reply_limit

fn save(user: Name, command: Command) -> Outcome {
  shutdown.limit_disk_wait(
    () => state.change((next, tx) => carry_out(edit next, edit tx, user, command))
  )
}

// A reply that's over the limit doesn't fail here. It's tried out but not saved, so that any other
// reason to refuse it comes first, even the store's.
fn carry_out(edit next: State, edit tx: saved_state.Tx, user: Name, command: Command) -> Outcome {
  claim if succeeds {
    last commands.admit returned is_within_limit
      and is_within_limit == (result is :saved(_))
      and is_within_limit == (saved_state.Tx.dry_run never called)
  }

  if commands.is_retraction(command) { tx.allow_when_full() }
  words = commands.run(edit next, user, command)
  if commands.admit(edit next, user, command, Clock.monotonic()) { return :saved(words) }
  tx.dry_run()
  :over_reply_limit
}

// The listener calls this whenever a connection ends, unless handle_connection returned normally.
pub fn send_goodbye(socket: net.Conn, reason: listener.EndReason) {
  word = match reason {
    :full => "full"
    :idle => "idle"
    :too_long => "too_long"
    :draining => "shutdown"
    :stopped(_) | :closed | :aborted => return
  }

  _ = Net.write(socket, protocol.goodbye_line(word))
}
