// Handles one connection: reads its requests, and responds to each. A change gets its OK only once
// it's on disk. delivery.stet sends the posts and withdrawals in between.
import net
import server/listener
import server/rate
import server/saved_state
import ./commands
import ./delivery
import ./feed { FeedEnd }
import ./names { Name }
import ./protocol { Command, Request }
import ./rejection { Rejection }
import ./session { Session }
import ./shutdown
import ./sign_in
import ./state { database, State }
import ./turns

const max_line_size = 4_096
const requests_per_account = rate.Rate { name: "requests", n: 20, per: 1s, burst: 1_000 }

pub const options: listener.Options = listener.Options {
  idle_timeout: 30s,
  request_read_timeout: 30s,
  shutdown_timeout: shutdown.timeout,
  memory_per_connection: 256 << 10,  // A typical session, which remembers a few thousand posts.
}

pub fn handle_connection(edit connection: listener.Connection) {
  // A connection has one session, which reads and acts only as the user who signed in on it.
  claim Session.new.calls.size <= 1
  claim before Session.new(reader, _) { sign_in.identify returned reader }
  claim before commands.run(_, user, _) { sign_in.identify returned user }
  claim before commands.listing(_, user, _) { sign_in.identify returned user }

  // Only these three take lines from the session, and they send all that they take.
  claim never uses Session.next_batch except [delivery.catch_up]
  claim never uses Session.next_past except [delivery.send_past_batch]
  claim never uses Session.last_withdrawals except [delivery.send_last_withdrawals]

  connection.mark_idle()  // A shutdown doesn't wait for a connection that is between requests.
  line = connection.read_line(max_line_size)
  user = sign_in.identify(connection, protocol.parse_greeting(line)) catch reason {
    return connection.send(protocol.error_line(reason))
  }

  // The feed starts first, so that the client gets all that happens after its OK.
  var session = Session(user, database.state())
  connection.send(protocol.ok_line([]))
  run_session(edit connection, edit session) catch FeedEnd(reason) {
    connection.send(protocol.goodbye_line(reason.name))
  }
}

fn run_session(edit connection: listener.Connection, edit session: Session) {
  // However the server ends a session, it leaves no deleted post with a reader who can be reached.
  claim if fails and not (fails :closed | :aborted | :stopped(_)) {
    last saved_state.Database<State>.state returned current and session.owes_no_withdrawal(current)
  }

  serve_requests(edit connection, edit session) catch ending {
    if ending is not listener.EndReason(:closed | :aborted | :stopped(_)) {
      delivery.send_last_withdrawals(edit connection, edit session)
    }

    fail ending
  }
}

fn serve_requests(edit connection: listener.Connection, edit session: Session) {
  // A request is carried out only after the pushes for all that happened before it was read.
  claim before respond(_, _, _) {
    after read_line_or_news(_, _) returned _ { delivery.catch_up returned _ }
  }

  // Nothing that the client has been sent is held back while the session waits for the disk.
  claim before saved_state.Database.change(_, _, _) {
    after listener.Connection.send(_, _) returned _ { listener.Connection.flush returned _ }
  }

  connection.idle_timeout = forever  // A reader may only listen. TCP keepalive drops a dead one.
  loop {
    delivery.catch_up(edit connection, edit session)
    line = read_line_or_news(edit connection, session.feed.position) else continue

    delivery.catch_up(edit connection, edit session)
    request = protocol.parse_request(line) catch reason {
      connection.send(protocol.error_line(reason))
      continue
    }

    // The listener holds output back while more requests are waiting, and these may take a while.
    if request is not :ping | :quit { connection.flush() }
    words = respond(edit connection, edit session, request) catch Rejection(reason) {
      connection.send(protocol.error_line(reason))
      continue
    }

    connection.send(protocol.ok_line(words))
    if request is :quit { return }
  }
}

// Returns the client's next line, or none if the event at `position` happens first.
fn read_line_or_news(edit connection: listener.Connection, position: Int) -> List<u8>? {
  news = database.watch(current => current.events.end > position) catch failure {
    Log.line("can't watch for events: {failure}")
    fail listener.EndReason.aborted
  }

  connection.mark_idle()
  connection.read_line_or(max_line_size, news.key, () => news.is_due())
}

// Returns the words that follow OK in the response.
fn respond(
  edit connection: listener.Connection,
  edit session: Session,
  request: Request,
) -> List<Text> {
  // A command is run as it was given, and gets OK only once the store has confirmed it.
  claim before commands.run(_, actor, command) {
    actor == (old session).feed.reader and request == :command(command)
  }

  claim if succeeds and request is :command(_) {
    saved_state.Database<State>.change<Outcome> returned :saved(_)
  }

  user = session.feed.reader
  if request is not :ping | :quit and not rate.spend(requests_per_account, user, 1) {
    fail Rejection.too_fast
  }

  match request {
    :ping | :quit => []
    :history(count) => ["{delivery.send_history(edit connection, edit session, count)}"]
    :query(query) => {
      turns.wait_or_end_session(user)
      commands.listing(database.state(), user, query)
    }
    :command(command) => match save(user, command) {
      :saved(words) => words
      :over_reply_limit => fail Rejection.too_fast
    }
  }
}

// What became of a command that nothing else refused.
type Outcome = saved(words: List<Text>) | over_reply_limit

fn save(user: Name, command: Command) -> Outcome {
  shutdown.limit_disk_wait(
    () => state.change((next, tx) => carry_out(edit next, edit tx, user, command))
  )
}

// A reply that's over the limit doesn't fail here. It's tried out but not saved, so that any other
// reason to refuse it comes first, even the store's.
fn carry_out(edit next: State, edit tx: saved_state.Tx, user: Name, command: Command) -> Outcome {
  claim if succeeds {
    last commands.admit_under_reply_limit returned is_within_limit
      and is_within_limit == (result is :saved(_))
      and is_within_limit == (saved_state.Tx.dry_run never called)
  }

  if commands.is_retraction(command) { tx.allow_when_full() }
  words = commands.run(edit next, user, command)
  if commands.admit_under_reply_limit(edit next, user, command, Clock.monotonic()) {
    return :saved(words)
  }

  tx.dry_run()
  :over_reply_limit
}

// The listener calls this whenever a connection ends, unless handle_connection returned normally.
pub fn send_goodbye(socket: net.Conn, reason: listener.EndReason) {
  word = match reason {
    :full => "full"
    :idle => "idle"
    :too_long => "too_long"
    :draining => "shutdown"
    :stopped(_) | :closed | :aborted => return
  }

  _ = Net.write(socket, protocol.goodbye_line(word))
}
