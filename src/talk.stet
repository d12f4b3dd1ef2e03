// Handles one connection. A change gets its reply only once it's on disk.
import net
import server/listener
import ./commands
import ./names { Name }
import ./protocol { Request }
import ./sign_in
import ./state { database }

const max_line_size = 4_096

pub const options: listener.Options = listener.Options {
  idle_timeout: 30s,
  request_read_timeout: 30s,
  shutdown_timeout: 4s,
}

pub fn handle_connection(edit connection: listener.Connection) {
  connection.mark_idle()  // A shutdown doesn't wait for a connection that is between requests.
  line = connection.read_line(max_line_size)
  user = sign_in.identify(connection.socket, protocol.parse_greeting(line)) catch reason {
    return connection.send(protocol.error_line(reason))
  }

  connection.send(protocol.ok_line([]))
  run_session(edit connection, user)
}

fn run_session(edit connection: listener.Connection, user: Name) {
  connection.idle_timeout = forever  // A reader may only listen. TCP keepalive drops a dead one.
  loop {
    connection.mark_idle()
    line = connection.read_line(max_line_size)
    request = protocol.parse_request(line) catch reason {
      connection.send(protocol.error_line(reason))
      continue
    }

    connection.send(respond(user, request))
    if request is :quit { return }
  }
}

fn respond(user: Name, request: Request) -> Text {
  match request {
    :ping | :quit => protocol.ok_line([])
    :query(query) => protocol.ok_line(commands.answer(database.state(), user, query))
    :command(command) => {
      words = state.change((draft, _) => commands.run(edit draft, user, command)) catch reason {
        return protocol.error_line(reason)
      }

      protocol.ok_line(words)
    }
  }
}

// The listener calls this whenever a connection ends, unless handle_connection returned normally.
pub fn send_goodbye(socket: net.Conn, reason: listener.EndReason) {
  word = match reason {
    :full => "full"
    :idle => "idle"
    :too_long => "too_long"
    :draining => "shutdown"
    :stopped(_) | :closed | :aborted => return
  }

  _ = Net.write(socket, protocol.goodbye_line(word))
}
