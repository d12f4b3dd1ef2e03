// feed --listen HOST:PORT [--data DIR]
//
// Pushes posts to their authors' connected followers. README.md describes the protocol.
import cli
import net
import system
import tasks
import server/account
import server/listener
import server/saved_state
import ./for_proofs/all  // None of this runs. Importing it has it proved.
import ./state { database }
import ./talk

data Options is cli.Cli {
  listen: net.Address,  // where clients connect
  data: cli.File?,      // the folder for accounts and posts (data by default)
}

fn run_listener(address: net.Address) {
  has_listened = listener.serve(
    address.host,
    address.port,
    talk.options,
    port => Console.line("listening on {address.line_with_port(port)}"),
    connection => talk.handle_connection(edit connection),
    talk.send_goodbye,
  )
  if not has_listened { tasks.quit(1) }
}

fn main() {
  system.private_file_modes()  // so that this machine's other users can't read what it saves
  options = cli.read<Options>("feed")
  folder: Path = options.data?.path() else "data"
  account.reserve_hash_memory()
  var recent_logins = account.MemoryLoginCache.new()
  with saved_state.Store = database.open_in(folder, saved_state.Options {}),
      account.LoginCache = edit recent_logins {
    database.upkeep().run(() => run_listener(options.listen))
  }
}
