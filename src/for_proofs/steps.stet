// What a proof lets happen, in any order, before it looks at the result.
import ../names { Name }
import ../protocol { Command }

// A proof about a post's audience needs only these.
pub data UserCommand { user: Name, command: Command }

// A proof about a whole session mixes everyone's commands with that session's own work.
pub type SessionStep =
  | command(user: Name, command: Command)
  | batch
  | start_history
  | past_batch(wanted: Int)
