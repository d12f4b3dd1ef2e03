// Keeps one account's costly reads from holding up everyone else, however many sessions it has.
import tasks
import server/listener
import server/slots
import ./names { Name }
import ./shutdown

// Call this before each costly step. It ends the session if its task is canceled, or if a shutdown
// has begun, since the line for a turn may be seconds long.
pub fn wait_or_end_session(user: Name) {
  // A sleep of no time lets every other task that's ready run once. The account has one slot, so
  // its other sessions wait in line meanwhile, and just one costly step follows each such round.
  // The step itself is outside the slot, so that a session that stalls in it holds up no other.
  if slots.run_when_free(user, () => 1, forever, () => tasks.sleep(0s)) is not some(:woke) {
    fail listener.EndReason.aborted
  }

  shutdown.end_session_if_begun()
}
