// How a session ends in time once the server has been told to stop, so that its reader still gets
// their withdrawals and BYE. talk.stet sends those when a session fails with `draining`.
//
// The listener tells a session of a shutdown only when it waits for a line. So a session that works
// or waits for long has to ask, by one of the functions here.
import net
import tasks
import server/listener

// From the signal until the server has stopped.
pub const timeout = 4s

// A session that was waiting for the disk at the signal spends that time on these four, in order.
const check_interval = 500ms  // It may take this long to notice the shutdown.
const max_disk_wait = timeout - check_interval - time_for_withdrawals - time_kept_by_listener
const time_for_withdrawals = 900ms
const time_kept_by_listener = 600ms  // The listener cuts each session off this long before the end.

const max_unread = 16 << 10  // A client with more on its way isn't keeping up.

// Call this between the steps of any long work.
pub fn end_session_if_begun() {
  if listener.is_draining() { fail listener.EndReason.draining }
}

// This is for between requests, so that a client that keeps up still has its waiting commands run.
pub fn end_session_if_behind(socket: net.Conn) {
  if listener.is_draining() and Net.unacked_bytes(socket) > max_unread {
    fail listener.EndReason.draining
  }
}

// Runs `save`, and cancels its wait for the disk if that goes on too far into a shutdown. `save`
// then fails with the store's own reason, such as `unconfirmed`.
pub fn limit_disk_wait<T, E>(save: fn() -> T fails E) -> T fails E {
  tasks.cancel_when(save, wait_until_disk_is_too_late)
}

fn wait_until_disk_is_too_late() {
  while not listener.is_draining() {
    if tasks.sleep(check_interval) is not :woke { return }
  }

  _ = tasks.sleep(max_disk_wait)
}

expect max_disk_wait == 2s
