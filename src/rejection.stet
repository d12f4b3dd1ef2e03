// Why a request was refused. The client gets "ERR" and the case's name.
import error

pub type Rejection =
  | unknown_command
  | bad_arguments
  | bad_name
  | bad_id
  | bad_text
  | weak_password
  | name_taken
  | bad_login
  | no_such_user
  | no_such_post
  | yourself
  | blocked
  | not_a_follower
  | too_deep  // The post would take on too many authors' restrictions.
  | too_fast
  | over_quota   // The account has as many of these as it may.
  | full         // The server has no room for more data.
  | try_later    // Nothing was done, and the same request may work later.
  | unconfirmed  // Saving failed partway, so the change may or may not have been made.

// What to tell a client whose request failed in the server library.
pub fn of_failure(failure: error.Error) -> Rejection {
  if not failure.had_no_effect() {
    :unconfirmed
  } else if failure.status == 507 {
    :full
  } else {
    :try_later
  }
}
