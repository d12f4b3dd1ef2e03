// Works out whose connection this is, from its first line.
import net
import unicode
import server/account
import server/credentials
import server/listener
import server/rate
import server/saved_state
import ./names { Name }
import ./protocol { Greeting }
import ./rejection { Rejection }
import ./state { database }

const sign_ups_per_address = rate.Rate { name: "sign-ups", n: 1_000, per: 24h }

pub fn identify(connection: listener.Connection, greeting: Greeting) -> Name fails Rejection {
  // It returns only the name that was given, once that account is saved or a password has passed.
  claim if succeeds {
    match greeting {
      :sign_up(name, _) => result == name and saved_state.Database.change returned _
      :log_in(name, _) => result == name and account.authenticate_conn returned :known(_)
    }
  }

  match greeting {
    :sign_up(name, password) => sign_up(connection.source(), name, password)
    :log_in(name, password) => log_in(connection.socket, name, password)
  }
}

fn sign_up(source: u64, name: Name, password: Str) -> Name {
  if not rate.spend(sign_ups_per_address, "{source}", 1) { fail Rejection.too_fast }

  // Names are public. The password is compared in NFC, which is how it's hashed.
  if unicode.nfc(password).equals_no_case_ascii(name) { fail Rejection.weak_password }
  hash = account.check_and_hash(password, account.PasswordRules {}) catch failure {
    fail if failure.status == 400 { Rejection.weak_password } else { Rejection.try_later }
  }

  state.change((next, _) => next.add_account(name, hash))
  name
}

fn log_in(socket: net.Conn, name: Name, password: Str) -> Name {
  match account.authenticate_conn(socket, credentials.wrap_password(name, password), find_user) {
    :known(_) => name
    :unknown | :bad | :expired | :bad_with_reason(_) => fail Rejection.bad_login
    :down | :failed(_) => fail Rejection.try_later
  }
}

// Returns the account's id, its password's hash and its role, which is the same for everyone.
fn find_user(given: Str) -> (Text, Text, Int)? {
  name = try Name.of(given)
  hash = try database.state().password_hash(name)
  (name, hash, 0)
}
