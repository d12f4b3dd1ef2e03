// Works out whose connection this is, from its first line.
import server/account
import ./names { Name }
import ./protocol { Greeting }
import ./rejection { Rejection }
import ./state

pub fn identify(greeting: Greeting) -> Name fails Rejection {
  match greeting {
    :sign_up(name, password) => sign_up(name, password)
  }
}

fn sign_up(name: Name, password: Str) -> Name {
  hash = account.check_and_hash(password, account.PasswordRules {}) catch failure {
    fail if failure.status == 400 { Rejection.weak_password } else { Rejection.try_later }
  }

  state.change((draft, _) => draft.add_account(name, hash))
  name
}
