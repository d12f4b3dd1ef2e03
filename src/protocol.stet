// Parses the lines that clients send. README.md describes the protocol.
import ./names { Name }
import ./rejection { Rejection }

// A connection's first line.
pub type Greeting = sign_up(name: Name, password: Text)

pub fn parse_greeting(line: [u8]) -> Greeting {
  (verb, arguments) = first_word(line.utf8() else fail Rejection.unknown_command)
  (name, password) = first_word(arguments)
  match verb {
    "SIGNUP" => :sign_up(parse_name(name), password)
    else => fail Rejection.unknown_command
  }
}

// Returns the text before the first space, and all that follows that space.
fn first_word(text: Str) -> (Str, Str) {
  (word, rest) = text.cut(' ')
  (word, rest else "")
}

fn parse_name(word: Str) -> Name { Name.of(word) else fail Rejection.bad_name }

expect parse_greeting("SIGNUP ann two words") == :sign_up("ann", "two words")
expect parse_greeting("SIGNUP Ann password") fails :bad_name
expect parse_greeting("SIGNUP {"a".repeat(31)} password") fails :bad_name
expect parse_greeting("SIGNUP") fails :bad_name
expect parse_greeting("") fails :unknown_command
