// An account's name. It has one spelling, so no account can pass for another.

const max_name_size = 30

pub type Name = Text where is_name(it)

fn is_name(text: Str) -> Bool {
  1 <= text.size <= max_name_size and text.bytes.all(c => c is 'a'..='z' | '0'..='9' | '_')
}
