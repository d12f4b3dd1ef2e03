// What a post is. It never changes once it's published.
import ./names { Name }

const max_body_size = 2_000

// Ids count up from 1, and are never used again.
pub type PostId = distinct Int

// With a control character, such as CR, a post could pass for someone else's.
pub type Body = Text where is_body(it)

fn is_body(text: Str) -> Bool {
  text.size <= max_body_size
    and not text.is_blank()
    and not text.chars.any(c => c.is_unsafe_to_print())
}

pub data Post { author: Name, is_protected: Bool = false, body: Body }
