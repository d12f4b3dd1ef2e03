// What a post is. It never changes once it's published.
import ./names { Name }
import ./rejection { Rejection }

const max_body_size = 2_000
const max_parties_taken_on = 100  // By a reply or a quotation, from the post that it refers to.

// Ids count up from 1, and are never used again.
pub type PostId = distinct Int

// With a control character, such as CR, a post could pass for someone else's.
pub type Body = Text where is_body(it)

fn is_body(text: Str) -> Bool {
  text.size <= max_body_size
    and not text.is_blank()
    and not text.chars.any(c => c.is_unsafe_to_print())
}

// Someone whose restrictions a post carries. Those are their blocks, and their protection if the
// post that they wrote has it.
pub data Party { name: Name, is_protected: Bool }

// A link has its own copy of the parties, so their restrictions outlast the post that it refers to.
pub type Link =
  | standalone
  | reply_to(id: PostId, party: Party)
  | quote_of(id: PostId, parties: List<Party>)

// A quotation keeps all that it takes on in its link. A reply's link has only the person it
// answers, who also decides where it's sent, and the rest is in `inherited`. That field was added
// later, with a default, so that the replies that earlier versions saved still open as they were.
pub data Post {
  author: Name,
  is_protected: Bool = false,
  link: Link = :standalone,
  body: Body,
  inherited: List<Party> = [],  // A reply's protections from further up its thread.
}

pub fn Post.own_party(self) -> Party { Party { name: @author, is_protected: @is_protected } }

// The author of the post that this one replies to, even if that has been deleted.
pub fn Post.person_answered(self) -> Name? {
  if @link is :reply_to(_, party) { party.name } else { none }
}

pub spec fn Post.answers(self, name: Name) -> Bool {
  @link is :reply_to(_, answered) and answered.name == name
}

pub spec fn Post.carries(self, party: Party) -> Bool {
  (party.name == @author and party.is_protected == @is_protected)
    or (@link is :reply_to(_, answered) and party == answered)
    or (@link is :quote_of(_, quoted) and quoted.has(party))
    or @inherited.has(party)
}

// Everyone who has a say in who reads this post. Someone may be listed more than once.
pub fn Post.parties(self) -> List<Party> {
  claim every party: Party { result.has(party) == @carries(party) }

  var parties: List<Party> = match @link {
    :standalone => [@own_party()]
    :reply_to(_, party) => [@own_party(), party]
    :quote_of(_, quoted) => quoted + [@own_party()]
  }

  parties.extend(@inherited)
  parties
}

// What a reply takes on besides the person it answers: every other protection that the answered
// post carries. The blocks of those who posted publicly further up are left behind.
pub fn inherited_from(parent: Post) -> List<Party> {
  answered = parent.own_party()
  parties = Set.of(parent.parties().filter(party => party.is_protected or party == answered))
  if parties.size > max_parties_taken_on { fail Rejection.too_deep }
  parties.keys().filter(party => party != answered)
}

// A quotation carries all that the quoted post does, so restrictions hold down a chain of them.
pub fn quote_link(id: PostId, quoted: Post) -> Link {
  parties = Set.of(quoted.parties())
  if parties.size > max_parties_taken_on { fail Rejection.too_deep }
  :quote_of(id, parties.keys())
}
