// Proves that no response gives away a post that's hidden from the asker, or what other people have
// done among themselves. Each function makes a request twice, on either side of a secret change,
// and compares the responses.
import ../audience
import ../commands
import ../names { Name }
import ../posts { Post, PostId }
import ../protocol { Command, Query, Relation }
import ../rejection { Rejection }
import ../state { State }
import ./refusals

type Response = accepted(words: List<Text>) | refused(Rejection)

fn response_to(state: State, user: Name, command: Command) -> Response {
  claim match refusals.reason(state, user, command) {
    some(reason) => result == :refused(reason)
    none => result is :accepted(words) and commands.is_confirmation(words, state, command)
  }

  var draft = copy state

  // allow(lost-edit): only the response matters.
  :accepted(commands.run(edit draft, user, command) catch reason { return :refused(reason) })
}

// Someone else's post whose restrictions rule the user out can't be told from a deleted one.
pub fn hidden_post_changes_no_response(
  edit state: State,
  user: Name,
  command: Command,
  query: Query,
  id: PostId,
) -> ProofOnly<Bool> fails nothing {
  claim result

  post = state.post(id) else return proof_only(true)
  if post.author == user { return proof_only(true) }
  spec is_hidden = not audience.meets_restrictions(state.graph, user, post)

  spec was = state
  (response, listing) = (response_to(state, user, command), commands.listing(state, user, query))
  state.delete(post.author, id) catch _ { return proof_only(false) }

  // The user's own quota is untouched, so every reason to refuse is as it was.
  prove state.post_count(user) == was.post_count(user)
  prove if is_hidden {
    refusals.reason(state, user, command) == refusals.reason(was, user, command)
  }

  is_same = response == response_to(state, user, command)
    and listing == commands.listing(state, user, query)
  proof_only(not is_hidden or is_same)
}

// A follow, an approval or a block between two other people makes no difference to a command.
pub fn others_relation_changes_no_response(
  edit state: State,
  user: Name,
  command: Command,
  one: Name,
  relation: Relation,
  other: Name,
) -> Bool fails nothing {
  claim result

  if user == one or user == other { return true }
  spec was = state
  before = response_to(state, user, command)
  _ = commands.run(edit state, one, :relate(relation, other)) catch _ { return true }

  // Each thing that a response to this user depends on is as it was.
  prove state.graph.follow_count(user) == was.graph.follow_count(user)
  prove state.graph.block_count(user) == was.graph.block_count(user)
  prove state.post_count(user) == was.post_count(user)
  prove state.last_post_number == was.last_post_number
  prove every name: Name { state.is_signed_up(name) == was.is_signed_up(name) }
  prove every id: PostId { state.stored_post(id) == was.stored_post(id) }
  prove every post: Post {
    audience.meets_restrictions(state.graph, user, post)
      == audience.meets_restrictions(was.graph, user, post)
  }

  prove refusals.reason(state, user, command) == refusals.reason(was, user, command)
  before == response_to(state, user, command)
}

// Nor does it make any to a listing.
pub fn others_relation_changes_no_listing(
  edit state: State,
  user: Name,
  query: Query,
  one: Name,
  relation: Relation,
  other: Name,
) -> Bool fails nothing {
  claim result

  if user == one or user == other { return true }
  before = commands.listing(state, user, query)
  _ = commands.run(edit state, one, :relate(relation, other)) catch _ { return true }
  after = commands.listing(state, user, query)
  prove every word in before { after.has(word) }
  prove every word in after { before.has(word) }
  proof same_members_sorted(before, after, (a, b) => a < b)
  before == after
}
