// Every reason to refuse a command, for the claims in commands.stet. The limits are README.md's,
// and are written out again here so that a slip in one of the code's constants fails the proof.
import ../audience
import ../graph { Graph }
import ../names { Name }
import ../posts { Party, Post, PostId }
import ../protocol { Command, DraftKind, Relation }
import ../rejection { Rejection }
import ../state { State }

// Returns none if the command has to be accepted.
pub spec fn reason(state: State, user: Name, command: Command) -> Rejection? {
  match command {
    :relate(_, other) if other == user => :yourself
    :relate(_, other) if not state.is_signed_up(other) => :no_such_user
    :relate(relation, other) => against_relation(state.graph, user, relation, other)
    :publish(draft) => against_post(state, user, draft.kind)
    :repost(id) => if is_missing_or_restricted(state, user, id) { :no_such_post } else { none }
    :unrepost(_) => none
    :delete(id) => if state.stored_post(id)?.author == user { none } else { :no_such_post }
  }
}

spec fn against_relation(graph: Graph, user: Name, relation: Relation, other: Name) -> Rejection? {
  match relation {
    :follow if graph.has_block(user, other) or graph.has_block(other, user) => :blocked
    :follow if not graph.has_follow(user, other) and graph.follow_count(user) >= 10_000 =>
      :over_quota
    :approve | :unapprove if not graph.has_follow(other, user) => :not_a_follower
    :block if not graph.has_block(user, other) and graph.block_count(user) >= 10_000 => :over_quota
    else => none
  }
}

spec fn against_post(state: State, user: Name, kind: DraftKind) -> Rejection? {
  match kind {
    :reply_to(id) | :quote_of(id) if is_missing_or_restricted(state, user, id) => :no_such_post
    :quote_of(id) if state.stored_post(id) is some(quoted) and chain_size(quoted) > 100 => :too_deep
    :reply_to(id) if state.stored_post(id) is some(parent) and thread_size(parent) > 100 =>
      :too_deep
    else => if state.post_count(user) >= 50_000 { :over_quota } else { none }
  }
}

spec fn is_missing_or_restricted(state: State, user: Name, id: PostId) -> Bool {
  post = state.stored_post(id) else return true
  not audience.meets_restrictions(state.graph, user, post)
}

// How many different parties a quotation of this post would quote.
spec fn chain_size(post: Post) -> Int { Set.of(post.parties()).size }

// How many a reply to it would take on: its author, and everyone whose protection it carries.
spec fn thread_size(post: Post) -> Int {
  author = Party { name: post.author, is_protected: post.is_protected }
  Set.of(post.parties().filter(party => party == author or party.is_protected)).size
}
