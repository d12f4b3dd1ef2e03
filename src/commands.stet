// Carries out a signed-in user's requests. Nothing here waits. A command edits a draft of the
// State, which is discarded if the command is refused.
import ./names { Name }
import ./posts { Link, Post }
import ./protocol { Command, Draft, Query, Relation }
import ./rejection { Rejection }
import ./state { State }

// Returns the words that follow OK in the reply.
pub fn answer(state: State, user: Name, query: Query) -> List<Text> {
  names = match query {
    :following => state.graph.following(user)
    :followers => state.graph.followers(user)
    :approved => state.graph.approved_by(user)
    :blocks => state.graph.blocked_by(user)
  }

  names.map(name => "{name}")
}

// Returns the words that follow OK in the reply.
pub fn run(edit state: State, user: Name, command: Command) -> List<Text> {
  match command {
    :relate(relation, other) => relate(edit state, user, relation, other)
    :publish(draft) => return ["{state.publish(compose(state, user, draft))}"]
    :repost(id) => state.repost(user, id)
    :delete(id) => state.delete(user, id)
  }

  []
}

// Whether the command takes something back, which has to work even when the server is full.
pub fn is_retraction(command: Command) -> Bool {
  match command {
    :relate(:unfollow | :unapprove | :block, _) | :delete(_) => true
    :relate(:follow | :approve | :unblock, _) | :publish(_) | :repost(_) => false
  }
}

fn relate(edit state: State, user: Name, relation: Relation, other: Name) {
  if other == user { fail Rejection.yourself }
  if not state.has_account(other) { fail Rejection.no_such_user }
  match relation {
    :follow => state.graph.follow(user, other)
    :unfollow => state.graph.unfollow(user, other)
    :approve => state.graph.set_approval(follower: other, author: user, is_approved: true)
    :unapprove => state.graph.set_approval(follower: other, author: user, is_approved: false)
    :block => state.graph.block(user, other)
    :unblock => state.graph.unblock(user, other)
  }
}

fn compose(state: State, author: Name, draft: Draft) -> Post {
  link: Link = match draft.kind {
    :standalone => :standalone
    :reply_to(id) => :reply_to(id, state.readable_post(author, id).own_party())
    :quote_of(id) => posts.quote_link(id, state.readable_post(author, id))
  }

  Post { author, is_protected: draft.is_protected, link, body: draft.body }
}
