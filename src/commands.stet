// Carries out a signed-in user's requests. Nothing here waits. A command edits a draft of the
// State, which is discarded if the command is refused.
import ./audience
import ./for_proofs/refusals
import ./graph { Graph }
import ./names { Name }
import ./posts { Party, Post, PostId }
import ./protocol { Command, Draft, Query, Relation }
import ./rejection { Rejection }
import ./reposts { Place }
import ./state { State }

// Returns the words that follow OK in the response.
pub fn listing(state: State, user: Name, query: Query) -> List<Text> {
  // A listing has just the asker's own relations, all of them, in order and once each.
  claim every name: Name {
    result.has(name) == is_listed(state.graph, user, query, name)
  }

  claim every word in result { Name.of(word) is not none }
  claim every i in 1..result.size { result[i - 1] < result[i] }

  names = match query {
    :following => state.graph.following(user)
    :followers => state.graph.followers(user)
    :approved => state.graph.approved_by(user)
    :blocks => state.graph.blocked_by(user)
  }

  names.map(name => "{name}")
}

spec fn is_listed(graph: Graph, user: Name, query: Query, name: Name) -> Bool {
  match query {
    :following => graph.has_follow(user, name)
    :followers => graph.has_follow(name, user)
    :approved => graph.has_approval(name, user)
    :blocks => graph.has_block(user, name)
  }
}

// Returns the words that follow OK in the response.
pub fn run(edit state: State, user: Name, command: Command) -> List<Text> {
  spec before = old state

  // A command is accepted unless there's a reason to refuse it, and then that reason is given.
  claim match refusals.reason(before, user, command) {
    none => succeeds
    some(reason) => fails reason
  }

  claim if succeeds { is_confirmation(result, before, command) }

  // A block is made or lifted only by its owner's command.
  claim if succeeds {
    every blocker: Name, target: Name {
      state.graph.has_block(blocker, target)
        == if blocker == user and command == :relate(:block, target) {
          true
        } else if blocker == user and command == :relate(:unblock, target) {
          false
        } else {
          before.graph.has_block(blocker, target)
        }
    }
  }

  // Only a reader can start their follow. It lasts until they end it, or either blocks the other.
  claim if succeeds {
    every reader: Name, author: Name {
      state.graph.has_follow(reader, author)
        == if user == reader and command == :relate(:follow, author) {
          true
        } else {
          before.graph.has_follow(reader, author) and not ends_follow(user, command, reader, author)
        }
    }
  }

  // Only an author can approve a follower. That lasts until they end it, or the follow ends.
  claim if succeeds {
    every reader: Name, author: Name {
      state.graph.has_approval(reader, author)
        == if user == author and command == :relate(:approve, reader) {
          true
        } else if user == author and command == :relate(:unapprove, reader) {
          false
        } else {
          before.graph.has_approval(reader, author)
            and not ends_follow(user, command, reader, author)
        }
    }
  }

  // After a block, neither is approved by the other, so lifting it lets no protected post through.
  claim if succeeds and command is :relate(:block, other) {
    not state.graph.has_approval(user, other) and not state.graph.has_approval(other, user)
  }

  // A refused command changes nothing, even before its draft is discarded.
  claim if fails { identical(state, before) }

  // A post is added only as its author wrote it, and otherwise changes only if they delete it.
  claim every id: PostId {
    match (before.stored_post(id), state.stored_post(id)) {
      (none, none) => true
      (none, some(post)) => command is :publish(draft) and is_as_drafted(before, user, draft, post)
      (some(post), none) => post.author == user and command == :delete(id)
      (some(post), some(kept)) => kept == post
    }
  }

  // An author's deletion always works.
  claim if command is :delete(id) and before.stored_post(id) is some(post) and post.author == user {
    succeeds and state.stored_post(id) is none
  }

  // Only its maker's command can add a repost or take it away.
  claim every by: Name, place: Place {
    if by != user or command is not :repost(_) | :unrepost(_) {
      state.reposts.row(by, place) == before.reposts.row(by, place)
    }
  }

  // A new repost is kept, after the latest post. One that's repeated stays where it was.
  claim if succeeds and command is :repost(id) {
    place = Place { post_number: before.last_post_number, event_number: state.events.end }
    if before.reposts.has(user, id) {
      identical(state.reposts, before.reposts)
    } else {
      state.reposts.extends(before.reposts, user, id, place)
    }
  }

  // Undoing a repost takes away that one, and no other.
  claim if command is :unrepost(id) {
    every place: Place {
      was = before.reposts.row(user, place)
      state.reposts.row(user, place) == if was == id { none } else { was }
    }
  }

  claim if before.is_in_order() { state.is_in_order() }

  // History relies on this count to tell it of any change that could open an older post.
  claim state.graph.openings >= before.graph.openings
  claim if state.graph.openings == before.graph.openings {
    state.graph.opens_nothing_since(before.graph)
  }

  // The feeds are told of each post, repost and deletion, and of nothing else.
  claim state.is_logged_since(before)
  spec is_news = command is :publish(_) | :repost(_) | :delete(_)
  claim if succeeds {
    state.events.end == before.events.end + if is_news { 1 } else { 0 }
  }

  claim if succeeds and is_news {
    match state.events.row(before.events.end) {
      some(:published(id)) => command is :publish(_)
        and Int(id) == before.last_post_number + 1
        and before.stored_post(id) is none
        and state.stored_post(id) is not none
      some(:reposted(id, by)) => command == :repost(id)
        and by == user
        and before.stored_post(id) is some(post)
        and audience.meets_restrictions(before.graph, user, post)
      some(:deleted(id)) => command == :delete(id) and state.stored_post(id) is none
      none => false
    }
  }

  match command {
    :relate(relation, other) => relate(edit state, user, relation, other)
    :publish(draft) => return ["{state.publish(compose(state, user, draft))}"]
    :repost(id) => state.repost(user, id)
    :unrepost(id) => state.unrepost(user, id)
    :delete(id) => state.delete(user, id)
  }

  []
}

// Returns false if the command is a reply that's over the limit. It counts one that isn't.
pub fn admit_under_reply_limit(
  edit state: State,
  user: Name,
  command: Command,
  now: MonotonicTime,
) -> Bool {
  :publish(Draft { kind: :reply_to(id), .. }) = command else return true
  state.reply_limit.admit(state.graph, user, state.post_to_answer_or_pass_on(user, id).author, now)
}

// Whether the command takes something back, which has to work even when the server is full.
pub fn is_retraction(command: Command) -> Bool {
  match command {
    :relate(:unfollow | :unapprove | :block, _) | :unrepost(_) | :delete(_) => true
    :relate(:follow | :approve | :unblock, _) | :publish(_) | :repost(_) => false
  }
}

fn relate(edit state: State, user: Name, relation: Relation, other: Name) {
  if other == user { fail Rejection.yourself }
  if not state.has_account(other) { fail Rejection.no_such_user }
  match relation {
    :follow => state.graph.follow(user, other)
    :unfollow => state.graph.unfollow(user, other)
    :approve => state.graph.set_approval(follower: other, author: user, is_approved: true)
    :unapprove => state.graph.set_approval(follower: other, author: user, is_approved: false)
    :block => state.graph.block(user, other)
    :unblock => state.graph.unblock(user, other)
  }
}

// An OK says nothing but the id of a new post.
pub spec fn is_confirmation(words: [Text], before: State, command: Command) -> Bool {
  if command is not :publish(_) { return words.is_empty() }
  words.size == 1 and words[0] == signed_decimal(before.last_post_number + 1)
}

spec fn ends_follow(user: Name, command: Command, reader: Name, author: Name) -> Bool {
  (user == reader and command == :relate(:unfollow, author))
    or (user == reader and command == :relate(:block, author))
    or (user == author and command == :relate(:block, reader))
}

// The author of a reply or a quotation meets the restrictions of the post that it refers to. A
// quotation carries all of those. A reply carries those of that post's author, and all of its
// protections.
spec fn is_as_drafted(state: State, author: Name, draft: Draft, post: Post) -> Bool {
  is_linked = match draft.kind {
    :standalone => post.link is :standalone
    :reply_to(id) => state.stored_post(id) is some(parent)
      and audience.meets_restrictions(state.graph, author, parent)
      and post.link is :reply_to(linked, answered)
      and linked == id
      and answered == Party { name: parent.author, is_protected: parent.is_protected }
      and every party: Party {
        post.carries(party)
          == (party == Party { name: author, is_protected: draft.is_protected }
            or party == answered
            or (party.is_protected and parent.carries(party)))
      }
    :quote_of(id) => state.stored_post(id) is some(quoted)
      and audience.meets_restrictions(state.graph, author, quoted)
      and post.link is :quote_of(linked, parties)
      and linked == id
      and every party: Party { parties.has(party) == quoted.carries(party) }
  }

  is_linked
    and (draft.kind is :reply_to(_) or post.inherited.is_empty())
    and post.author == author
    and post.is_protected == draft.is_protected
    and post.body == draft.body
}

fn compose(state: State, author: Name, draft: Draft) -> Post {
  claim if succeeds { is_as_drafted(state, author, draft, result) }

  var post = Post { author, is_protected: draft.is_protected, body: draft.body }
  match draft.kind {
    :standalone => {}
    :reply_to(id) => {
      parent = state.post_to_answer_or_pass_on(author, id)
      post.link = :reply_to(id, parent.own_party())
      post.inherited = posts.inherited_from(parent)
    }
    :quote_of(id) => post.link = posts.quote_link(id, state.post_to_answer_or_pass_on(author, id))
  }

  post
}
