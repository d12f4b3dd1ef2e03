// Proves who is sent a reply, whatever commands come after it.
import ../audience
import ../commands
import ../feed { Feed, shows }
import ../names { Name }
import ../posts { PostId }
import ../protocol { Draft }
import ../state { State }
import ./steps { UserCommand }

// This goes by who wrote the post that REPLY named, even if that's deleted later. That person gets
// the reply whoever they follow, live or in history, unless a block or a protection rules it out.
// Anyone else who gets it wrote it, or follows both parties.
pub fn reply_reaches_the_person_answered_and_no_stranger(
  edit state: State,
  author: Name,
  draft: Draft,
  steps: [UserCommand],
  edit feed: Feed,
  is_live: Bool,
) -> ProofOnly<Bool> fails nothing {
  claim result

  :reply_to(question) = draft.kind else return proof_only(true)
  asker = state.post(question)?.author else return proof_only(true)
  _ = commands.run(edit state, author, :publish(draft)) catch _ { return proof_only(true) }
  id = PostId(state.last_post_number)
  for step in steps {
    invariant is_between(state, id, author, asker)

    run_step(edit state, step, id, author, asker)
  }

  reply = state.post(id) else return proof_only(true)
  spec reader = feed.reader
  spec was_new = not feed.has_had(id)
  is_next = feed.position < state.events.end and state.events.at(feed.position) == :published(id)
  if is_live and not is_next { return proof_only(true) }
  notices = (if is_live { feed.advance(state) } else { feed.recall(state, id, :direct) }) catch _ {
    return proof_only(true)
  }

  spec copies = notices.count(notice => shows(notice, id))
  spec follows_both =
    state.graph.has_follow(reader, author) and state.graph.has_follow(reader, asker)
  proof_only(
    if reader == asker {
      copies == if was_new and audience.is_sendable(state.graph, asker, reply) { 1 } else { 0 }
    } else {
      copies == 0 or reader == author or follows_both
    }
  )
}

// The id has been used, and is that of the author's reply to the asker, unless that's deleted.
spec fn is_between(state: State, id: PostId, author: Name, asker: Name) -> Bool {
  Int(id) <= state.last_post_number
    and if state.stored_post(id) is some(post) { post.author == author and post.answers(asker) }
}

fn run_step(edit state: State, step: UserCommand, id: PostId, author: Name, asker: Name) {
  claim if is_between(old state, id, author, asker) { is_between(state, id, author, asker) }

  _ = commands.run(edit state, step.user, step.command) catch _ {}
}
