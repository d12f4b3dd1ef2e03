// Proves that whatever is said in answer to a protected post stays among its author's approved
// followers, whatever commands come after it.
import ../commands
import ../feed { Feed }
import ../names { Name }
import ../posts { Party, PostId }
import ../protocol { Draft }
import ../scroll { Entry }
import ../state { State }
import ./steps { UserCommand }

// The thread is the protected post, and each reply to or quotation of a post in the thread, even if
// that's deleted later. A feed shows anyone else whom the author hasn't approved only what they
// wrote themselves, either live or for an entry of history.
pub fn protected_thread_stays_protected(
  edit state: State,
  author: Name,
  first: Draft,
  steps: [UserCommand],
  edit feed: Feed,
  entry: Entry?,
) -> ProofOnly<Bool> fails nothing {
  claim result

  if not first.is_protected { return proof_only(true) }
  _ = commands.run(edit state, author, :publish(first)) catch _ { return proof_only(true) }
  var thread = Set.of([PostId(state.last_post_number)])
  for step in steps {
    invariant is_protected_by(state, thread, author)

    run_step(edit state, edit thread, step, author)
  }

  notices = match entry {
    some(past) => feed.recall(state, past.id, past.source.route())
    none if feed.position < state.events.end => feed.advance(state)
    none => []
  } catch _ {
    return proof_only(true)
  }

  spec shows_thread = notices.any(
    notice => notice is :post(id, post, _) and thread.has(id) and post.author != feed.reader
  )
  spec is_approved = feed.reader == author or state.graph.has_approval(feed.reader, author)
  proof_only(not shows_thread or is_approved)
}

// The thread's ids have all been used, and its remaining posts carry the author's protection.
spec fn is_protected_by(state: State, thread: Set<PostId>, author: Name) -> Bool {
  every id in thread {
    Int(id) <= state.last_post_number
      and if state.stored_post(id) is some(post) {
        post.carries(Party { name: author, is_protected: true })
      }
  }
}

fn run_step(edit state: State, edit thread: Set<PostId>, step: UserCommand, author: Name) {
  claim if is_protected_by(old state, old thread, author) { is_protected_by(state, thread, author) }

  _ = commands.run(edit state, step.user, step.command) catch _ { return }
  if step.command is :publish(draft)
      and draft.kind is :reply_to(id) | :quote_of(id)
      and thread.has(id) {
    _ = thread.add(PostId(state.last_post_number))
  }
}
