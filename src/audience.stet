// Who gets a post, and who may answer it or pass it on. Both take meeting the post's restrictions,
// except that an author always gets their own.
import ./graph { Graph }
import ./names { Name }
import ./posts { Party, Post }

// ## The rules, for claims

// No block stands between the reader and anyone whose restrictions the post carries.
spec fn respects_blocks(graph: Graph, reader: Name, post: Post) -> Bool {
  every party: Party {
    if post.carries(party) {
      not graph.has_block(reader, party.name) and not graph.has_block(party.name, reader)
    }
  }
}

// Everyone else whose protection the post carries has approved the reader.
spec fn respects_protection(graph: Graph, reader: Name, post: Post) -> Bool {
  every party: Party {
    if post.carries(party) and party.is_protected and party.name != reader {
      graph.has_approval(reader, party.name)
    }
  }
}

pub spec fn meets_restrictions(graph: Graph, reader: Name, post: Post) -> Bool {
  respects_blocks(graph, reader, post) and respects_protection(graph, reader, post)
}

// An author is sent their own post even when they may no longer answer it or pass it on.
pub spec fn is_sendable(graph: Graph, reader: Name, post: Post) -> Bool {
  reader == post.author or meets_restrictions(graph, reader, post)
}

pub spec fn wants_post(graph: Graph, reader: Name, post: Post) -> Bool {
  if reader == post.author or post.answers(reader) { return true }
  graph.has_follow(reader, post.author) and match post.link {
    :reply_to(_, answered) => graph.has_follow(reader, answered.name)
    :standalone | :quote_of(_, _) => true
  }
}

pub spec fn wants_reposts(graph: Graph, reader: Name, reposter: Name) -> Bool {
  (reader == reposter or graph.has_follow(reader, reposter))
    and not graph.has_block(reader, reposter)
    and not graph.has_block(reposter, reader)
}

// ## The decisions

// Whether this reader may reply to the post, repost it or quote it. Even its author may not, if
// someone else's restrictions on it rule them out.
pub fn may_answer_or_pass_on(graph: Graph, reader: Name, post: Post) -> Bool {
  claim result == meets_restrictions(graph, reader, post)

  // Whatever else a post carries, its own author's blocks and protection hold.
  claim if graph.has_block(reader, post.author) or graph.has_block(post.author, reader) {
    not result
  }

  claim if result and post.is_protected and reader != post.author {
    graph.has_approval(reader, post.author)
  }

  post.parties().all(party => allows(graph, party, reader))
}

fn allows(graph: Graph, party: Party, reader: Name) -> Bool {
  not graph.is_blocked(reader, party.name)
    and (not party.is_protected or graph.is_approved(reader, party.name))
}

// Whether the post may be sent to this reader, by whatever route it comes.
pub fn may_receive(graph: Graph, reader: Name, post: Post) -> Bool {
  claim result == is_sendable(graph, reader, post)

  reader == post.author or may_answer_or_pass_on(graph, reader, post)
}

// Whether a new post is meant for this reader.
pub fn is_addressed_to(graph: Graph, reader: Name, post: Post) -> Bool {
  claim result == (wants_post(graph, reader, post) and is_sendable(graph, reader, post))

  is_wanted = match post.link {
    :reply_to(_, answered) => reader == post.author
      or reader == answered.name
      or (graph.is_following(reader, post.author) and graph.is_following(reader, answered.name))
    :standalone | :quote_of(_, _) => graph.is_following(reader, post.author)
  }

  is_wanted and may_receive(graph, reader, post)
}

// Whether a repost is meant for this reader.
pub fn is_passed_on_to(graph: Graph, reader: Name, reposter: Name, post: Post) -> Bool {
  claim result == (wants_reposts(graph, reader, reposter) and is_sendable(graph, reader, post))

  graph.is_following(reader, reposter)
    and not graph.is_blocked(reader, reposter)
    and may_receive(graph, reader, post)
}
