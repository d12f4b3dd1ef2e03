// Who gets a post.
import ./graph { Graph }
import ./names { Name }
import ./posts { Party, Post }

// Whether the post's restrictions let this reader have it, by whatever route it comes.
pub fn may_read(graph: Graph, reader: Name, post: Post) -> Bool {
  post.parties().all(party => allows(graph, party, reader))
}

fn allows(graph: Graph, party: Party, reader: Name) -> Bool {
  not graph.is_blocked(reader, party.name)
    and (not party.is_protected or graph.is_approved(reader, party.name))
}

// Whether a new post is meant for this reader.
pub fn is_addressed_to(graph: Graph, reader: Name, post: Post) -> Bool {
  if not graph.is_following(reader, post.author) { return false }
  if post.link is :reply_to(_, party)
      and reader != post.author
      and not graph.is_following(reader, party.name) {
    return false
  }

  may_read(graph, reader, post)
}

// Whether a repost is meant for this reader.
pub fn is_passed_on_to(graph: Graph, reader: Name, reposter: Name, post: Post) -> Bool {
  graph.is_following(reader, reposter)
    and not graph.is_blocked(reader, reposter)
    and may_read(graph, reader, post)
}
