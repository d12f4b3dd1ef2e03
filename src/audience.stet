// Who gets a post.
import ./graph { Graph }
import ./names { Name }
import ./posts { Post }

// Whether the post's restrictions let this reader have it, by whatever route it comes.
pub fn may_read(graph: Graph, reader: Name, post: Post) -> Bool {
  not graph.is_blocked(reader, post.author)
    and (not post.is_protected or graph.is_approved(reader, post.author))
}

// Whether a new post is meant for this reader.
pub fn is_addressed_to(graph: Graph, reader: Name, post: Post) -> Bool {
  graph.is_following(reader, post.author) and may_read(graph, reader, post)
}
