// Who gets a post.
import ./graph { Graph }
import ./names { Name }
import ./posts { Post }

// Whether a new post is meant for this reader.
pub fn is_addressed_to(graph: Graph, reader: Name, post: Post) -> Bool {
  graph.is_following(reader, post.author)
}
