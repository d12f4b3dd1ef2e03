// One session's view of the site. Each session reads the shared event log at its own pace, and
// judges an event just before sending it. So a slow reader holds nobody up, and has no queue in
// which a post could wait after it has stopped being theirs to see.
import ./audience
import ./names { Name }
import ./posts { Post, PostId }
import ./state { State }

// Something to push to the reader.
pub type Notice = post(id: PostId, post: Post)

// Why a feed can't go on. The client gets "BYE" and the case's name.
pub type FeedEnd = too_slow

pub type Feed {
  pub readonly reader: Name,
  pub readonly position: Int,  // The next event to look at.
}

// A feed starts from now.
pub fn Feed.new(reader: Name, state: State) -> Feed { Feed { reader, position: state.events.end } }

// Moves past one event, and returns what the reader is to be sent because of it.
pub fn Feed.advance(edit self, state: State) -> List<Notice> fails FeedEnd {
  require @position < state.events.end

  event = state.events.at(@position) else fail FeedEnd.too_slow
  @position += 1
  match event {
    :published(id) => {
      post = state.post(id) else return []
      if audience.is_addressed_to(state.graph, @reader, post) { [:post(id, post)] } else { [] }
    }
  }
}
