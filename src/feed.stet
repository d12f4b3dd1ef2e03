// One session's view of the site. Each session reads the shared event log at its own pace, and
// judges an event just before sending it. So a slow reader holds nobody up, and has no queue in
// which a post could wait after it has stopped being theirs to see.
import ./audience
import ./names { Name }
import ./posts { Post, PostId }
import ./state { State }

// A session has to remember each post that it was sent, so it ends after this many.
const max_received = 100_000

// Something to push to the reader.
pub type Notice = post(id: PostId, post: Post, route: Route) | withdrawal(id: PostId)

// How a post came to the reader.
pub type Route = direct | reposted_by(Name) | quoted_in(PostId)

// Why a feed can't go on. The client gets "BYE" and the case's name.
pub type FeedEnd = too_slow | session_full

type Standing = shown | withdrawn

pub type Feed {
  pub readonly reader: Name,
  pub readonly position: Int,  // The next event to look at.
  received: Map<PostId, Standing> = Map(),
}

// A feed starts from now.
pub fn Feed.new(reader: Name, state: State) -> Feed { Feed { reader, position: state.events.end } }

// Moves past one event, and returns what the reader is to be sent because of it.
pub fn Feed.advance(edit self, state: State) -> List<Notice> fails FeedEnd {
  require @position < state.events.end

  event = state.events.at(@position) else fail FeedEnd.too_slow
  if @received.size >= max_received { fail FeedEnd.session_full }
  @position += 1
  match event {
    :published(id) => @offer(state, id, :direct)
    :reposted(id, reposter) => @offer(state, id, :reposted_by(reposter))
    :deleted(id) => @withdraw(id)
  }
}

// Shows a post if it's due. A quotation is preceded by the post that it quotes, if that's due too.
fn Feed.offer(edit self, state: State, id: PostId, route: Route) -> List<Notice> {
  post = @admit(state, id, route) else return []
  var notices = List<Notice>()
  if post.link is :quote_of(quoted_id, _)
      and @admit(state, quoted_id, :quoted_in(id)) is some(quoted) {
    notices.push(:post(quoted_id, quoted, :quoted_in(id)))
  }

  notices.push(:post(id, post, route))
  notices
}

// Returns the post and counts it as shown, if it's new to this session and the reader is in its
// audience.
fn Feed.admit(edit self, state: State, id: PostId, route: Route) -> Post? {
  if @received.has(id) { return none }
  post = try state.post(id)  // It may have been deleted before this reader got to it.
  is_in_audience = match route {
    :direct => audience.is_addressed_to(state.graph, @reader, post)
    :reposted_by(reposter) => audience.is_passed_on_to(state.graph, @reader, reposter, post)
    :quoted_in(_) => audience.may_read(state.graph, @reader, post)
  }

  if not is_in_audience { return none }
  @received[id] = :shown
  post
}

// This goes by what the reader was sent, whoever they follow now.
fn Feed.withdraw(edit self, id: PostId) -> List<Notice> {
  if @received.get(id) is not some(:shown) { return [] }
  @received[id] = :withdrawn
  [:withdrawal(id)]
}
