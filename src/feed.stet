// One session's view of the site. Each session reads the shared event log at its own pace, and
// judges an event just before sending it. So a slow reader holds nobody up, and has no queue in
// which a post could wait after it has stopped being theirs to see.
import ./audience
import ./events { Event }
import ./names { Name }
import ./posts { Post, PostId }
import ./state { State }

// A session has to remember each post that it was sent, so it ends after this many.
const max_received = 100_000

// Something to push to the reader.
pub type Notice = post(id: PostId, post: Post, route: Route) | withdrawal(id: PostId)

// How a post came to the reader.
pub type Route = direct | reposted_by(Name) | quoted_in(PostId)

// Why a feed can't go on. The client gets "BYE" and the case's name.
pub type FeedEnd = too_slow | session_full

type Standing = shown | withdrawn

pub type Feed {
  pub readonly reader: Name,
  pub readonly position: Int,  // The next event to look at.
  received: Map<PostId, Standing> = Map(),
}

// A feed starts from now.
pub fn Feed.new(reader: Name, state: State) -> Feed {
  claim result.reader == reader
    and result.position == state.events.end
    and result.received.is_empty()

  Feed { reader, position: state.events.end }
}

pub spec fn shows(notice: Notice, id: PostId) -> Bool {
  notice is :post(shown, _, _) and shown == id
}

pub spec fn withdraws(notice: Notice, id: PostId) -> Bool {
  notice is :withdrawal(gone) and gone == id
}

pub spec fn Feed.has_had(self, id: PostId) -> Bool { @received.has(id) }
pub spec fn Feed.has_withdrawn(self, id: PostId) -> Bool { @received.get(id) == some(:withdrawn) }
pub spec fn Feed.post_count(self) -> Int { @received.size }

// The event that would bring a post live, by this route.
pub spec fn event_of(id: PostId, route: Route) -> Event {
  if route is :reposted_by(reposter) { :reposted(id, reposter) } else { :published(id) }
}

// Whether the event's own post belongs in the reader's feed, even if they've had it already.
pub spec fn is_due(state: State, reader: Name, event: Event) -> Bool {
  match event {
    :published(id) => state.stored_post(id) is some(post)
      and audience.wants_post(state.graph, reader, post)
      and audience.is_sendable(state.graph, reader, post)
    :reposted(id, reposter) => state.stored_post(id) is some(post)
      and audience.wants_reposts(state.graph, reader, reposter)
      and audience.is_sendable(state.graph, reader, post)
    :deleted(_) => false
  }
}

// Whether that post is this one, and is both due and new to this feed.
spec fn Feed.is_brought(self, state: State, event: Event, id: PostId) -> Bool {
  event is :published(own) | :reposted(own, _)
    and own == id
    and is_due(state, @reader, event)
    and not @received.has(id)
}

// Whether the event brings a quotation of this post, and so the post too.
spec fn Feed.is_brought_along(self, state: State, event: Event, id: PostId) -> Bool {
  quotation = match event {
    :published(published) => published
    :reposted(reposted, _) => reposted
    :deleted(_) => return false
  }

  @is_brought(state, event, quotation)
    and state.stored_post(quotation)?.link is some(:quote_of(quoted, _))
    and quoted == id
    and @is_new_and_sendable(state, id)
}

spec fn Feed.is_new_and_sendable(self, state: State, id: PostId) -> Bool {
  not @received.has(id)
    and state.stored_post(id) is some(post)
    and audience.is_sendable(state.graph, @reader, post)
}

// Moves past one event, and returns what the reader is to be sent because of it.
pub fn Feed.advance(edit self, state: State) -> List<Notice> fails FeedEnd {
  require @position < state.events.end

  spec before = old self
  spec next_event = state.events.row(before.position)

  claim @reader == before.reader
  claim if next_event is none {
    fails :too_slow
  } else if before.received.size >= 100_000 {
    fails :session_full
  } else {
    succeeds
  }

  claim if fails { identical(self, before) } else { @position == before.position + 1 }

  // Whatever the event, nothing is sent that's deleted, and nobody else's post is sent across a
  // block or without approval.
  claim if succeeds {
    every notice in result {
      if notice is :post(id, post, _) {
        state.stored_post(id) == post and audience.is_sendable(state.graph, @reader, post)
      }
    }
  }

  // The reader is sent one copy of each post that the event brings, and nothing else.
  claim if succeeds and next_event is some(event) {
    every id: PostId {
      result.count(notice => shows(notice, id))
        == if before.is_brought(state, event, id) or before.is_brought_along(state, event, id) {
          1
        } else {
          0
        }
    }
  }

  // Nothing keeps the reader's own new post from them.
  claim if succeeds and next_event is some(:published(id)) {
    @has_had(id) or state.stored_post(id)?.author != @reader
  }

  // Each post is marked with the way that it really came. One that comes with a quotation is just
  // before that quotation.
  claim if succeeds {
    every i, notice in result {
      if notice is :post(id, _, route) {
        match route {
          :direct => next_event == some(:published(id))
          :reposted_by(reposter) => next_event == some(:reposted(id, reposter))
          :quoted_in(quotation) => result.get(i + 1) is some(:post(next_id, next, _))
            and next_id == quotation
            and next.link is :quote_of(quoted, _)
            and quoted == id
        }
      }
    }
  }

  // A reader never gets a quotation ahead of the post that it quotes, if they may have that post.
  // That goes one step down a chain, and no further.
  claim if succeeds {
    every i, notice in result {
      if notice is :post(_, post, route)
          and route is not :quoted_in(_)
          and post.link is :quote_of(quoted, _)
          and before.is_new_and_sendable(state, quoted) {
        result[..=i].any(earlier => shows(earlier, quoted))
      }
    }
  }

  // A deleted post is withdrawn if, and only if, this session has it on show.
  claim if succeeds {
    every id: PostId {
      result.count(notice => withdraws(notice, id))
        == if next_event == some(:deleted(id)) and before.received.get(id) == some(:shown) {
          1
        } else {
          0
        }
    }
  }

  // The feed remembers just what it has sent, and never forgets. So nothing is sent twice.
  claim if succeeds {
    every id: PostId {
      if result.any(notice => shows(notice, id)) {
        not before.received.has(id) and @received.get(id) == some(:shown)
      } else if result.any(notice => withdraws(notice, id)) {
        @received.get(id) == some(:withdrawn)
      } else {
        @received.get(id) == before.received.get(id)
      }
    }
  }

  event = state.events.at(@position) else fail FeedEnd.too_slow
  if @received.size >= max_received { fail FeedEnd.session_full }
  @position += 1
  match event {
    :published(id) => @offer(state, id, :direct)
    :reposted(id, reposter) => @offer(state, id, :reposted_by(reposter))
    :deleted(id) => @withdraw(id)
  }
}

// Returns what the reader is to be sent for an entry in their history, which is judged just as if
// it were happening now. That's nothing, or else ends with the entry's own post.
pub fn Feed.recall(edit self, state: State, id: PostId, route: Route) -> List<Notice>
    fails FeedEnd {
  require route is not :quoted_in(_)

  spec before = old self
  spec event = event_of(id, route)
  spec is_sent = before.is_brought(state, event, id)

  claim @reader == before.reader and @position == before.position
  claim if is_sent and before.received.size >= 100_000 { fails :session_full } else { succeeds }
  claim if fails { identical(self, before) }

  // The reader is sent one copy of each post that the event would bring live, and nothing else.
  claim if succeeds {
    every other: PostId {
      result.count(notice => shows(notice, other))
        == if before.is_brought(state, event, other)
            or before.is_brought_along(state, event, other) {
              1
            } else {
              0
            }
    }
  }

  // The entry's own post is last, and only the post that it quotes can come before it.
  claim if succeeds {
    match result {
      [] => not is_sent
      [:post(own, _, via)] => is_sent and own == id and via == route
      [:post(_, _, :quoted_in(quotation)), :post(own, _, via)] =>
        is_sent and quotation == id and own == id and via == route
      else => false
    }
  }

  // Whatever the entry, nothing is sent that's deleted, and nobody else's post is sent across a
  // block or without approval.
  claim if succeeds {
    every notice in result {
      notice is :post(shown, post, _)
        and state.stored_post(shown) == post
        and audience.is_sendable(state.graph, @reader, post)
    }
  }

  // What's sent counts as shown.
  claim if succeeds {
    every other: PostId {
      if result.any(notice => shows(notice, other)) {
        not before.received.has(other) and @received.get(other) == some(:shown)
      } else {
        @received.get(other) == before.received.get(other)
      }
    }
  }

  if @received.size >= max_received and @post_to_show(state, id, route) is not none {
    fail FeedEnd.session_full
  }

  @offer(state, id, route)
}

// Shows a post if it's due and new. A quotation is preceded by the post that it quotes, if that's
// new and sendable.
fn Feed.offer(edit self, state: State, id: PostId, route: Route) -> List<Notice> {
  post = @count_as_shown(state, id, route) else return []
  var notices = List<Notice>()
  if post.link is :quote_of(quoted_id, _)
      and @count_as_shown(state, quoted_id, :quoted_in(id)) is some(quoted) {
    notices.push(:post(quoted_id, quoted, :quoted_in(id)))
  }

  notices.push(:post(id, post, route))
  notices
}

// Returns the post if it's to be shown, and remembers that it was.
fn Feed.count_as_shown(edit self, state: State, id: PostId, route: Route) -> Post? {
  post = try @post_to_show(state, id, route)
  @received[id] = :shown
  post
}

// Returns the post if it's new to this session and the reader is in its audience.
fn Feed.post_to_show(self, state: State, id: PostId, route: Route) -> Post? {
  if @received.has(id) { return none }
  post = try state.post(id)  // It may have been deleted before this reader got to it.
  is_in_audience = match route {
    :direct => audience.is_addressed_to(state.graph, @reader, post)
    :reposted_by(reposter) => audience.is_passed_on_to(state.graph, @reader, reposter, post)
    :quoted_in(_) => audience.may_receive(state.graph, @reader, post)
  }

  if is_in_audience { post } else { none }
}

// The posts that the reader has on show, and that have been deleted.
pub fn Feed.deleted_on_show(self, state: State) -> List<PostId> {
  claim every id: PostId {
    result.has(id) == (@received.get(id) == some(:shown) and state.stored_post(id) is none)
  }

  @received.keys().filter(id => @received.get(id) is some(:shown) and not state.has_post(id))
}

// This goes by what the reader was sent, whoever they follow now.
pub fn Feed.withdraw(edit self, id: PostId) -> List<Notice> {
  if @received.get(id) is not some(:shown) { return [] }
  @received[id] = :withdrawn
  [:withdrawal(id)]
}
