// Goes back through the posts and reposts of the people whom a reader follows, newest first. It
// merges each person's own lists, so it never looks at anyone else's.
import ./feed { Route }
import ./names { Name }
import ./posts { PostId }
import ./reposts { Place }
import ./state { State }

pub type Source = posts_by(Name) | reposts_by(Name)

// A post or a kept repost. The feed decides whether the reader gets it.
pub data Entry { source: Source, place: Place, id: PostId }

pub fn Source.owner(self) -> Name {
  match self {
    :posts_by(name) | :reposts_by(name) => name
  }
}

pub fn Source.route(self) -> Route {
  match self {
    :posts_by(_) => :direct
    :reposts_by(name) => :reposted_by(name)
  }
}

pub type Scroll {
  pub readonly reader: Name,
  heads: Heap<Entry> = Heap(),  // The next entry of each source that has one.
  openings: Int? = none,        // The graph's count when it last went to the top.
}

pub fn Scroll.new(reader: Name) -> Scroll { Scroll { reader } }

// Goes to the newest entry, unless it can carry on from where it is. What it has passed can become
// due only by an opening, and what has happened since it was at the top goes to the live feed.
pub fn Scroll.start(edit self, state: State) {
  if @openings == state.graph.openings { return }
  @openings = state.graph.openings
  @heads.clear()
  for name in state.graph.following(@reader) + [@reader] {
    @add_head(state, :posts_by(name), before: none)
    @add_head(state, :reposts_by(name), before: none)
  }
}

pub fn Scroll.is_finished(self) -> Bool { @heads.is_empty() }

// Moves past one entry. The State may have changed since the last step, so this returns none if the
// reader has left the entry's source, or if it's a repost that's no longer kept.
pub fn Scroll.step(edit self, state: State) -> Entry? {
  entry = try @heads.pop(is_newer)
  if not state.graph.is_following(@reader, entry.source.owner()) { return none }
  @add_head(state, entry.source, before: entry.place)
  if entry.source is :reposts_by(name) and not state.reposts.is_kept(name, entry.id, entry.place) {
    return none
  }

  entry
}

fn Scroll.add_head(edit self, state: State, source: Source, before: Place?) {
  if newest_entry(state, source, before) is some(entry) { @heads.push(entry, is_newer) }
}

fn is_newer(one: Entry, other: Entry) -> Bool { one.place > other.place }

// If there's a `before`, it's the place of one of this source's entries.
fn newest_entry(state: State, source: Source, before: Place?) -> Entry? {
  match source {
    :posts_by(author) => {
      id = try state.newest_post(author, before.map(place => PostId(place.post_number)))
      Entry { source, place: Place { post_number: Int(id), event_number: 0 }, id }
    }
    :reposts_by(name) => {
      (place, id) = try state.reposts.newest(name, before)
      Entry { source, place, id }
    }
  }
}
