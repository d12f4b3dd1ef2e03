// Goes back through the posts and reposts of the people whom a reader follows, and the replies to
// the reader, newest first. It merges each person's own lists, so it never looks at anyone else's.
import ./events { Event }
import ./feed { Route }
import ./names { Name }
import ./posts { PostId }
import ./reposts { Place }
import ./state { State }

// A reply can come from two sources, and the feed sends it once.
pub type Source = posts_by(Name) | reposts_by(Name) | replies_to(Name)

// A post or a kept repost. The feed decides whether the reader gets it.
pub data Entry { source: Source, place: Place, id: PostId }

pub fn Source.owner(self) -> Name {
  match self {
    :posts_by(name) | :reposts_by(name) | :replies_to(name) => name
  }
}

pub fn Source.route(self) -> Route {
  match self {
    :posts_by(_) | :replies_to(_) => :direct
    :reposts_by(name) => :reposted_by(name)
  }
}

// ## For claims

pub spec fn Entry.event(self) -> Event { feed.event_of(@id, @source.route()) }

// Whether the entry has the place at which it happened. A repost has to be still kept there.
pub spec fn Entry.is_in_place(self, state: State) -> Bool {
  match @source {
    :posts_by(_) | :replies_to(_) => @is_at_own_number()
    :reposts_by(name) => state.reposts.row(name, @place) == @id
  }
}

spec fn Entry.is_at_own_number(self) -> Bool {
  @place.post_number == Int(@id) and @place.event_number == 0
}

// Whether the State has this post or this repost.
pub spec fn Entry.is_kept(self, state: State) -> Bool {
  @is_in_place(state) and match @source {
    :posts_by(author) => state.stored_post(@id)?.author == author
    :replies_to(name) => state.stored_post(@id) is some(post) and post.answers(name)
    :reposts_by(_) => true
  }
}

// Whether its source is one of the reader's. Following someone doesn't bring the replies to them.
pub spec fn Entry.is_followed(self, state: State, reader: Name) -> Bool {
  @source.owner() == reader
    or (@source is not :replies_to(_) and state.graph.has_follow(reader, @source.owner()))
}

// Whether it comes after this place in a walk back through its source.
spec fn Entry.is_before(self, end: Place?) -> Bool {
  if end is some(place) {
    @place < place and match @source {
      :posts_by(_) | :replies_to(_) => @place.post_number < place.post_number
      :reposts_by(_) => @place.event_number < place.event_number
    }
  }
}

spec fn Entry.leads_to(self, other: Entry) -> Bool {
  other == self or (other.source == @source and other.is_before(@place))
}

// Whether the scroll has yet to pass this entry.
pub spec fn Scroll.will_reach(self, entry: Entry) -> Bool {
  (entry.source is not :replies_to(_) and @unmerged.has(entry.source.owner()))
    or any head in @heads.items() { head.leads_to(entry) }
}

// ## Scrolling

pub type Scroll {
  pub readonly reader: Name,
  heads: Heap<Entry> = Heap(),         // The next entry of each source that has one.
  unmerged: List<Name> = [],           // Those whose posts and reposts have yet to join the heads.
  pub readonly openings: Int? = none,  // The graph's count when it last went to the top.
}
  claim is_heap(@heads.items(), is_newer)
  claim every head in @heads.items() { head.source is :reposts_by(_) or head.is_at_own_number() }

pub fn Scroll.new(reader: Name) -> Scroll { Scroll { reader } }

// Goes to the newest entry, unless it can carry on from where it is. What it has passed can become
// due only by an opening, and what has happened since it was at the top goes to the live feed.
pub fn Scroll.start(edit self, state: State) {
  claim @reader == old @reader and @openings == state.graph.openings
  claim if (old @openings) == state.graph.openings {
    identical(self, old self)
  } else if state.is_in_order() {
    every entry: Entry {
      if entry.is_kept(state) and entry.is_followed(state, @reader) { @will_reach(entry) }
    }
  }

  if @openings == state.graph.openings { return }
  @openings = state.graph.openings
  @heads.clear()
  @unmerged = state.graph.following(@reader) + [@reader]
  @add_head(state, :replies_to(@reader), before: none)
}

pub fn Scroll.is_finished(self) -> Bool {
  claim if result {
    every entry: Entry { not @will_reach(entry) }
  }

  @unmerged.is_empty() and @heads.is_empty()
}

// Moves past one entry. The State may have changed since the last step, so this returns none if the
// reader has left the entry's source, or if it's a repost that's no longer kept. The first steps
// return none too, and each merges one person's lists, so that no step is long.
pub fn Scroll.step(edit self, state: State) -> Entry? {
  claim @reader == old @reader and @openings == old @openings
  claim if result is some(found) { found.is_in_place(state) }

  // It passes no entry but the one that it returns, which is the newest of those that were left.
  claim every left: Entry {
    if state.is_in_order()
        and left.is_kept(state)
        and left.is_followed(state, @reader)
        and (old self).will_reach(left) {
      (result == left or @will_reach(left))
        and if result is some(found) { left.place <= found.place }
    }
  }

  if @unmerged.pop() is some(name) {
    @add_head(state, :posts_by(name), before: none)
    @add_head(state, :reposts_by(name), before: none)
    return none
  }

  entry = try @heads.pop(is_newer)
  if not state.graph.is_following(@reader, entry.source.owner()) { return none }
  @add_head(state, entry.source, before: entry.place)
  if entry.source is :reposts_by(name) and not state.reposts.is_kept(name, entry.id, entry.place) {
    return none
  }

  entry
}

fn Scroll.add_head(edit self, state: State, source: Source, before: Place?) {
  claim @reader == old @reader and @openings == old @openings and @unmerged == old @unmerged
  claim every other: Entry {
    if (old self).will_reach(other) or is_left_in(state, source, before, other) {
      @will_reach(other)
    }
  }

  if newest_entry(state, source, before) is some(entry) { @heads.push(entry, is_newer) }
}

fn is_newer(one: Entry, other: Entry) -> Bool { one.place > other.place }

spec fn is_left_in(state: State, source: Source, end: Place?, entry: Entry) -> Bool {
  state.is_in_order() and entry.is_kept(state) and entry.source == source and entry.is_before(end)
}

// If there's a `before`, it's the place of one of this source's entries.
fn newest_entry(state: State, source: Source, before: Place?) -> Entry? {
  claim if result is some(found) { found.is_kept(state) and found.source == source }
  claim every entry: Entry {
    if is_left_in(state, source, before, entry) { result is some(found) and found.leads_to(entry) }
  }

  before_post = before.map(place => PostId(place.post_number))
  match source {
    :posts_by(author) => post_entry(source, try state.newest_post(author, before_post))
    :replies_to(name) => post_entry(source, try state.newest_reply_to(name, before_post))
    :reposts_by(name) => {
      (place, id) = try state.reposts.newest(name, before)
      Entry { source, place, id }
    }
  }
}

fn post_entry(source: Source, id: PostId) -> Entry {
  Entry { source, place: Place { post_number: Int(id), event_number: 0 }, id }
}
