// The reposts that are kept for history. Other modules can change them only through these methods.
import server/store
import ./names { Name }
import ./posts { PostId }

const max_reposts_per_account = 10_000

// Where a post or a repost stands in the one order in which they happened. A post is at its own
// number, with an event number of 0, so posts need nothing saved for this. A repost has the number
// of the latest post at the time, and comes after it.
pub data Place { post_number: Int, event_number: Int }

pub Place is Ordered

// Who reposted, and the event number of the repost's place. The row has its post number.
type RepostKey = (Name, Int)
data Repost { id: PostId, post_number: Int }
data RepostIndexes { post: store.Index<(Name, PostId)> }

RepostIndexes is store.Indexes<RepostKey, Repost> {
  fn add_keys(edit self, key: RepostKey, repost: Repost) { @post.add_unique((key.0, repost.id)) }
}

fn place_of(key: RepostKey, repost: Repost) -> Place {
  Place { post_number: repost.post_number, event_number: key.1 }
}

// A repost stays here when its post is deleted, and still counts toward the limit.
pub type Reposts {
  kept: store.Table<RepostKey, Repost, store.InMemory, RepostIndexes> = store.Table(),
}

pub Reposts is store.Tables

pub fn Reposts.new() -> Reposts { Reposts {} }

// ## What's stored, for claims

pub spec fn Reposts.row(self, by: Name, place: Place) -> PostId? {
  repost = try @kept.row((by, place.event_number))
  if repost.post_number == place.post_number { repost.id } else { none }
}

pub spec fn Reposts.has(self, by: Name, id: PostId) -> Bool {
  any place: Place { @row(by, place) == id }
}

// Each repost comes after its post, and none is past `latest`. Each person's keys go in the order
// of their places.
pub spec fn Reposts.are_in_order(self, latest: Place) -> Bool {
  every by: Name, one: Place {
    if @row(by, one) is some(id) {
      Int(id) <= one.post_number <= latest.post_number
        and one.event_number <= latest.event_number
        and every other: Place {
          if @row(by, other) is not none and other.event_number < one.event_number { other < one }
        }
    }
  }
}

spec fn Reposts.is_oldest(self, by: Name, place: Place) -> Bool {
  every other: Place {
    if @row(by, other) is not none { place.event_number <= other.event_number }
  }
}

// These reposts are `before` and one more. The only one that's gone is the oldest of someone who
// had 10,000.
pub spec fn Reposts.extends(self, before: Reposts, by: Name, id: PostId, place: Place) -> Bool {
  is_full = before.kept.count_in(:under(by)) >= 10_000
  every name: Name, other: Place {
    @row(name, other)
      == if name == by and other == place {
        some(id)
      } else if name == by and is_full and before.is_oldest(by, other) {
        none
      } else {
        before.row(name, other)
      }
  }
}

// ## Reading and changing

pub fn Reposts.is_kept(self, by: Name, id: PostId, place: Place) -> Bool {
  @kept.get((by, place.event_number)) == Repost { id, post_number: place.post_number }
}

pub fn Reposts.newest(self, by: Name, before: Place?) -> (Place, PostId)? {
  claim if result is some((place, id)) { @row(by, place) == id }
  claim every other: Place {
    if @row(by, other) is not none
        and (if before is some(end) { other.event_number < end.event_number }) {
      result is some((place, _)) and other.event_number <= place.event_number
    }
  }

  var older = @kept.all().under(by)
  if before is some(place) { older = older.before((by, place.event_number)) }
  (key, repost) = try older.reversed().limit(1).to_list().first()
  (place_of(key, repost), repost.id)
}

// A repost that's repeated keeps its first place.
pub fn Reposts.add(edit self, by: Name, id: PostId, place: Place) {
  claim if (old self).has(by, id) {
    identical(self, old self)
  } else {
    @extends(old self, by, id, place)
  }

  if @kept.find(it => it.post, (by, id)) is some((key, repost)) {
    prove @row(by, place_of(key, repost)) == id
    return
  }

  if @kept.count_under(by) >= max_reposts_per_account {
    (key, oldest) = @kept.all().under(by).limit(1).to_list()[0]
    prove key.0 == by and @row(by, place_of(key, oldest)) is not none
    prove @is_oldest(by, place_of(key, oldest))
    @kept.remove(key)
  }

  @kept.insert((by, place.event_number), Repost { id, post_number: place.post_number })
}

pub fn Reposts.remove(edit self, by: Name, id: PostId) {
  claim every name: Name, place: Place {
    was = (old self).row(name, place)
    @row(name, place) == if name == by and was == id { none } else { was }
  }

  if @kept.find(it => it.post, (by, id)) is some((key, _)) { @kept.remove(key) }
}
