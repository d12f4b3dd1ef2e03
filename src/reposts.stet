// The reposts that are kept for history. Other modules can change them only through these methods.
import server/store
import ./names { Name }
import ./posts { PostId }

const max_reposts_per_account = 10_000

// Where a post or a repost stands in the one order in which they happened. A post is at its own
// number, with an event number of 0, so posts need nothing saved for this. A repost has the number
// of the latest post at the time, and comes after it.
pub data Place { post_number: Int, event_number: Int }

pub Place is Ordered

// Who reposted, and when.
type RepostKey = (Name, Place)
data Repost { id: PostId }
data RepostIndexes { post: store.Index<(Name, PostId)> }

RepostIndexes is store.Indexes<RepostKey, Repost> {
  fn add_keys(edit self, key: RepostKey, repost: Repost) { @post.add_unique((key.0, repost.id)) }
}

// A repost stays here when its post is deleted, and still counts toward the limit.
pub type Reposts {
  kept: store.Table<RepostKey, Repost, store.InMemory, RepostIndexes> = store.Table(),
}

pub Reposts is store.Tables

pub fn Reposts.new() -> Reposts { Reposts {} }

// The post that this person reposted at this place, if that repost is still kept.
pub fn Reposts.at(self, by: Name, place: Place) -> PostId? { @kept.get((by, place))?.id }

pub fn Reposts.newest(self, by: Name, before: Place?) -> (Place, PostId)? {
  var older = @kept.all().under(by)
  if before is some(place) { older = older.before((by, place)) }
  (key, repost) = try older.reversed().limit(1).to_list().first()
  (key.1, repost.id)
}

// A repost that's repeated keeps its first place.
pub fn Reposts.add(edit self, by: Name, id: PostId, place: Place) {
  if @kept.find(it => it.post, (by, id)) is not none { return }
  if @kept.count_under(by) >= max_reposts_per_account {
    for oldest in @kept.all().under(by).limit(1).keys() { @kept.remove(oldest) }
  }

  @kept.insert((by, place), Repost { id })
}

pub fn Reposts.remove(edit self, by: Name, id: PostId) {
  if @kept.find(it => it.post, (by, id)) is some((key, _)) { @kept.remove(key) }
}
