// Who follows whom. Other modules can change that only through the methods here.
import server/store
import ./names { Name }
import ./rejection { Rejection }

const max_following = 10_000

// A follower, and the author whom they follow.
type FollowKey = (Name, Name)
data Follow {}
data FollowIndexes { author: store.Index<Name> }

FollowIndexes is store.Indexes<FollowKey, Follow> {
  fn add_keys(edit self, key: FollowKey, _follow: Follow) { @author.add(key.1) }
}

pub type Graph {
  follows: store.Table<FollowKey, Follow, store.InMemory, FollowIndexes> = store.Table(),
}

pub Graph is store.Tables

pub fn Graph.new() -> Graph { Graph {} }

// ## Following

// Everyone counts as following themselves.
pub fn Graph.is_following(self, follower: Name, author: Name) -> Bool {
  follower == author or @follows.has((follower, author))
}

pub fn Graph.following(self, follower: Name) -> List<Name> {
  @follows.all().under(follower).keys().map(key => key.1)
}

pub fn Graph.followers(self, author: Name) -> List<Name> {
  @follows.all_with_key(it => it.author, author).keys().map(key => key.0)
}

pub fn Graph.follow(edit self, follower: Name, author: Name) {
  if @is_following(follower, author) { return }
  if @follows.count_under(follower) >= max_following { fail Rejection.over_quota }
  @follows.insert((follower, author), Follow {})
}

pub fn Graph.unfollow(edit self, follower: Name, author: Name) {
  @follows.remove((follower, author))
}
