// Who follows, approves and blocks whom. Other modules can change that only through these methods.
import server/store
import ./names { Name }
import ./rejection { Rejection }

const max_following = 10_000
const max_blocks = 10_000

// A follower, and the author whom they follow.
type FollowKey = (Name, Name)
data Follow { is_approved: Bool }
data FollowIndexes { author: store.Index<Name> }

FollowIndexes is store.Indexes<FollowKey, Follow> {
  fn add_keys(edit self, key: FollowKey, _follow: Follow) { @author.add(key.1) }
}

// Who made the block, and whom it's against.
type BlockKey = (Name, Name)
data Block {}

pub type Graph {
  follows: store.Table<FollowKey, Follow, store.InMemory, FollowIndexes> = store.Table(),
  blocks: store.Table<BlockKey, Block> = store.Table(),

  // Counts the changes that can open older posts to a reader: a new follow or approval, or a block
  // that's lifted.
  pub readonly openings: Int = 0,
}

pub Graph is store.Tables

pub fn Graph.new() -> Graph { Graph {} }

// ## What's stored, for claims

pub spec fn Graph.has_follow(self, follower: Name, author: Name) -> Bool {
  @follows.row((follower, author)) is not none
}

pub spec fn Graph.has_approval(self, follower: Name, author: Name) -> Bool {
  @follows.row((follower, author)) is some(follow) and follow.is_approved
}

pub spec fn Graph.has_block(self, blocker: Name, target: Name) -> Bool {
  @blocks.row((blocker, target)) is not none
}

pub spec fn Graph.follow_count(self, follower: Name) -> Int { @follows.count_in(:under(follower)) }

pub spec fn Graph.block_count(self, blocker: Name) -> Int { @blocks.count_in(:under(blocker)) }

pub spec fn Graph.opens_nothing_since(self, before: Graph) -> Bool {
  every one: Name, other: Name {
    (before.has_follow(one, other) or not @has_follow(one, other))
      and (before.has_approval(one, other) or not @has_approval(one, other))
      and (@has_block(one, other) or not before.has_block(one, other))
  }
}

// ## Following

// Everyone counts as following themselves.
pub fn Graph.is_following(self, follower: Name, author: Name) -> Bool {
  follower == author or @follows.has((follower, author))
}

pub fn Graph.following(self, follower: Name) -> List<Name> {
  claim every name: Name { result.has(name) == @has_follow(follower, name) }
  claim every i in 1..result.size { result[i - 1] < result[i] }

  @follows.all().under(follower).keys().map(key => key.1)
}

pub fn Graph.followers(self, author: Name) -> List<Name> {
  claim every name: Name { result.has(name) == @has_follow(name, author) }
  claim every i in 1..result.size { result[i - 1] < result[i] }

  @follows.all_with_key(it => it.author, author).keys().map(key => key.0)
}

pub fn Graph.follow(edit self, follower: Name, author: Name) {
  if @is_blocked(follower, author) { fail Rejection.blocked }
  if @is_following(follower, author) { return }
  if @follows.count_under(follower) >= max_following { fail Rejection.over_quota }
  @follows.insert((follower, author), Follow { is_approved: false })
  @openings += 1
}

pub fn Graph.unfollow(edit self, follower: Name, author: Name) {
  @follows.remove((follower, author))
}

// ## Approving

// Whether the follower may have the author's protected posts. The author always may.
pub fn Graph.is_approved(self, follower: Name, author: Name) -> Bool {
  follower == author or @is_approved_follower(follower, author)
}

fn Graph.is_approved_follower(self, follower: Name, author: Name) -> Bool {
  @follows.get((follower, author))?.is_approved == true
}

pub fn Graph.approved_by(self, author: Name) -> List<Name> {
  claim every name: Name { result.has(name) == @has_approval(name, author) }
  claim every i in 1..result.size { result[i - 1] < result[i] }

  @followers(author).filter(follower => @is_approved_follower(follower, author))
}

// An approval is part of a follow, and ends with it.
pub fn Graph.set_approval(edit self, follower: Name, author: Name, is_approved: Bool) {
  if not @follows.has((follower, author)) { fail Rejection.not_a_follower }
  if is_approved and not @is_approved_follower(follower, author) { @openings += 1 }
  @follows.put((follower, author), Follow { is_approved })
}

// ## Blocking

// Whether either has blocked the other.
pub fn Graph.is_blocked(self, one: Name, other: Name) -> Bool {
  @blocks.has((one, other)) or @blocks.has((other, one))
}

pub fn Graph.blocked_by(self, blocker: Name) -> List<Name> {
  claim every name: Name { result.has(name) == @has_block(blocker, name) }
  claim every i in 1..result.size { result[i - 1] < result[i] }

  @blocks.all().under(blocker).keys().map(key => key.1)
}

pub fn Graph.block(edit self, blocker: Name, target: Name) {
  if not @blocks.has((blocker, target)) {
    if @blocks.count_under(blocker) >= max_blocks { fail Rejection.over_quota }
    @blocks.insert((blocker, target), Block {})
  }

  @unfollow(blocker, target)
  @unfollow(target, blocker)
}

// A block that the target has made stays.
pub fn Graph.unblock(edit self, blocker: Name, target: Name) {
  if @blocks.has((blocker, target)) { @openings += 1 }
  @blocks.remove((blocker, target))
}
