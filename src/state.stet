// The stored data, and the one way to change it.
import error
import server/rules
import server/saved_state
import server/store
import ./audience
import ./events { EventLog }
import ./graph { Graph }
import ./names { Name }
import ./posts { Post, PostId }
import ./rejection { Rejection }
import ./reply_limit { ReplyLimit }
import ./reposts { Place, Reposts }

const max_accounts = 100_000
const max_posts_per_account = 50_000

data Account { password_hash: Text }
data PostIndexes { author: store.Index<Name>, answered: store.Index<Name> }

PostIndexes is store.Indexes<PostId, Post> {
  fn add_keys(edit self, _id: PostId, post: Post) {
    @author.add(post.author)
    if post.person_answered() is some(name) { @answered.add(name) }
  }
}

pub type State {
  accounts: store.Table<Name, Account> = store.Table(max_rows: max_accounts),
  pub graph: Graph = Graph(),
  posts: store.Table<PostId, Post, store.InMemory, PostIndexes> = store.Table(),
  pub readonly last_post_number: Int = 0,
  pub readonly events: EventLog = EventLog(),
  pub readonly reposts: Reposts = Reposts(),
  pub reply_limit: ReplyLimit = ReplyLimit(),
}

pub State is store.Tables

pub fn State.new() -> State { State {} }

pub const database = saved_state.Database<State>.new()

pub State is saved_state.Stored {
  // This runs after every change, and nothing is saved if a rule is broken.
  fn rules(before: State, after: State, edit tx: saved_state.Tx) {
    accounts_are_fixed = after.accounts.all_old_rows(before.accounts, _ => false)
    kept_accounts = tx.keeps_rule("an account is never replaced or removed", accounts_are_fixed)
    proved require kept_accounts

    // A feed remembers posts by their ids.
    posts_are_fixed = after.posts.all_changes(
      before.posts,
      (id, _, new_post) => new_post is none or Int(id) > before.last_post_number,
    )
    kept_posts = tx.keeps_rule("a post is never edited or brought back", posts_are_fixed)
    proved require kept_posts

    // These are proved of every change, and never run.
    if not tx.skips_proof {
      proved require after.last_post_number >= before.last_post_number
      proved require after.is_logged_since(before)
      proved require if before.is_in_order() { after.is_in_order() }
    }
  }
}

// A change adds at most one event to the log, which tells of any post that it adds or deletes.
pub spec fn State.is_logged_since(self, before: State) -> Bool {
  new_event = if @events.end == before.events.end { none } else { @events.row(before.events.end) }
  is_log_kept = match new_event {
    none => identical(@events, before.events)
    some(event) => @events.extends(before.events, event)
  }

  is_log_kept and every id: PostId {
    match (before.stored_post(id), @stored_post(id)) {
      (none, some(_)) => new_event == some(:published(id))
      (some(_), none) => new_event == some(:deleted(id))
      (was, now) =>
        was == now and new_event != some(:published(id)) and new_event != some(:deleted(id))
    }
  }
}

// What history relies on. A new State has this, and every change keeps it.
pub spec fn State.is_in_order(self) -> Bool {
  @reposts.are_in_order(Place { post_number: @last_post_number, event_number: @events.end })
    and every id: PostId {
      if @stored_post(id) is not none { Int(id) <= @last_post_number }
    }
}

// Runs `apply` on a draft of the State, and waits until its edits are on disk. If it fails, they're
// discarded.
pub fn change<T: Copy + Owned>(apply: saved_state.Edit<State, T, Rejection>) -> T fails Rejection {
  database.change(rules.no_caller(), apply) catch error.Error(failure) {
    Log.line("can't save a change: {failure}")
    fail rejection.of_failure(failure)
  }
}

// ## Accounts

pub fn State.add_account(edit self, name: Name, password_hash: Str) {
  if @accounts.has(name) { fail Rejection.name_taken }
  @accounts.insert(name, Account { password_hash })
}

pub spec fn State.is_signed_up(self, name: Name) -> Bool { @accounts.row(name) is not none }

pub fn State.has_account(self, name: Name) -> Bool { @accounts.has(name) }

pub fn State.password_hash(self, name: Name) -> Text? { @accounts.get(name)?.password_hash }

// ## Posts

pub spec fn State.stored_post(self, id: PostId) -> Post? { @posts.row(id) }

pub spec fn State.post_count(self, author: Name) -> Int {
  @posts.rows_with(it => it.author, author).size()
}

spec fn State.is_post_before(self, id: PostId, author: Name, end: PostId?) -> Bool {
  @stored_post(id)?.author == author and if end is some(limit) { id < limit }
}

spec fn State.is_reply_before(self, id: PostId, answered: Name, end: PostId?) -> Bool {
  @stored_post(id) is some(post) and post.answers(answered) and if end is some(limit) { id < limit }
}

pub fn State.has_post(self, id: PostId) -> Bool { @posts.has(id) }

pub fn State.post(self, id: PostId) -> Post? { @posts.get(id) }

pub fn State.newest_post(self, author: Name, before: PostId?) -> PostId? {
  claim if result is some(id) { @is_post_before(id, author, before) }
  claim every other: PostId {
    if @is_post_before(other, author, before) { result is some(id) and other <= id }
  }

  @posts.all_with_key(it => it.author, author).before(before).reversed().limit(1).keys().first()
}

pub fn State.newest_reply_to(self, name: Name, before: PostId?) -> PostId? {
  claim if result is some(id) { @is_reply_before(id, name, before) }
  claim every other: PostId {
    if @is_reply_before(other, name, before) { result is some(id) and other <= id }
  }

  @posts.all_with_key(it => it.answered, name).before(before).reversed().limit(1).keys().first()
}

// A post whose restrictions rule the user out is refused just as a missing one is.
pub fn State.post_to_answer_or_pass_on(self, user: Name, id: PostId) -> Post {
  post = @posts.get(id) else fail Rejection.no_such_post
  if not audience.may_answer_or_pass_on(@graph, user, post) { fail Rejection.no_such_post }
  post
}

pub fn State.publish(edit self, take post: Post) -> PostId {
  if @posts.count_by(it => it.author, post.author) >= max_posts_per_account {
    fail Rejection.over_quota
  }

  @last_post_number += 1
  id = PostId(@last_post_number)
  @posts.insert(id, post)
  @events.add(:published(id))
  id
}

// Even a repost that's already kept reaches whoever is connected.
pub fn State.repost(edit self, user: Name, id: PostId) {
  _ = @post_to_answer_or_pass_on(user, id)
  @events.add(:reposted(id, user))
  @reposts.add(user, id, Place { post_number: @last_post_number, event_number: @events.end })
}

// This doesn't look at the post, so it works on a hidden one, and gives nothing away about it.
pub fn State.unrepost(edit self, user: Name, id: PostId) { @reposts.remove(user, id) }

// Someone else's post is refused just as a missing one is, which gives nothing away about it.
pub fn State.delete(edit self, user: Name, id: PostId) {
  post = @posts.get(id) else fail Rejection.no_such_post
  if post.author != user { fail Rejection.no_such_post }
  @posts.remove(id)
  @events.add(:deleted(id))
}
