// Runs generated requests through the parser, the commands and the sessions, and compares every
// line with a plain model. The model is written from the rules in words, and calls none of that
// code. It keeps deleted posts, and follows links back through them each time that it needs an
// answer.
import random
import ./session { Batch, Session }

type User = ann | bob | cat | dan
type Verb = follow | unfollow | approve | unapprove | block | unblock
type Kind = post | reply | quote

// A step picks one of the latest posts, so that steps often meet at the same one.
type Pick = Int where 0 <= it <= 3

type Action =
  | relate(Verb, User)
  | write(Kind, is_protected: Bool, Pick)
  | repost(Pick)
  | unrepost(Pick)
  | delete(Pick)
  | history(protocol.HistoryCount)
  | reconnect

data Step { user: User, action: Action }

// ## The model

data ModelPost {
  author: User,
  kind: Kind,
  is_protected: Bool,
  target: Int,
  is_deleted: Bool = false,
}

// A post, or someone's repost of it.
data ModelEntry { id: Int, reposter: User? = none }

type Model {
  follows: Set<(User, User)> = Set(),    // follower and author
  approvals: Set<(User, User)> = Set(),  // follower and author
  blocks: Set<(User, User)> = Set(),     // blocker and target
  posts: List<ModelPost> = [],
  entries: List<ModelEntry> = [],  // In the order that they happened.
  shown: Set<(User, Int)> = Set(),
  pushed: List<(User, Text)> = [],
}

fn Model.is_fan(self, reader: User, author: User) -> Bool {
  reader == author or @follows.has((reader, author))
}

fn Model.are_apart(self, a: User, b: User) -> Bool { @blocks.has((a, b)) or @blocks.has((b, a)) }

fn Model.is_live(self, id: Int) -> Bool { 1 <= id <= @posts.size and not @posts[id - 1].is_deleted }

fn Model.lacks_approval(self, reader: User, id: Int) -> Bool {
  post = @posts[id - 1]
  post.is_protected and reader != post.author and not @approvals.has((reader, post.author))
}

fn Model.author_objects(self, reader: User, id: Int) -> Bool {
  @are_apart(reader, @posts[id - 1].author) or @lacks_approval(reader, id)
}

fn Model.is_hidden(self, reader: User, id: Int) -> Bool {
  post = @posts[id - 1]
  @author_objects(reader, id)
    or (post.kind is :reply and @author_objects(reader, post.target))
    or (post.kind is :quote and @is_hidden(reader, post.target))
    or @is_protected_above(reader, id)
}

// Whether any post further up was protected by someone who hasn't approved the reader.
fn Model.is_protected_above(self, reader: User, id: Int) -> Bool {
  post = @posts[id - 1]
  post.kind is not :post
    and (@lacks_approval(reader, post.target) or @is_protected_above(reader, post.target))
}

fn Model.can_use(self, user: User, id: Int) -> Bool { @is_live(id) and not @is_hidden(user, id) }

fn Model.can_get(self, reader: User, id: Int) -> Bool {
  @is_live(id) and (@posts[id - 1].author == reader or not @is_hidden(reader, id))
}

fn Model.push_post(edit self, reader: User, verb: Str, id: Int, via: Str) {
  if not @can_get(reader, id) or not @shown.add((reader, id)) { return }
  post = @posts[id - 1]
  var line = "{verb} {id} {post.author.name}"
  if post.is_protected { line.add(" protected") }
  if post.kind is :reply { line.add(" reply_to={post.target}") }
  if post.kind is :quote { line.add(" quotes={post.target}") }
  @pushed.push((reader, "{line}{via} :text {id}\n"))
}

fn Model.is_in_feed(self, reader: User, entry: ModelEntry) -> Bool {
  if entry.reposter is some(reposter) { return @is_fan(reader, reposter) }
  post = @posts[entry.id - 1]
  if post.kind is :reply and reader == @posts[post.target - 1].author { return true }
  follows_both = post.kind is not :reply or @is_fan(reader, @posts[post.target - 1].author)
  reader == post.author or (@is_fan(reader, post.author) and follows_both)
}

// Returns whether the entry was sent.
fn Model.deliver(edit self, reader: User, verb: Str, entry: ModelEntry) -> Bool {
  id = entry.id
  if not @is_in_feed(reader, entry) or not @can_get(reader, id) or @shown.has((reader, id)) {
    return false
  }

  if @posts[id - 1].kind is :quote {
    @push_post(reader, verb, @posts[id - 1].target, " quoted_in={id}")
  }

  @push_post(reader, verb, id, entry.reposter.map(by => " reposted_by={by.name}") else "")
  true
}

fn Model.announce(edit self, entry: ModelEntry) {
  if not @entries.has(entry) { @entries.push(entry) }
  for reader in User.all { _ = @deliver(reader, "POST", entry) }
}

fn Model.part(edit self, follower: User, author: User) {
  @follows.swap_remove((follower, author))
  @approvals.swap_remove((follower, author))
}

// Each of these returns the reply.
fn Model.relate(edit self, user: User, verb: Verb, other: User) -> Text {
  if user == other { return "ERR yourself" }
  if verb is :follow and @are_apart(user, other) { return "ERR blocked" }
  if verb is :approve | :unapprove and not @follows.has((other, user)) {
    return "ERR not_a_follower"
  }

  match verb {
    :follow => _ = @follows.add((user, other))
    :unfollow => @part(user, other)
    :approve => _ = @approvals.add((other, user))
    :unapprove => _ = @approvals.swap_remove((other, user))
    :block => {
      _ = @blocks.add((user, other))
      @part(user, other)
      @part(other, user)
    }
    :unblock => _ = @blocks.swap_remove((user, other))
  }

  "OK"
}

fn Model.write(edit self, post: ModelPost) -> Text {
  if post.kind is not :post and not @can_use(post.author, post.target) { return "ERR no_such_post" }
  @posts.push(post)
  @announce(ModelEntry { id: @posts.size })
  "OK {@posts.size}"
}

fn Model.repost(edit self, user: User, id: Int) -> Text {
  if not @can_use(user, id) { return "ERR no_such_post" }
  @announce(ModelEntry { id, reposter: user })
  "OK"
}

fn Model.unrepost(edit self, user: User, id: Int) -> Text {
  @entries.retain(entry => entry != ModelEntry { id, reposter: user })
  "OK"
}

// This looks through everything that ever happened, from the top each time.
fn Model.history(edit self, user: User, count: Int) -> Text {
  var sent = 0
  for entry in @entries.reversed() {
    if sent < count and @deliver(user, "PAST", entry) { sent += 1 }
  }

  "OK {sent}"
}

fn Model.delete(edit self, user: User, id: Int) -> Text {
  if not @is_live(id) or @posts[id - 1].author != user { return "ERR no_such_post" }
  @posts[id - 1].is_deleted = true
  for reader in User.all {
    if @shown.has((reader, id)) { @pushed.push((reader, "WITHDRAW {id}\n")) }
  }

  "OK"
}

// ## The comparison

type Trial { state: State, sessions: List<Session>, model: Model }

fn Trial.new() -> Trial {
  var state = State.new()
  for user in User.all { state.add_account(Name(user.name), "hash") }

  sessions = User.all.map(user => Session(Name(user.name), state))
  Trial { state, sessions, model: Model {} }
}

// Runs a line on the real State, and expects the model's reply and pushes.
fn Trial.compare(edit self, user: User, line: Str, model_reply: Str) {
  var pushed = List<(User, Text)>()
  reply = match protocol.parse_request(line) {
    :command(command) => protocol.ok_line(run(edit @state, Name(user.name), command)) catch reason {
      protocol.error_line(reason)
    }
    :history(count) => "OK {@history(user, count, edit pushed)}\n"
    else => panic("the model has no step for {line}")
  }

  expect reply == "{model_reply}\n"

  for reader in User.all {
    edit session = @sessions[Int(reader)]
    while session.feed.position < @state.events.end {
      record(edit pushed, reader, session.next_batch(@state))
    }
  }

  expect pushed == @model.pushed
  @model.pushed.clear()
}

fn Trial.history(edit self, user: User, count: Int, edit pushed: List<(User, Text)>) -> Int {
  edit session = @sessions[Int(user)]
  session.start_history(@state)
  var sent = 0
  while sent < count and not session.scroll.is_finished() {
    (batch, found) = session.next_past(@state, count - sent)
    record(edit pushed, user, batch)
    sent += found
  }

  sent
}

fn record(edit pushed: List<(User, Text)>, reader: User, batch: Batch) {
  expect batch.end is none
  for line in batch.lines.lines() { pushed.push((reader, "{line}\n")) }
}

// A pick from before the first post gives 0, which is no post's id.
fn Trial.id_of(self, pick: Pick) -> Int { max(@model.posts.size - pick, 0) }

fn Trial.run_step(edit self, user: User, action: Action) {
  match action {
    :relate(verb, other) =>
      @compare(user, "{verb.name.upper_ascii()} {other.name}", @model.relate(user, verb, other))
    :write(kind, is_protected, pick) => {
      target = @id_of(pick)
      prefix = if is_protected { "PROTECTED " } else { "" }
      argument = if kind is :post { "" } else { " {target}" }
      line = "{prefix}{kind.name.upper_ascii()}{argument} text {@model.posts.size + 1}"
      @compare(user, line, @model.write(ModelPost { author: user, kind, is_protected, target }))
    }
    :repost(pick) => @compare(user, "REPOST {@id_of(pick)}", @model.repost(user, @id_of(pick)))
    :unrepost(pick) =>
      @compare(user, "UNREPOST {@id_of(pick)}", @model.unrepost(user, @id_of(pick)))
    :history(count) => @compare(user, "HISTORY {count}", @model.history(user, count))
    :delete(pick) => @compare(user, "DELETE {@id_of(pick)}", @model.delete(user, @id_of(pick)))
    :reconnect => {
      @sessions[Int(user)] = Session(Name(user.name), @state)
      @model.shown.retain(((reader, _)) => reader != user)
    }
  }
}

test "generated runs of commands agree with the model" (steps: List<Step>) {
  var trial = Trial()
  for step in steps { trial.run_step(step.user, step.action) }
}

// Generated lists are short, and would seldom build a chain of posts among friends.
test "long runs among friends agree with the model" (seed: u64) {
  var trial = Trial(), rng = random.new(seed)
  for _ in 0..400 {
    user = User.all[rng.below(4)]
    other = User.all[rng.below(4)]
    pick = Pick(rng.below(4))
    trial.run_step(user, match rng.below(26) {
      0..=3 => :relate(:follow, other)
      4..=5 => :relate(:approve, other)
      6..=7 => :relate(:unblock, other)
      8..=9 => :relate(Verb.all[rng.below(6)], other)
      10..=14 => :write(Kind.all[rng.below(3)], rng.below(4) == 0, pick)
      15..=16 => :repost(pick)
      17..=18 => :delete(pick)
      19 => :unrepost(pick)
      20..=23 => :history(protocol.HistoryCount(1 + rng.below(4)))
      24 => :history(100)
      else => :reconnect
    })
  }
}
