// Runs generated histories through the parser, the commands and the feeds, and compares every line
// with a plain model. The model is written from the rules in words, and calls none of that code. It
// keeps deleted posts, and follows links back through them each time that it needs an answer.
import random
import ./feed { Feed }

type User = ann | bob | cat | dan
type Verb = follow | unfollow | approve | unapprove | block | unblock
type Kind = post | reply | quote

// A step picks one of the latest posts, so that steps often meet at the same one.
type Pick = Int where 0 <= it <= 3

type Action =
  | relate(Verb, User)
  | write(Kind, is_protected: Bool, Pick)
  | repost(Pick)
  | delete(Pick)
  | reconnect

data Step { user: User, action: Action }

// ## The model

data ModelPost {
  author: User,
  kind: Kind,
  is_protected: Bool,
  target: Int,
  is_deleted: Bool = false,
}

type Model {
  follows: Set<(User, User)> = Set(),    // follower and author
  approvals: Set<(User, User)> = Set(),  // follower and author
  blocks: Set<(User, User)> = Set(),     // blocker and target
  posts: List<ModelPost> = [],
  shown: Set<(User, Int)> = Set(),
  pushed: List<(User, Text)> = [],
}

fn Model.is_fan(self, reader: User, author: User) -> Bool {
  reader == author or @follows.has((reader, author))
}

fn Model.are_apart(self, a: User, b: User) -> Bool { @blocks.has((a, b)) or @blocks.has((b, a)) }

fn Model.is_live(self, id: Int) -> Bool { 1 <= id <= @posts.size and not @posts[id - 1].is_deleted }

fn Model.lacks_approval(self, reader: User, id: Int) -> Bool {
  post = @posts[id - 1]
  post.is_protected and reader != post.author and not @approvals.has((reader, post.author))
}

fn Model.author_objects(self, reader: User, id: Int) -> Bool {
  @are_apart(reader, @posts[id - 1].author) or @lacks_approval(reader, id)
}

fn Model.is_hidden(self, reader: User, id: Int) -> Bool {
  post = @posts[id - 1]
  @author_objects(reader, id)
    or (post.kind is :reply and @author_objects(reader, post.target))
    or (post.kind is :quote and @is_hidden(reader, post.target))
    or @is_protected_above(reader, id)
}

// Whether any post further up was protected by someone who hasn't approved the reader.
fn Model.is_protected_above(self, reader: User, id: Int) -> Bool {
  post = @posts[id - 1]
  post.kind is not :post
    and (@lacks_approval(reader, post.target) or @is_protected_above(reader, post.target))
}

fn Model.can_use(self, user: User, id: Int) -> Bool { @is_live(id) and not @is_hidden(user, id) }

fn Model.push_post(edit self, reader: User, id: Int, via: Str) {
  if not @is_live(id) or not @shown.add((reader, id)) { return }
  post = @posts[id - 1]
  var line = "POST {id} {post.author.name}"
  if post.is_protected { line.add(" protected") }
  if post.kind is :reply { line.add(" reply_to={post.target}") }
  if post.kind is :quote { line.add(" quotes={post.target}") }
  @pushed.push((reader, "{line}{via} :text {id}\n"))
}

fn Model.deliver(edit self, reader: User, id: Int, via: Str) {
  if @is_hidden(reader, id) or @shown.has((reader, id)) { return }
  if @posts[id - 1].kind is :quote { @push_post(reader, @posts[id - 1].target, " quoted_in={id}") }
  @push_post(reader, id, via)
}

fn Model.part(edit self, follower: User, author: User) {
  @follows.swap_remove((follower, author))
  @approvals.swap_remove((follower, author))
}

// Each of these returns the reply.
fn Model.relate(edit self, user: User, verb: Verb, other: User) -> Text {
  if user == other { return "ERR yourself" }
  if verb is :follow and @are_apart(user, other) { return "ERR blocked" }
  if verb is :approve | :unapprove and not @follows.has((other, user)) {
    return "ERR not_a_follower"
  }

  match verb {
    :follow => _ = @follows.add((user, other))
    :unfollow => @part(user, other)
    :approve => _ = @approvals.add((other, user))
    :unapprove => _ = @approvals.swap_remove((other, user))
    :block => {
      _ = @blocks.add((user, other))
      @part(user, other)
      @part(other, user)
    }
    :unblock => _ = @blocks.swap_remove((user, other))
  }

  "OK"
}

fn Model.write(edit self, post: ModelPost) -> Text {
  if post.kind is not :post and not @can_use(post.author, post.target) { return "ERR no_such_post" }
  @posts.push(post)
  for reader in User.all {
    follows_both = post.kind is not :reply or @is_fan(reader, @posts[post.target - 1].author)
    if reader == post.author or (@is_fan(reader, post.author) and follows_both) {
      @deliver(reader, @posts.size, "")
    }
  }

  "OK {@posts.size}"
}

fn Model.repost(edit self, user: User, id: Int) -> Text {
  if not @can_use(user, id) { return "ERR no_such_post" }
  for reader in User.all {
    if @is_fan(reader, user) { @deliver(reader, id, " reposted_by={user.name}") }
  }

  "OK"
}

fn Model.delete(edit self, user: User, id: Int) -> Text {
  if not @is_live(id) or @posts[id - 1].author != user { return "ERR no_such_post" }
  @posts[id - 1].is_deleted = true
  for reader in User.all {
    if @shown.has((reader, id)) { @pushed.push((reader, "WITHDRAW {id}\n")) }
  }

  "OK"
}

// ## The comparison

type Trial { state: State, feeds: List<Feed>, model: Model }

fn Trial.new() -> Trial {
  var state = State.new()
  for user in User.all { state.add_account(Name(user.name), "hash") }

  feeds = User.all.map(user => Feed(Name(user.name), state))
  Trial { state, feeds, model: Model {} }
}

// Runs a line on the real State, and expects the model's reply and pushes.
fn Trial.compare(edit self, user: User, line: Str, model_reply: Str) {
  :command(command) = protocol.parse_request(line) else panic("not a command: {line}")
  reply = protocol.ok_line(run(edit @state, Name(user.name), command)) catch reason {
    protocol.error_line(reason)
  }

  expect reply == "{model_reply}\n"

  var pushed = List<(User, Text)>()
  for reader in User.all {
    edit feed = @feeds[Int(reader)]
    while feed.position < @state.events.end {
      for notice in feed.advance(@state) { pushed.push((reader, protocol.notice_line(notice))) }
    }
  }

  expect pushed == @model.pushed
  @model.pushed.clear()
}

// A pick from before the first post gives 0, which is no post's id.
fn Trial.id_of(self, pick: Pick) -> Int { max(@model.posts.size - pick, 0) }

fn Trial.run_step(edit self, user: User, action: Action) {
  match action {
    :relate(verb, other) =>
      @compare(user, "{verb.name.upper_ascii()} {other.name}", @model.relate(user, verb, other))
    :write(kind, is_protected, pick) => {
      target = @id_of(pick)
      prefix = if is_protected { "PROTECTED " } else { "" }
      argument = if kind is :post { "" } else { " {target}" }
      line = "{prefix}{kind.name.upper_ascii()}{argument} text {@model.posts.size + 1}"
      @compare(user, line, @model.write(ModelPost { author: user, kind, is_protected, target }))
    }
    :repost(pick) => @compare(user, "REPOST {@id_of(pick)}", @model.repost(user, @id_of(pick)))
    :delete(pick) => @compare(user, "DELETE {@id_of(pick)}", @model.delete(user, @id_of(pick)))
    :reconnect => {
      @feeds[Int(user)] = Feed(Name(user.name), @state)
      @model.shown.retain(((reader, _)) => reader != user)
    }
  }
}

test "generated histories agree with the model" (steps: List<Step>) {
  var trial = Trial()
  for step in steps { trial.run_step(step.user, step.action) }
}

// Generated lists are short, and would seldom build a chain of posts among friends.
test "long histories among friends agree with the model" (seed: u64) {
  var trial = Trial(), rng = random.new(seed)
  for _ in 0..300 {
    user = User.all[rng.below(4)]
    other = User.all[rng.below(4)]
    pick = Pick(rng.below(4))
    trial.run_step(user, match rng.below(20) {
      0..=3 => :relate(:follow, other)
      4..=5 => :relate(:approve, other)
      6..=7 => :relate(:unblock, other)
      8..=9 => :relate(Verb.all[rng.below(6)], other)
      10..=14 => :write(Kind.all[rng.below(3)], rng.below(4) == 0, pick)
      15..=16 => :repost(pick)
      17..=18 => :delete(pick)
      else => :reconnect
    })
  }
}
