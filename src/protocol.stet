// The lines that clients send, and the lines that they get. README.md describes the protocol.
import ./feed { Notice, Route }
import ./names { Name }
import ./posts { Body, Post, PostId }
import ./rejection { Rejection }

const max_history_count = 100

// ## From a client

// A connection's first line.
pub type Greeting = sign_up(name: Name, password: Text) | log_in(name: Name, password: Text)

// Each of its later lines.
pub type Request = ping | quit | history(HistoryCount) | query(Query) | command(Command)

pub type HistoryCount = Int where 1 <= it <= max_history_count

pub type Query = following | followers | approved | blocks

pub type Command =
  | relate(relation: Relation, other: Name)
  | publish(Draft)
  | repost(id: PostId)
  | unrepost(id: PostId)
  | delete(id: PostId)

pub type Relation = follow | unfollow | approve | unapprove | block | unblock
pub data Draft { is_protected: Bool, kind: DraftKind, body: Body }
pub type DraftKind = standalone | reply_to(PostId) | quote_of(PostId)

pub fn parse_greeting(line: [u8]) -> Greeting {
  (verb, arguments) = first_word(line.utf8() else fail Rejection.bad_text)
  (name, password) = first_word(arguments)
  match verb {
    "SIGNUP" => :sign_up(parse_name(name), password)
    "LOGIN" => :log_in(parse_name(name), password)
    else => fail Rejection.unknown_command
  }
}

pub fn parse_request(line: [u8]) -> Request {
  text = line.utf8() else fail Rejection.bad_text
  (verb, arguments) = first_word(text)
  match verb {
    "PING" => without_arguments(:ping, arguments)
    "QUIT" => without_arguments(:quit, arguments)
    "HISTORY" => :history(parse_count(arguments))
    "FOLLOWING" => without_arguments(:query(:following), arguments)
    "FOLLOWERS" => without_arguments(:query(:followers), arguments)
    "APPROVED" => without_arguments(:query(:approved), arguments)
    "BLOCKS" => without_arguments(:query(:blocks), arguments)
    "FOLLOW" => :command(:relate(:follow, parse_name(arguments)))
    "UNFOLLOW" => :command(:relate(:unfollow, parse_name(arguments)))
    "APPROVE" => :command(:relate(:approve, parse_name(arguments)))
    "UNAPPROVE" => :command(:relate(:unapprove, parse_name(arguments)))
    "BLOCK" => :command(:relate(:block, parse_name(arguments)))
    "UNBLOCK" => :command(:relate(:unblock, parse_name(arguments)))
    "REPOST" => :command(:repost(parse_id(arguments)))
    "UNREPOST" => :command(:unrepost(parse_id(arguments)))
    "DELETE" => :command(:delete(parse_id(arguments)))
    "PROTECTED" => :command(:publish(parse_draft(arguments, is_protected: true)))
    else => :command(:publish(parse_draft(text, is_protected: false)))
  }
}

fn parse_draft(text: Str, is_protected: Bool) -> Draft {
  (verb, arguments) = first_word(text)
  (id, body) = first_word(arguments)
  match verb {
    "POST" => Draft { is_protected, kind: :standalone, body: parse_body(arguments) }
    "REPLY" => Draft { is_protected, kind: :reply_to(parse_id(id)), body: parse_body(body) }
    "QUOTE" => Draft { is_protected, kind: :quote_of(parse_id(id)), body: parse_body(body) }
    else => fail Rejection.unknown_command
  }
}

fn without_arguments(request: Request, arguments: Str) -> Request {
  if not arguments.is_empty() { fail Rejection.bad_arguments }
  request
}

// Returns the text before the first space, and all that follows that space.
fn first_word(text: Str) -> (Str, Str) {
  (word, rest) = text.cut(' ')
  (word, rest else "")
}

fn parse_count(word: Str) -> HistoryCount {
  count = word.parse_digits(10) else fail Rejection.bad_arguments
  HistoryCount.of(count) else fail Rejection.bad_arguments
}

fn parse_name(word: Str) -> Name { Name.of(word) else fail Rejection.bad_name }
fn parse_id(word: Str) -> PostId { PostId(word.parse_digits(10) else fail Rejection.bad_id) }
fn parse_body(text: Str) -> Body { Body.of(text) else fail Rejection.bad_text }

expect parse_greeting("SIGNUP ann two words") == :sign_up("ann", "two words")
expect parse_greeting("SIGNUP Ann password") fails :bad_name
expect parse_greeting("SIGNUP {"a".repeat(31)} password") fails :bad_name
expect parse_greeting("SIGNUP") fails :bad_name
expect parse_greeting("") fails :unknown_command
expect parse_request("PING me") fails :bad_arguments
expect parse_request("HISTORY 1") == :history(1) and parse_request("HISTORY 100") == :history(100)

expect parse_request(
  "HISTORY {each("+5", "-1", " 5", "1_0", "99999999999999999999")}"
) fails :bad_arguments

expect parse_request("UNREPOST") fails :bad_id
expect parse_request("DELETE -1") fails :bad_id
expect parse_request("DELETE 99999999999999999999") fails :bad_id
expect parse_request("POST  café: 👩‍👧") is :command(:publish(Draft { body: " café: 👩‍👧", .. }))
expect parse_request("PROTECTED PROTECTED POST hi") fails :unknown_command
expect parse_request("POST {"x".repeat(2_000)}") is :command(_)
expect parse_request("POST {"x".repeat(2_001)}") fails :bad_text
expect parse_request("REPLY 1") fails :bad_text
expect parse_request("REPLY hello") fails :bad_id
expect parse_request("POST  ") fails :bad_text
expect parse_request(concat(["POST caf", [0xe9]])) fails :bad_text
expect parse_request("POST hi\rPOST 9 ann :forged") fails :bad_text

// ## To a client

pub fn ok_line(words: [Text]) -> Text {
  if words.is_empty() { "OK\n" } else { "OK {words.join(" ")}\n" }
}

pub fn error_line(reason: Rejection) -> Text { "ERR {reason.name}\n" }

pub fn goodbye_line(reason: Str) -> Text { "BYE {reason}\n" }

// Whether a post is pushed as it happens, or was asked for with HISTORY.
pub table Timing | verb: Str {
  live           | "POST"
  past           | "PAST"
}

pub fn notice_line(notice: Notice, timing: Timing = :live) -> Text {
  match notice {
    :post(id, post, route) => post_line(timing, id, post, route)
    :withdrawal(id) => "WITHDRAW {id}\n"
  }
}

fn post_line(timing: Timing, id: PostId, post: Post, route: Route) -> Text {
  protection = if post.is_protected { " protected" } else { "" }
  link = match post.link {
    :standalone => ""
    :reply_to(parent, _) => " reply_to={parent}"
    :quote_of(quoted, _) => " quotes={quoted}"
  }

  via = match route {
    :direct => ""
    :reposted_by(name) => " reposted_by={name}"
    :quoted_in(quotation) => " quoted_in={quotation}"
  }

  "{timing.verb} {id} {post.author}{protection}{link}{via} :{post.body}\n"
}
