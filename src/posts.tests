fn quote(author: Name, quoted: Post) -> Post {
  Post { author, link: quote_link(PostId(1), quoted), body: "look" }
}

fn reply(author: Name, parent: Post, is_protected: Bool = false) -> Post {
  link = Link.reply_to(PostId(1), parent.own_party())
  Post { author, is_protected, link, body: "yes", inherited: inherited_from(parent) }
}

test "a chain of quotations is limited by its authors, and not by its length" {
  var post = Post { author: "ann", body: "first" }
  for _ in 0..1_000 { post = quote("ann", post) }

  for n in 0..max_parties_taken_on { post = quote(Name("author_{n}"), post) }

  expect post.parties().size == max_parties_taken_on + 1
  expect quote("bob", post) fails :too_deep
}

test "an author who answers their own post counts once in a chain" {
  var post = Post { author: "ann", body: "first" }
  post = Post { author: "ann", link: :reply_to(PostId(1), post.own_party()), body: "second" }
  for n in 1..=99 { post = quote(Name("author_{n}"), post) }

  post = quote("bob", post)  // This quotes 100 authors.
  expect quote("cat", post) fails :too_deep
}

// Returns the last of a thread of protected posts, by p1, p2 and so on.
fn protected_thread(authors: Int) -> Post {
  var post = Post { author: "p1", is_protected: true, body: "first" }
  for n in 2..=authors { post = reply(Name("p{n}"), post, is_protected: true) }

  post
}

test "a reply may take on 100 authors, and no more" {
  last = protected_thread(101)
  expect last.parties().size == 101
  expect reply("p101", last) fails :too_deep
  expect reply("p1", last) fails :too_deep
}

test "someone with a protected post further up counts twice when their public one is answered" {
  _ = reply("ann", reply("p1", protected_thread(99)))
  public = reply("p1", protected_thread(100))
  expect reply("ann", public) fails :too_deep
}

test "neither a thread's length nor those who posted publicly in it count toward the limit" {
  var post = protected_thread(99)
  for n in 0..1_000 {
    post = reply(Name("author_{n}"), post)
    post = reply(Name("p{n % 99 + 1}"), post, is_protected: true)
  }

  expect post.inherited.size == 99
}

test "a reply to a chain of public quotations takes on only the last quoter" {
  var post = Post { author: "ann", body: "first" }
  for n in 1..=100 { post = quote(Name("author_{n}"), post) }

  expect reply("bob", post).parties().map(party => "{party.name}") == ["bob", "author_100"]
}

test "a quotation of a reply counts the protections that it inherited" {
  _ = quote("bob", reply("ann", protected_thread(99)))
  public = reply("ann", protected_thread(100))
  expect quote("bob", public) fails :too_deep
}
