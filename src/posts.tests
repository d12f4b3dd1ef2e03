fn quote(author: Name, quoted: Post) -> Post {
  Post { author, link: quote_link(PostId(1), quoted), body: "look" }
}

test "a chain of quotations is limited by its authors, and not by its length" {
  var post = Post { author: "ann", body: "first" }
  for _ in 0..1_000 { post = quote("ann", post) }

  for n in 0..max_quoted_parties { post = quote(Name("author_{n}"), post) }

  expect post.parties().size == max_quoted_parties + 1
  expect quote("bob", post) fails :too_deep
}

test "an author who answers their own post counts once in a chain" {
  var post = Post { author: "ann", body: "first" }
  post = Post { author: "ann", link: :reply_to(PostId(1), post.own_party()), body: "second" }
  for n in 1..=99 { post = quote(Name("author_{n}"), post) }

  post = quote("bob", post)  // This quotes 100 authors.
  expect quote("cat", post) fails :too_deep
}
