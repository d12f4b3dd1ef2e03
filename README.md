# Live Follower Feed

A TCP server that pushes posts, replies, reposts and quotations to connected followers, and withdraws them when they're deleted. Accounts, follows, blocks and posts are saved on disk.

    stet build
    tmp/main --listen 127.0.0.1:9000 --data data

Connect from two terminals, as with `nc 127.0.0.1 9000`. The server's lines are marked `<` here.

    SIGNUP ann correct horse        SIGNUP bob battery staple
    < OK                            < OK
                                    FOLLOW ann
                                    < OK
    POST hello
    < OK 1
    < POST 1 ann :hello             < POST 1 ann :hello
    DELETE 1
    < OK
    < WITHDRAW 1                    < WITHDRAW 1

The server doesn't speak TLS, and anyone who can reach it can sign up. On a public network, put a TLS proxy in front of it.

## The protocol
Lines are UTF-8, and end with LF or CR LF. The first is `SIGNUP name password` or `LOGIN name password`, and the connection closes if that fails. A *session* is one signed-in connection, and an account may have several.

| Request | What it does |
|-|-|
| `FOLLOW name`, `UNFOLLOW name` | Starts or ends a follow. Ending it ends its approval too |
| `APPROVE name`, `UNAPPROVE name` | Lets a follower have your protected posts, or stops that |
| `BLOCK name`, `UNBLOCK name` | A block ends the follows in both directions, and lifting it doesn't bring them back |
| `FOLLOWING`, `FOLLOWERS`, `APPROVED`, `BLOCKS` | Replies `OK` and the names, in order |
| `POST text`, `REPLY id text`, `QUOTE id text` | Publishes a post, and replies `OK id`. Put `PROTECTED` in front to protect it |
| `REPOST id` | Passes a post on to your followers |
| `DELETE id` | Deletes a post of your own |
| `PING`, `QUIT` | Replies `OK`. QUIT then closes the connection |

Each request gets one line, `OK …` or `ERR reason` (src/rejection.stet lists the reasons). `OK` means that the change is on disk. `ERR` means that nothing changed, except that after `ERR unconfirmed`, or no reply, it may have. These lines can come at any time between replies:

    POST id author [protected] [reply_to=id | quotes=id] [reposted_by=name | quoted_in=id] :text
    WITHDRAW id
    BYE reason

A post that's marked `quoted_in` comes just before the quotation that it belongs to. It's left out if the session has had it already, or if it's deleted. `BYE` ends the connection, for the reason `shutdown`, `full`, `idle`, `too_long`, `too_slow` or `session_full`.

## Who gets what
- A post or a quotation goes to its author and their followers. A reply goes to its author, and to those who follow both its author and the person it answers. A repost goes to the reposter and their followers. Everyone counts as following themselves.
- A post carries its author's *restrictions*: their blocks, in both directions, and their approval if it's protected. A reply also carries those of the person it answers, on the post that it answers. A quotation carries all that the quoted post does.
- A reader who is ruled out by any of those isn't sent the post, and can't reply to it, repost it or quote it.
- Feeds are live. There's no history for a reader who was away.

## Limits
| What | Limit |
|-|-|
| A name | 1 to 30 of `a`-`z`, `0`-`9` and `_` |
| A password | At least 8 characters, and not a common one |
| Wrong passwords | 5 for one account from one address. LOGIN then gets `ERR try_later`, even with the right password, apart from one try every 1.5 seconds. After about 30 wrong ones, it's one every 30 seconds. Open sessions aren't affected |
| A post's text | 2,000 bytes, not blank, with no control characters or marks that change the text's direction |
| A line | 4,096 bytes. The first has to come within 30 seconds |
| An account | 50,000 posts, 10,000 follows and 10,000 blocks. Bursts of 1,000 requests, and then 20 a second |
| Sign-ups | 1,000 tries a day from one address, and 100,000 accounts in all |
| A chain of quotations | 100 quoted authors. One who has both protected and public posts in it counts twice |
| A session | It ends with `session_full` after 100,000 posts, and with `too_slow` if it falls 20,000 posts, reposts and deletions behind the whole site. It's dropped if it reads nothing for a minute while the server is waiting to write |

The server uses one core, and every session looks at every post. That took about 10 ms a post for each 1,000 sessions when it was measured, and less in a burst.

## What's proved, and what's tested
Proved of a session's feed (src/feed.stet), for each post, repost or deletion that it looks at:
- It never shows a post that's deleted, that carries the restrictions of someone the reader has blocked or is blocked by, or that carries the protection of someone who hasn't approved the reader.
- It shows each post that "Who gets what" says is due, unless the session has had it, and nothing else. So no post is shown twice in a session.
- It withdraws a deleted post if, and only if, the session was shown it, and only once.

Proved of each command (src/commands.stet):
- Only you can make or lift your blocks, start your follows, approve your followers, publish under your name or delete your posts.
- A reply or a quotation is of a post that its author may read, and carries the restrictions that are listed above.
- Each post, repost and deletion that succeeds is added to the log that the feeds read.

The proofs assume that the store's tables work as documented. Two more rules are checked on every change: an account is never replaced, and a post is never edited or brought back.

The rest is only tested. That includes signing in, parsing and writing lines, that the log keeps its events and each connection sends what its feed returns, that unfollowing and blocking end follows and approvals, the limits, and that confirmed changes survive a crash. src/commands.tests compares random histories with a plain model, src/main.tests runs the whole server with races and disk faults, and test/ runs the built program, with up to 1,000 sessions.
