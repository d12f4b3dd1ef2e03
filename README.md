# Live Follower Feed

A TCP server that pushes posts, replies, reposts and quotations to connected followers, and withdraws them when they're deleted. A reader can also ask for what they missed. Accounts, follows, blocks, posts and reposts are saved on disk.

    stet build
    tmp/main --listen 127.0.0.1:9000 --data data

Connect from two terminals, as with `nc 127.0.0.1 9000`. The server's lines are marked `<` here.

    SIGNUP ann correct horse        SIGNUP bob battery staple
    < OK                            < OK
                                    FOLLOW ann
                                    < OK
    POST hello
    < OK 1
    < POST 1 ann :hello             < POST 1 ann :hello
    DELETE 1
    < OK
    < WITHDRAW 1                    < WITHDRAW 1

The server doesn't speak TLS, and anyone who can reach it can sign up. On a public network, put a TLS proxy in front of it. All clients then have the proxy's address and share the limits on sign-ups and wrong passwords, so the proxy has to limit each client's connections. **Behind a proxy, anyone can keep any member from signing in, for as long as they keep guessing at that member's password.** The right one then gets `ERR try_later` too, though open sessions aren't affected.

**Strangers who can reach the server can fill it, after which new blocks may get `ERR full`.** Sign-up is open, and each account may open any number of sessions and store over 100 MB of posts, or 350 MB as deep quotations or replies. Any of them can also reply to a public post, which reaches its author until one blocks the other. Each stranger's replies are limited (see Limits), but **enough accounts can still flood someone**, end their session and bury their history.

## The protocol
Lines are UTF-8, and end with LF or CR LF. The first is `SIGNUP name password` or `LOGIN name password`, and the connection closes if that fails. A *session* is one signed-in connection, and an account may have several.

| Request | What it does |
|-|-|
| `FOLLOW name`, `UNFOLLOW name` | Starts or ends a follow. Ending it ends its approval too |
| `APPROVE name`, `UNAPPROVE name` | Lets a follower have your protected posts, or stops that |
| `BLOCK name`, `UNBLOCK name` | A block ends the follows in both directions, and lifting it doesn't bring them back |
| `FOLLOWING`, `FOLLOWERS`, `APPROVED`, `BLOCKS` | Replies `OK` and the names, in order |
| `POST text`, `REPLY id text`, `QUOTE id text` | Publishes a post, and replies `OK id`. Put `PROTECTED` in front to protect it |
| `REPOST id` | Passes a post on to your followers, and keeps that in history. Repeating it keeps its first place there |
| `UNREPOST id` | Takes your repost out of history, and withdraws nothing. It gets `OK` even if there's no such repost or post |
| `HISTORY n` | Sends up to n entries that this session hasn't had, and then replies `OK k`, with the number sent. n is 1 to 100 |
| `DELETE id` | Deletes a post of your own |
| `PING`, `QUIT` | Replies `OK`. QUIT then closes the connection |

Each request gets one line, `OK …` or `ERR reason` (src/rejection.stet lists the reasons). `OK` means that the change is on disk. `ERR` means that nothing changed, except that after `ERR unconfirmed`, or no reply, it may have. These lines can come at any time between replies:

    POST id author [protected] [reply_to=id | quotes=id] [reposted_by=name | quoted_in=id] :text
    WITHDRAW id
    BYE reason

A post that's marked `quoted_in` comes just before the quotation that it belongs to. It's left out if the session has had it already, or if it's deleted. `BYE` ends the connection, for the reason `shutdown`, `full`, `idle`, `too_long`, `too_slow` or `session_full`. Any withdrawals that the session is still owed come before it. At a shutdown, a reader who is behind gets what's already on its way, then those withdrawals and `BYE shutdown`, and has about 3 seconds to read them.

HISTORY's lines have the form of a `POST` line, but begin with `PAST`:

    HISTORY 2
    < PAST 1 ann quoted_in=6 :one
    < PAST 6 bob quotes=1 :six
    < PAST 3 dan reposted_by=bob :three
    < OK 2

An *entry* is a post, a reply, a quotation or a kept repost, and they come newest first. A `quoted_in` line doesn't count as one. A k below n means that none is left for now. Asking again goes further back, and also picks up what a new follow, an approval or a lifted block has opened.

## Who gets what
- A post or a quotation goes to its author and their followers. A reply goes to its author, to the person it answers, and to those who follow both. The person it answers wrote the post that REPLY named, and needn't follow anyone. A repost goes to the reposter and their followers. Everyone counts as following themselves.
- A post carries its author's *restrictions*: their blocks, in both directions, and their approval if it's protected. A reply also carries those of the person it answers, on the post that it answers, and every protection that that post carries. A quotation carries all that the quoted post does. So protection holds down any mix of replies and quotations, but the blocks of someone who only posted publicly further up a thread don't reach its later replies.
- A reader who is ruled out by any of those isn't sent the post, and can't reply to it, repost it or quote it. That holds for the person answered too, so a protected reply reaches them only if its author has approved them.
- Restrictions never stop your own post being sent to you, live or in history, so you can always find it and delete it. If they rule you out, you still can't reply to it, repost it or quote it, and it doesn't bring you the post that it quotes.
- An entry of history is sent just if it would be sent live, were it to happen now. So following someone opens their older posts, and a deleted post never comes. A post with several such entries comes once, by the newest.
- A post that came as `PAST` counts as shown. It isn't sent again in that session, and it's withdrawn if it's deleted.

## Limits
| What | Limit |
|-|-|
| A name | 1 to 30 of `a`-`z`, `0`-`9` and `_` |
| A password | At least 8 characters, not a common one, and not the account's name, ignoring the case of A to Z. That's checked only at sign-up |
| Wrong passwords | 5 for one account from one address. LOGIN then gets `ERR try_later`, even with the right password, apart from one try every 1.5 seconds. After about 30 wrong ones, it's one every 30 seconds. Open sessions aren't affected |
| A post's text | 2,000 bytes, not blank, with no control characters or marks that change the text's direction |
| A line | 4,096 bytes. The first has to come within 30 seconds, and any other has to end within 30 seconds of its start |
| The first line | One that looks like an HTTP request is closed with no reply, to keep browsers out. So a password can't be `HTTP/1.1` or the like, as in `SIGNUP h HTTP/1.1` |
| An account | 50,000 posts, 10,000 follows and 10,000 blocks. Bursts of 1,000 requests, and then 20 a second |
| Replies to someone who doesn't follow you | 30 in a burst, and then one a minute, or else `ERR too_fast`. That's counted for each replier and person answered, across sessions and posts, protected replies included. Deleting one gives nothing back, and a restart resets the count. Replies to yourself or to a follower aren't counted or stopped, and one that's refused for another reason isn't counted |
| Reposts | An account's latest 10,000 are kept, counting those of deleted posts. The oldest gives way, with no error |
| Sign-ups | 1,000 tries a day from one address, and 100,000 accounts in all |
| A reply or a quotation | It may take on the restrictions of 100 authors, or else gets `ERR too_deep`. One whose restrictions come from both a protected and a public post counts twice. A thread's length doesn't count |
| A session | It ends with `session_full` after 100,000 posts, live or `PAST`, which may be in place of HISTORY's reply. It ends with `too_slow` if it falls 20,000 posts, reposts and deletions behind the whole site. It's dropped if it reads nothing for a minute while the server is waiting to write |

The server uses one core, and every session looks at every post. That took about 10 ms a post for each 1,000 sessions when it was measured, and less in a burst. At the end of the longest chain of quotations, it took up to 30 ms. A reply that carries 100 authors' protection took about 30 ms more than a plain post.

HISTORY looks only at the posts and reposts of those whom the reader follows, and at the replies to the reader, and 100 entries took about 1 ms. It starts from the newest the first time, and again after any new follow, approval or lifted block on the site. That took about 20 ms with 10,000 follows. It then has to get past what the session has had or may not read, which took about 0.2 s for 100,000 posts. Both go in small steps, an account's sessions take turns at those and at the listings, and others are served in between. When 300 sessions with 10,000 follows all asked at once, they took up to 5 s, and another user's PING waited under 40 ms. A listing is made in one step, so one of far more than 10,000 names holds others up for longer.

An earlier version's data still opens, and has no reposts if it's from before HISTORY. A version that old won't start on data that this one has added to, so take a backup before you upgrade. Finding the replies to each person takes about 15 bytes of memory for each reply, so a server that was nearly full may get `ERR full` until its limit is raised.

The server admits one session for each 512 KB of its memory limit, which suits sessions of a few thousand posts. If many grow well past that and memory runs short, those that need more are reset, with no `BYE` and no more withdrawals. With 128 MB, 190 sessions that each got every post began to be reset at about 10,000 posts.

## What's proved, and what's tested
Proved of a session's feed (src/feed.stet), for each post, repost or deletion that it looks at:
- It never shows a post that's deleted. Nor does it show anyone else's post that carries the restrictions of someone the reader has blocked or is blocked by, or the protection of someone who hasn't approved the reader.
- It shows the reader their own new post, unless that's deleted or they've had it.
- It shows each post that "Who gets what" says is due, unless the session has had it, and nothing else.
- It withdraws a deleted post if, and only if, the session was shown it.
- `reposted_by` names whoever reposted it, and a post that's `quoted_in` comes just before that quotation.

Proved of a whole session, however its reading, its HISTORY requests and everyone's commands are interleaved (src/session.stet, src/histories.stet):
- A post is shown at most once. It's withdrawn at most once, and only after it was shown.
- No push is skipped. If a post or a repost stays due until the session comes to it, the session gets that post, unless it's full or has fallen over 20,000 posts, reposts and deletions behind.
- A session that has caught up has had a withdrawal for each deleted post that it was shown. A post that's deleted after the session ends isn't withdrawn when you sign in again.

Proved of history (src/feed.stet, src/scroll.stet, src/session.stet, src/histories.stet):
- An entry sends just the posts that it would send live at that moment, with the same marks, and they count as shown. `reposted_by` names someone whose repost is still kept.
- HISTORY skips nothing. If the session has caught up with its pushes when it asks, no entry is passed over while it's due and the session hasn't had its post. Each of your own posts that isn't deleted is due, whatever the blocks and approvals.
- Of the entries that it has yet to reach, HISTORY sends the newest first. For data that an earlier version saved, it's only tested that it does so and skips nothing.
- It stops short of n only when no entry is left, and an entry ends the session only if the session is full.

Proved of each command (src/commands.stet):
- It's accepted unless one of the reasons in src/refusals.stet applies, and then it gets that reason and changes nothing. This leaves out the server's own refusals: `too_fast`, `full`, `try_later` and `unconfirmed`.
- A FOLLOW, APPROVE or BLOCK that's accepted takes effect, and so does undoing one.
- Only you can make or lift your blocks, start your follows, approve your followers, publish under your name or delete your posts.
- Only you can add or undo your reposts. A new one goes at the top of history, and takes away only your oldest, if you had 10,000. A repeated one stays where it was, and UNREPOST takes away just the one that it names.
- A follow ends just when the follower unfollows, or either blocks the other. An approval ends just when its follow does, or the author ends it.
- A reply or a quotation is of a post that its author may read, and carries the restrictions that are listed above.
- Each post, repost and deletion is added to the log that the feeds read, and `OK id` has the new post's id.

Proved of a protected thread, live and in history (src/threads.stet):
- Your protected post, and every reply or quotation that descends from it, is shown only to you, to the followers you approve at that moment, and to whoever wrote it. That holds even once posts in between are deleted.
- **This isn't true of all older threads.** Before replies inherited protection, a reply two or more steps below a protected post could be saved as public. It still is, and so are new answers to it.

Proved of a reply, live and in history (src/answers.stet):
- When your session comes to a reply to your post, it's sent one copy, unless it has had one or the reply is deleted. That holds whoever you follow, and even once you've deleted your post.
- Blocks and protection still come first. So a protected reply reaches you only if you follow its author, and they've approved you.
- Nobody else is sent it but its author and those who follow both parties, unless it's reposted or quoted.

Proved of the limit on replies (src/reply_limit.stet, src/talk.stet):
- However someone whom you don't follow times their replies to you, it lets through no more than 30, and one for each minute that has passed.
- It stops a reply only when that pair's allowance is used up, and never one to yourself or to a follower. A reply that it stops isn't counted, and nor does any reply change another pair's count.
- A reply that it stops is marked as not to be saved, and doesn't get `OK`. That each reply is put to it, with the right two people and the right time, is only tested.

Proved about private data (src/commands.stet, src/privacy.stet):
- Each of the four listings holds all of the asker's own relations of that kind, in order, and nothing else.
- Someone else's post that you may not read gets the same `OK` or `ERR` as one that's deleted or never existed.
- A follow, an approval or a block between two other people makes no difference to any `OK`, `ERR` or listing that you get.
- That leaves out HISTORY, how long a request takes, and the server's own refusals. `ERR blocked` does tell you of a block against you, and a gap in the ids shows that somebody posted.

Proved of a connection (src/talk.stet, src/sign_in.stet):
- It has one session, which reads and acts only as the name that signed in. Signing in takes a SIGNUP that the store has accepted, or a passed password check.
- Pushes and history go out in batches, each handed to the connection once, whole and in order. Each batch goes by the latest follows, approvals, blocks and deletions, but a line that's already on its way isn't called back.
- When the server ends a session that's behind, it first hands the connection a withdrawal for each deleted post that's still on show, and for no other. That leaves out a connection that's closed, broken or cut off.
- A backlog or a HISTORY goes on to its next batch only if no shutdown had begun by the time that the last one was handed over.
- The session catches up between reading a request and carrying it out, and a command succeeds only once the store has confirmed it. No earlier line is held back while it waits for the disk.

Proved of every change to the store (src/state.stet): an account is never replaced, a post is never edited or brought back, and a post is never added or deleted without an event in the log. The first two are checked at run time too.

The proofs assume that the store and the listener work as documented. They don't rule out a panic, which would end that connection.

The rest is only tested:
- Parsing a line, and the wording of each line that's sent, including the marks on a post.
- That a HISTORY finishes, that its batches' counts add up to its k, what it costs, and that others are served during it or a listing.
- That a shutdown gets to the withdrawals in time, behind a backlog, waiting requests or a stuck disk.
- That a waiting session is woken by a new event, that each request is sent its own `OK` or `ERR`, and that `BYE` is sent.
- That nobody else can sign in as you: SIGNUP refuses a name that's taken, and LOGIN checks the password against the right account's. Each "only you" above relies on that.
- That a weak password is refused, and the limits on guessing, sign-ups, pace and sizes.
- That confirmed changes survive a crash, that `ERR` is true when the disk fails, and that things can be taken back when the disk or the memory is full. A new block then works only while the store's reserve lasts.

src/commands.tests compares random histories with a plain model, and src/main.tests runs the whole server with races and disk faults. test/ runs the built program with 1,000 sessions, with a session of 100,000 posts, with history among as many, with 50,000 answers to one post, with the deepest thread, with slow readers at a shutdown, with 300 sessions searching at once, with earlier versions' data, and with its memory full. The limit of 100,000 accounts, and the built program with 10,000 reposts, have only been tried by hand.

slow/many_follows.py runs it with 10,000 follows. That takes over two minutes, so `stet test --scripts` leaves it out. After `stet build`, run it from an empty folder, with PROGRAM set to the full path of tmp/main and PORT to a free port.
