# Live Follower Feed

This is a TCP server for a small community site's live timelines. It pushes posts, replies, reposts and quotations to the followers who are connected, and withdraws a post when it's deleted. A reader can also ask for what they missed. Accounts, follows, blocks, posts and reposts are saved on disk.

## Try it
Build the server and start it:

    stet build
    tmp/main --listen 127.0.0.1:9000 --data data

Connect from two terminals with `nc 127.0.0.1 9000`, and send each one's first line within 30 seconds. The server's lines are marked `<` here.

    SIGNUP ann correct horse        SIGNUP bob battery staple
    < OK                            < OK
    POST hello
    < OK 1
    < POST 1 ann :hello
                                    FOLLOW ann
                                    < OK
    POST oops
    < OK 2
    < POST 2 ann :oops              < POST 2 ann :oops
    DELETE 2
    < OK
    < WITHDRAW 2                    < WITHDRAW 2
                                    HISTORY 10
                                    < PAST 1 ann :hello
                                    < OK 1

Bob gets post 2 live, and finds post 1, from before he followed Ann, in his history. Read [Running a server](#running-a-server) before you let anyone else connect.

## Writing a client
Lines are UTF-8. A client's lines end with LF or CR LF, and the server's with LF. The first is `SIGNUP name password` or `LOGIN name password`, and the connection closes if that fails. A *session* is one signed-in connection, and an account may have several.

| Request | What it does |
|-|-|
| `FOLLOW name`, `UNFOLLOW name` | Starts or ends a follow. Ending it ends its approval too |
| `APPROVE name`, `UNAPPROVE name` | Lets a follower have your protected posts, or stops that |
| `BLOCK name`, `UNBLOCK name` | A block ends the follows in both directions, and lifting it doesn't bring them back |
| `FOLLOWING`, `FOLLOWERS`, `APPROVED`, `BLOCKS` | Gets `OK` and the names, in order |
| `POST text`, `REPLY id text`, `QUOTE id text` | Publishes a post, and gets `OK id`. Put `PROTECTED` in front to protect it |
| `REPOST id` | Passes a post on to your followers, and keeps that in history |
| `UNREPOST id` | Takes your repost, if there is one, out of history. It withdraws nothing |
| `DELETE id` | Deletes a post of your own |
| `HISTORY n` | Sends up to n entries that this session hasn't had, and then `OK k`, with the number sent. n is 1 to 100 |
| `PING`, `QUIT` | Gets `OK`. QUIT then closes the connection |

Each request gets one response, `OK …` or `ERR reason`. `OK` means that the change is on disk. `ERR` means that nothing changed, except that after `ERR unconfirmed`, or no response, it may have.

| `ERR` reason | What it means |
|-|-|
| `unknown_command` | That isn't a request, or isn't one that can come at this point |
| `bad_arguments` | The request takes no arguments, or HISTORY's isn't a number from 1 to 100 |
| `bad_name`, `bad_text`, `weak_password` | The name, text or password breaks its rule under Limits. A line that isn't UTF-8 gets `bad_text` too |
| `bad_id` | The id isn't a number, or is far too large |
| `name_taken` | Someone has already signed up with that name |
| `bad_login` | The name or the password is wrong |
| `no_such_user`, `yourself` | The name has no account, or is your own |
| `blocked` | You can't follow them, since one of you has blocked the other |
| `not_a_follower` | You can approve or unapprove only a follower |
| `no_such_post` | The post is missing or deleted, its restrictions rule you out, or it isn't yours to delete |
| `too_deep` | The reply or quotation would take on too many authors' restrictions |
| `over_quota` | You have as many posts, follows or blocks as you may |
| `too_fast` | You're over the limit on requests, replies or sign-ups |
| `full` | The server has no room for more data or accounts |
| `try_later` | The server can't do that now, or there have been too many wrong passwords |
| `unconfirmed` | Saving failed partway, so the change may or may not have been made |

These lines can come at any time between responses:

    POST id author [protected] [reply_to=id | quotes=id] [reposted_by=name | quoted_in=id] :text
    WITHDRAW id
    BYE reason

A post that's marked `quoted_in` comes just before the quotation that it belongs to, unless it's deleted or the session has had it. `BYE` ends the connection, for the reason `shutdown`, `full` (of sessions), `idle`, `too_long`, `too_slow` or `session_full`. Any withdrawals that the session is still owed come first. At a shutdown, a reader has about 3 seconds to read them.

**Clear the screen at each sign-in,** and fill it again with HISTORY. A post that's deleted between two sessions is never withdrawn.

HISTORY's lines have the form of a `POST` line, but begin with `PAST`. An *entry* is a post, a reply, a quotation or a kept repost, and they come newest first. A `quoted_in` line doesn't count as one. A k below n means that none is left for now. Asking again goes further back, and also picks up what a new follow, an approval or a lifted block has opened.

### Who gets what
- A post or a quotation goes to its author and their followers, and a repost to the reposter and theirs. A reply goes to its author, to the person it answers, who needn't follow anyone, and to those who follow both. A session gets each post once.
- A post carries its author's *restrictions*: their blocks, in both directions, and their approval if it's protected. A quotation also carries all that the quoted post does. A reply carries the blocks of the person it answers, and every protection that the answered post carries.
- A reader who is ruled out by any of those isn't sent the post, and can't reply to it, repost it or quote it. That holds for the person answered too.
- Restrictions never stop your own post being sent to you, so you can always find it and delete it. If they rule you out, you still can't reply to it, repost it or quote it, and it doesn't bring you the post that it quotes.
- An entry of history is sent just if it would be sent live, were it to happen now. It then counts as shown, so it's withdrawn if it's deleted.

### Limits
| What | Limit |
|-|-|
| A name | 1 to 30 of `a`-`z`, `0`-`9` and `_` |
| A password | At least 8 characters, not a common one, and not the account's name |
| Wrong passwords | 5 for one account from one address. LOGIN then has to wait, even with the right one |
| A post's text | 2,000 bytes, not blank, with no control characters or marks that change the text's direction |
| A line | 4,096 bytes (`too_long`). The first has to come within 30 seconds (`idle`), and any other has to end within 30 seconds of its start |
| An account | 50,000 posts, 10,000 follows and 10,000 blocks. Bursts of 1,000 requests, and then 20 a second, not counting PING and QUIT |
| Replies to someone who doesn't follow you | 30 to each person in a burst, and then one a minute |
| Reposts | An account's latest 10,000 are kept, and the oldest gives way with no error |
| Sign-ups | 1,000 tries a day from one address, and 100,000 accounts in all |
| A reply or a quotation | It may take on the restrictions of 100 authors |
| A session | It ends after 100,000 posts, live or `PAST` (`session_full`), or if it falls 20,000 posts, reposts and deletions behind the whole site (`too_slow`). It's dropped if it reads nothing for a minute while the server is waiting to write |

NOTES.md has the finer rules.

## Running a server
### Warnings
- **The server doesn't speak TLS, and anyone who can reach it can sign up.** On a public network, put a TLS proxy in front of it. All clients then have the proxy's address and share the limits on sign-ups and wrong passwords, so the proxy has to limit each client's connections.
- **Behind a proxy, anyone can keep any member from signing in,** for as long as they keep guessing at that member's password. Open sessions aren't affected.
- **Strangers can fill the server, after which new blocks may get `ERR full`.** Each account may open any number of sessions and store over 100 MB of posts, or 350 MB as deep quotations or replies.
- **Enough accounts can flood someone with replies,** end their session and bury their history. Each stranger's replies are limited, but only a block stops them.

### Sizing
- **Memory.** Set the limit with `STET_MEMORY`, as in `STET_MEMORY=2G`. All the saved data is kept in memory too. When that's full, new posts get `ERR full` and SIGNUP can get `ERR try_later`, but deleting makes room. With a limit under 112 MB, nobody can sign in once it's full.
- **Sessions.** The server admits one for each 512 KB of that limit, which suits sessions of a few thousand posts. If many grow well past that and memory runs short, those that need more are reset, with no `BYE` and no more withdrawals. With 128 MB, 190 sessions began to be reset at about 10,000 posts each.
- **Open files.** That limit caps sessions too. With a hard limit of 1,024, the 449th got `BYE full`.
- **Disk.** Deleting posts may not free a full disk, even after a restart, so give it more room before it fills.
- **Processor.** The server uses one core, and every session looks at every post. That took about 10 ms a post for each 1,000 sessions, and up to 40 ms in the deepest threads. HISTORY took about 1 ms for 100 entries, and 0.2 s to get past 100,000 that it couldn't send. Others are served meanwhile, but a listing of far more than 10,000 names holds them up.

### Data, backups and upgrades
- **`DATA_THERE`.** On its first start, the server warns that it's starting with no data. From then on, set `DATA_THERE=1`. If the path is wrong or the volume isn't mounted, it then refuses to start, where it would have begun an empty site.
- **Backups.** The server makes none, and warns at each start that it knows of none. After `stet release --verify`, `stet deploy backup` writes out/backup, which copies a running server's data. Set `BACKUP_SENT` to the folder where `out/backup send` writes its receipt, or to `none` if the data needs no backup. You can also stop the server with SIGTERM, which takes up to 4 seconds, and copy its data folder.
- **Upgrades.** An earlier version's data still opens, and has no reposts if it's from before HISTORY. A version that old may refuse data that this one has added to, so take a backup first. This version takes about 15 bytes more memory for each reply than early ones did, so raise the limit of a server that's nearly full.

## What's proved, and what's tested
These rules are proved, in whatever order people act. The proofs assume that Stet's store and listener work as documented. They don't rule out a panic, which would end that connection.

- **Who gets a post.** A session is shown only the posts that "Who gets what" gives it, each at most once, and never a deleted one. It's never shown anyone else's post across a block or without approval. That's judged as each batch is sent, and a line that's already on its way isn't called back.
- **No push is skipped.** If a post is still due when the session comes to it, and has been all along, the session gets it, unless it's full or has fallen over 20,000 posts, reposts and deletions behind.
- **Withdrawals.** A session that has caught up has had one withdrawal for each deleted post that it was shown, and no others. When the server ends a session that's behind, it first hands over the ones that are owed, unless the connection is closed, broken or cut off. Nothing is withdrawn once the session has ended.
- **History.** If a session has caught up when it asks, HISTORY passes over nothing that it's due and hasn't had, and that includes all of your own posts that aren't deleted. Of what it has yet to reach, it sends the newest first, and it stops short only when nothing is left or the session ends. For data that an earlier version saved, the order and skipping nothing are only tested.
- **Protected threads.** Your protected post, and every reply or quotation that descends from it, is shown only to you, to the followers you approve at that moment, and to whoever wrote it. **This isn't true of all older threads.** An early version could save a reply two or more steps below a protected post as public. It still is, and so are new answers to it.
- **Replies.** When your session comes to a reply to your post, you get it whoever you follow, unless it's deleted, you've had it, or a block or a protection rules you out. Nobody else gets it but its author and those who follow both, unless it's reposted or quoted.
- **The limit on replies** lets no more than 30 through to you from someone you don't follow, and one for each minute that has passed, until a restart resets it. It never stops a reply to yourself or to a follower. That each reply is put to it, with the right two people and the right time, is only tested.
- **Commands.** A command is refused just when a reason in src/for_proofs/refusals.stet applies, and then changes nothing. That leaves out the server's own refusals: `too_fast`, `full`, `try_later` and `unconfirmed`. A command succeeds only once the store has confirmed it.
- **What's yours.** A connection acts only as the name that signed in. Only you can publish as you, delete your posts, add or undo your reposts, start your follows, approve your followers, and make or lift your blocks. An account is never replaced, and a post is never edited or brought back.
- **Privacy.** A listing has just your own relations. Someone else's post that you're ruled out of gets the same response as a missing one, and follows, approvals and blocks between other people change none of your responses. That leaves out HISTORY, how long a request takes, and the server's own refusals. `ERR blocked` does tell you of a block against you, and a gap in the ids shows that somebody posted.

These are only tested:
- Nobody else can sign in as you. Each "only you" above relies on that.
- Lines are parsed and worded correctly, including the marks on a post.
- A waiting session is woken by a new event, each request is sent its own response, and `BYE` is sent.
- A HISTORY finishes with the right k and at a modest cost, and others are served during it or a listing.
- A shutdown gets to the withdrawals in time, behind a backlog, waiting requests or a stuck disk.
- Weak passwords are refused, and the limits on guessing, sign-ups, pace and sizes hold.
- Confirmed changes survive a crash, `ERR` is true when the disk fails, and things can be taken back when the disk or the memory is full. A new block then works only while the store's reserve lasts.

The limit of 100,000 accounts, and the built server with 10,000 reposts, have only been tried by hand. `stet prove` checks the proofs, and `stet test --scripts` runs the tests. AGENTS.md says where each is.
