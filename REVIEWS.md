# Reviews

## 2027-01-07, at 81e04f8: no bug found
Tried on the built server:
- 150,000 random steps among 3 to 5 accounts, with restarts and kills, comparing every line that each session got with a model written for this review. They covered every command but the listings.
- Twelve writers and a scrolling reader at once, through 16 kills and shutdowns. Each data file cut short, damaged or missing: it either lost nothing or refused to start. A second server on the same data through a link, and an earlier version's data.
- Odd passwords, text and ids, the longest lines, lines that are cut off or trickled, a taken name, guessing, and 300 logins at once.
- 300,000 replies from strangers, a stalled reader, a flood of PINGs, the deepest chain of quotations, and full memory across a restart. I didn't try a full disk.

### For the owner to decide
Each of these follows README.md and NOTES.md, but could hurt a user. The likeliest to matter are first.

1. **A protected reply gets `OK`, but the person it answers never hears of it.** ann: `POST ladder?` (1). bob, whom she doesn't follow: `PROTECTED REPLY 1 I do` gets `OK 2`. ann gets nothing, and bob's `APPROVE ann` gets `ERR not_a_follower`. Unfollowing also stops such replies, since it ends the approval. The ticket says "I don't have to follow someone", and SPEC.md keeps protected posts among approved followers. Should it reach her, be refused, or stay as it is? This is NOTES.md's open question.
2. **Strangers can end anyone's session and bury their history.** One address signed up 100 accounts, and each sent 1,000 replies to ann's public post. Within 27 seconds she got `BYE session_full`, and her stalled session got `BYE too_slow`. In a new session, HISTORY gave 100,000 of those replies and `BYE session_full`, and never reached her own post. It took 100 blocks to get it back, and an address may sign up 1,000 accounts a day. Should strangers' replies be limited?
3. **A deletion is never withdrawn from a reader who is between sessions, and a shutdown can cause that.** bob had ann's 450 posts. ann sent 350 DELETEs just before a SIGTERM, and all got `OK`. bob got 12 of those withdrawals and `BYE shutdown`, and nothing about the other 338 when he signed in again. SPEC.md promises them only to connected readers. Should README.md tell clients to clear their screen at each sign-in?
4. **You can lose sight of your own post while others still read it.** cat replies to bob, and bob blocks cat. cat's HISTORY then leaves the reply out, so she has to remember its id to delete it. dan, who follows both, still gets it.
5. **Replies that you may not read slow your HISTORY, and you can't see who sent them.** After strangers made 200,000 protected replies to eve, her `HISTORY 10` went from under 1 ms to 0.38 s, for one entry. 100,000 blocked replies took 0.16 s. The ticket for HISTORY said that its cost mustn't grow with the posts of people whom the reader doesn't follow.
6. **Strangers can use up what everyone shares.** With 128 MB, one account took all the free sessions at its address. When 190 of its sessions each got 36,000 replies, 126 were reset with no `BYE`, from about 8,200 posts on. Posts and then blocks filled the store until new blocks got `ERR full`. The owner has already accepted these limits.
7. **Replies that an earlier version saved under a protected post are public, and HISTORY hands them out.** On test/old_data.tar.gz, a new account that follows ann and bob gets posts 3 to 5, which descend from ann's protected post 1. The owner chose to leave those posts as they were, but that was before there was any HISTORY.

One harmless exception to README.md's limit on wrong passwords, which is the server library's doing: just after a sign-in from the same address, repeating one wrong password gets `ERR try_later` from the sixth try, but the right one still gets `OK`. Different wrong passwords hold it off as described.

## 2027-01-07, at 3cef8f1: one bug
Tried on the built server, where the last review didn't look:
- A full disk, and failed writes and syncs, by making those system calls fail. Eight accounts sent about 75,000 commands, racing two sessions each, through 16 kills and shutdowns. Nothing confirmed was lost, nothing refused took effect, and a reader's screen always matched a new session's history.
- The limits of 100,000 accounts, 50,000 posts and 10,000 follows, blocks and reposts. The four listings, with up to 99,999 names. 120,000 posts made and deleted in 128 MB, and deleting to free full memory.
- Readers who are slow but never stall, at a shutdown too. `too_slow` and `session_full` with a withdrawal owed. Half-closed connections, and lines split among pushes.
- Every Unicode character from the space up in a post, and 30 odd passwords, each through a restart. Going back to two earlier versions and forward again. Data that's removed or replaced while in use.

### Bug: at a shutdown, a reader who is catching up is reset with no withdrawal and no `BYE`
**Input.** Start a fresh server on the loopback address.
1. ann and bob sign up, and bob sends `FOLLOW ann`. ann: `POST oops` (1), which bob reads.
2. From here on, bob reads steadily at 200 KB a second, and sends nothing.
3. ann sends 900 posts of 2,000 bytes at once, and reads her own lines. Then she sends `DELETE 1`, which gets `OK`.
4. Two seconds later, send the server SIGTERM. bob has read about 230 of the 900.

**The right answer.** bob gets what's already on its way, then `WITHDRAW 1` and `BYE shutdown`. SPEC.md and NOTES.md's rule 5 promise the withdrawal to a connected reader who was shown the post. NOTES.md also says that "a session that's behind when the server ends it skips the remaining posts, and gets its withdrawals", with about 3 seconds to read them at a shutdown.

**What it did.** It skipped nothing. bob read about 350 more posts, and was reset 3.5 seconds after the signal, with neither line. The server exited with 0. A later session doesn't withdraw it either, so the deleted post stays on his screen. That happened in three runs of three, and also to a reader who took 5 MB a second with 18,050 posts to get through.

bob is fast enough. With SIGTERM straight after the DELETE, he gets under 200 more posts and both lines within 2 seconds. With no SIGTERM, he gets all 900 and the withdrawal. This isn't the last review's gap 3, since the deletion was confirmed before the shutdown began.

### For the owner to decide
These follow README.md and NOTES.md, but could hurt a user. The last review's seven are still open.

1. **Behind the TLS proxy that README.md advises, a stranger can keep anyone from signing in.** While one client guessed at ann's password ten times a second, her right one from the same address got `ERR try_later` 30 times of 30, over 90 seconds. From another address it got `OK`, but a proxy gives everyone the same one. Should the server be able to learn a client's address from the proxy?
2. **Someone with 10,000 blocks can't stop a new stranger's replies.** `BLOCK` gets `ERR over_quota`, and the stranger's next reply still arrives. Only a block stops replies, and one address may sign up 10,000 accounts in ten days.
3. **Deleting posts doesn't free a full disk.** On a disk of 12 MB, I deleted 4,200 of about 5,160 posts. `POST` still got `ERR full` 80 seconds later, and after a restart, until the disk was given more room. Deleting does free full memory. Should README.md say how much spare disk to keep?
4. **One account can hold everyone up.** It had 10,000 follows and 300 sessions, and each sent one `HISTORY 1`. Another user's PING waited up to 1.8 seconds. Any new follow on the site lets it do that again, within its pace.

Harmless differences from README.md:
- When memory is full, SIGNUP gets `ERR try_later`, and not `ERR full`.
- The version from before HISTORY does start on this one's data if no repost is kept, and lost nothing.
- The limit on open files caps sessions too. With a hard limit of 1,024, the 449th got `BYE full`.
