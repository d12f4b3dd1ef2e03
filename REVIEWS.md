# Reviews

## 2027-01-07, at 81e04f8: no bug found
Tried on the built server:
- 150,000 random steps among 3 to 5 accounts, with restarts and kills, comparing every line that each session got with a model written for this review. They covered every command but the listings.
- Twelve writers and a scrolling reader at once, through 16 kills and shutdowns. Each data file cut short, damaged or missing: it either lost nothing or refused to start. A second server on the same data through a link, and an earlier version's data.
- Odd passwords, text and ids, the longest lines, lines that are cut off or trickled, a taken name, guessing, and 300 logins at once.
- 300,000 replies from strangers, a stalled reader, a flood of PINGs, the deepest chain of quotations, and full memory across a restart. I didn't try a full disk.

### For the owner to decide
Each of these follows README.md and NOTES.md, but could hurt a user. The likeliest to matter are first.

1. **A protected reply gets `OK`, but the person it answers never hears of it.** ann: `POST ladder?` (1). bob, whom she doesn't follow: `PROTECTED REPLY 1 I do` gets `OK 2`. ann gets nothing, and bob's `APPROVE ann` gets `ERR not_a_follower`. Unfollowing also stops such replies, since it ends the approval. The ticket says "I don't have to follow someone", and SPEC.md keeps protected posts among approved followers. Should it reach her, be refused, or stay as it is? This is NOTES.md's open question.
2. **Strangers can end anyone's session and bury their history.** One address signed up 100 accounts, and each sent 1,000 replies to ann's public post. Within 27 seconds she got `BYE session_full`, and her stalled session got `BYE too_slow`. In a new session, HISTORY gave 100,000 of those replies and `BYE session_full`, and never reached her own post. It took 100 blocks to get it back, and an address may sign up 1,000 accounts a day. Should strangers' replies be limited?
3. **A deletion is never withdrawn from a reader who is between sessions, and a shutdown can cause that.** bob had ann's 450 posts. ann sent 350 DELETEs just before a SIGTERM, and all got `OK`. bob got 12 of those withdrawals and `BYE shutdown`, and nothing about the other 338 when he signed in again. SPEC.md promises them only to connected readers. Should README.md tell clients to clear their screen at each sign-in?
4. **You can lose sight of your own post while others still read it.** cat replies to bob, and bob blocks cat. cat's HISTORY then leaves the reply out, so she has to remember its id to delete it. dan, who follows both, still gets it.
5. **Replies that you may not read slow your HISTORY, and you can't see who sent them.** After strangers made 200,000 protected replies to eve, her `HISTORY 10` went from under 1 ms to 0.38 s, for one entry. 100,000 blocked replies took 0.16 s. The ticket for HISTORY said that its cost mustn't grow with the posts of people whom the reader doesn't follow.
6. **Strangers can use up what everyone shares.** With 128 MB, one account took all the free sessions at its address. When 190 of its sessions each got 36,000 replies, 126 were reset with no `BYE`, from about 8,200 posts on. Posts and then blocks filled the store until new blocks got `ERR full`. The owner has already accepted these limits.
7. **Replies that an earlier version saved under a protected post are public, and HISTORY hands them out.** On test/old_data.tar.gz, a new account that follows ann and bob gets posts 3 to 5, which descend from ann's protected post 1. The owner chose to leave those posts as they were, but that was before there was any HISTORY.

One harmless exception to README.md's limit on wrong passwords, which is the server library's doing: just after a sign-in from the same address, repeating one wrong password gets `ERR try_later` from the sixth try, but the right one still gets `OK`. Different wrong passwords hold it off as described.
