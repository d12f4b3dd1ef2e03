# Notes

## Open questions
None.

## Rules that must always hold
1. If I block someone, or they block me, neither of us is sent the other's posts, even through somebody else's repost or quotation.
2. My protected post, and whatever is said in answer to it however far down, reaches only me, the followers I've approved and whoever wrote it, whoever reposts or quotes it. That leaves out replies that an earlier version saved, and answers to them.
3. In a thread with no protected post in it, a reply is restricted only by the blocks of its author and the person it answers.
4. I'm sent what the people I follow post, repost and quote, their replies to other people I follow, and anyone's replies to my own posts, live or in history. Nothing else is pushed at me, so a reply goes only to its author, the person it answers and those who follow both, unless somebody reposts or quotes it. Rules 1 and 2 come first.
5. I see a post once in a session, however many friends repost it.
6. When a post is deleted, it's withdrawn from every connected reader who was shown it, live or in history, and from nobody else. A shutdown still withdraws each one that was deleted before it began, if I read what's on its way in the time allowed.
7. Nobody else can post as me, delete my posts, undo my reposts, approve my followers or lift my blocks, and a crash undoes no change that the server has confirmed.
8. If I keep asking for history, I get every post that belongs in my feed and that this session hasn't had, newest first, with none skipped and none twice. I never get one that I couldn't be sent live.
9. I can find in history every post of mine that isn't deleted, within a session's 100,000 posts. Blocks and protection never stop my own post being sent to me, and that brings me nobody else's.
10. I may reply to a person who doesn't follow me 30 times in a burst, and then once a minute.

## Other rules that a user would notice
### Order and shutdown
- A response comes after the pushes for all that happened before the request was read, and before the push that it causes. So PING tells a client that it's up to date.
- All sessions get events in the same order. But a session that's behind when the server ends it gets what's already on its way, skips the remaining posts, and gets its withdrawals in the order that it was shown the posts.
- At a shutdown, a client that's keeping up still has the commands that it had sent carried out. One that has over 16 KB on its way, or more than that to catch up on, gets `BYE shutdown` in place of their responses, and they aren't carried out. So does any client whose next request is a HISTORY or a listing, or whose HISTORY is under way. A command that then waits about 2 seconds for the disk is given up, with `ERR unconfirmed` if it may have been saved.

### Follows, blocks and protection
- A reader who has fallen behind gets a post by the follows, approvals and blocks of the moment that it's sent.
- Blocking, unfollowing or ending an approval doesn't withdraw what a reader was already shown. A later deletion still does.
- Protection belongs to a post, and not to an account. Anyone who isn't blocked may follow. Everyone counts as following themselves.
- An approval opens the author's older protected posts too. The follower can be sent one through a repost or a quotation, or ask for it with HISTORY or `REPOST id`.
- `protected` on a line marks the author's own choice. A reply or a quotation without it may still be restricted by a post further up.
- Repeating a follow, an approval or a block, or undoing a follow, a block or a repost that isn't there, gets `OK`. UNREPOST does even if there's no such post.

### Replies, reposts and quotations
- Ids count up across the whole site.
- You can reply to, repost or quote any post whose restrictions you meet, even if this session wasn't shown it.
- The person that a reply answers is whoever wrote the post that REPLY named, even once that's deleted.
- A protected reply gets `OK` whether or not its author has approved the person it answers, and its author isn't told if it doesn't reach them.
- A reposted or quoted reply goes to the followers of whoever passed it on, whether or not they follow its two parties. Its restrictions still hold.
- Your own post comes by any route, such as a friend's repost, even when someone else's restrictions on it rule you out. Someone else's quotation of it then doesn't.
- Deleting a post leaves its replies and quotations, which keep its restrictions.
- A quotation brings only the post that it quotes, and not the rest of a chain. That post then counts as shown.
- Repeating a repost reaches just the sessions that haven't had the post, and keeps its first place in history. If the repost had given way to 10,000 later ones, it makes a new entry.
- UNREPOST changes only history. A session that's behind still gets the repost live.

### History
- A post with several entries comes once, by the newest that's due.
- HISTORY looks only at your own entries, those of the people you follow and the replies to you, so other posts don't slow it. It starts again from the newest after any new follow, approval or lifted block on the site.
- History has the replies to your posts that an earlier version saved, even those that it didn't send you.
- One HISTORY only goes back in time. What a follow, an approval or a lifted block opens while it's being answered may wait for the next one, even if k is below n.
- Pushes may come among the lines of a HISTORY, but never between a quoted post and its quotation.
- An account's sessions take turns at HISTORY and the listings, so those are slower when many ask at once. A session's pushes wait while it waits for a turn.
- `BYE session_full` may come in place of HISTORY's response. A full session that has no entry due gets the usual response.

### Limits
- The limit on replies is counted for each replier and person answered, across sessions and posts, protected replies included. A burst is whole again after half an hour. Deleting a reply gives nothing back, and a restart resets the count.
- A reply to yourself or to a follower isn't counted, and nor is one that's refused. One that's over the limit gets any other reason for refusal first, but gets `ERR too_fast` even on a full disk, since only a write can show that the disk is full.
- Someone who already has 10,000 blocks can't stop a new stranger's replies.
- Reposts of deleted posts count toward an account's 10,000.
- Toward a reply's or a quotation's 100 authors, one whose restrictions come from both a protected and a public post counts twice. A thread's length doesn't count.
- Deleting, undoing a repost, blocking, unfollowing and ending an approval may use the store's reserve, while it lasts, when the disk or the memory is otherwise full.

### Signing in
- A password's strength is checked only at sign-up. It's compared with the name ignoring the case of A to Z, and in Unicode's NFC form, as it's hashed. So the Kelvin sign counts as a K.
- After 5 wrong passwords, LOGIN gets `ERR try_later`, apart from one try every 1.5 seconds. After about 30, it's one every 30 seconds. But just after a sign-in from the same address, repeating one wrong password doesn't hold off the right one.
- A first line that looks like an HTTP request is closed with no response, to keep browsers out. So a password can't be `HTTP/1.1` or the like, as in `SIGNUP h HTTP/1.1`.
