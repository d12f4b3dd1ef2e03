# Notes

## Open questions
None.

## Rules that must always hold
1. If I block someone, or they block me, neither of us is sent the other's posts, even through somebody else's repost or quotation.
2. My protected post, and whatever is said in answer to it however far down, reaches only me, the followers I've approved and whoever wrote it, whoever reposts or quotes it. That leaves out replies that an earlier version saved, and answers to them.
3. In a thread with no protected post in it, a reply is restricted only by the blocks of its author and the person it answers.
4. I'm sent what the people I follow post, repost and quote, their replies to other people I follow, and anyone's replies to my own posts, live or in history. Nothing else is pushed at me, so a reply goes only to its author, the person it answers and those who follow both, unless somebody reposts or quotes it. Rules 1 and 2 come first.
5. I see a post once in a session, however many friends repost it.
6. When a post is deleted, it's withdrawn from every connected reader who was shown it, live or in history, and from nobody else. A shutdown still withdraws each one that was deleted before it began, if I read what's on its way in the time allowed.
7. Nobody else can post as me, delete my posts, undo my reposts, approve my followers or lift my blocks, and a crash undoes no change that the server has confirmed.
8. If I keep asking for history, I get every post that belongs in my feed and that this session hasn't had, newest first, with none skipped and none twice. I never get one that I couldn't be sent live.
9. I can find in history every post of mine that isn't deleted, within a session's 100,000 posts. Blocks and protection never stop my own post being sent to me, and that brings me nobody else's.
10. I may reply to a person who doesn't follow me 30 times in a burst, and then once a minute.

## Other rules that a user would notice
- A reply to a request comes after the pushes for all that happened before the request was read, and before the push that it causes. So PING tells a client that it's up to date.
- All sessions get events in the same order. But a session that's behind when the server ends it skips the remaining posts, and gets its withdrawals in the order that it was shown the posts. At a shutdown, it has about 3 seconds to read them, and what was already on its way.
- At a shutdown, a client that's keeping up still has the commands that it had sent carried out. One that has over 16 KB on its way, or more than that to catch up on, gets `BYE shutdown` in place of their replies, and they aren't carried out. So does any client whose next request is a HISTORY or a listing, or whose HISTORY is under way. A command that then waits about 2 seconds for the disk is given up, with `ERR unconfirmed` if it may have been saved.
- A post's audience is judged as it's about to be sent to each session. A reader who has fallen behind gets it by the follows, approvals and blocks of that moment, and doesn't get it at all if it has been deleted.
- Blocking, unfollowing or ending an approval doesn't withdraw what a reader was already shown. A later deletion still does.
- Protection belongs to a post, and not to an account. Anyone who isn't blocked may follow, and an author approves followers one by one.
- A protected reply gets `OK` whether or not its author has approved the person it answers, and its author isn't told if it doesn't reach them.
- An approval opens the author's older protected posts too. The follower can be sent one through a repost or a quotation, or ask for it with HISTORY or `REPOST id`.
- History has the replies to your posts that an earlier version saved, even those that it didn't send you.
- Only a block stops all of someone's replies to you. They count toward a session's 100,000 posts, like any others.
- A pair's burst of replies comes back at one a minute, so it's whole after half an hour. A reply that's over the limit gets `ERR too_fast` even on a full disk, since only a write can show that the disk is full.
- A reposted or quoted reply goes to the followers of whoever passed it on, whether or not they follow its two parties. Its restrictions still hold.
- A post that you may not read, or someone else's post that you try to delete, gets `ERR no_such_post`, as a missing one does. Following someone across a block gets `ERR blocked`.
- Ids count up across the whole site, so a gap shows that somebody posted, but not who or what.
- You can reply to, repost or quote any post that you may read, even if this session wasn't shown it.
- Your own post comes by any route, such as a friend's repost, even when someone else's restrictions on it rule you out. Someone else's quotation of it then doesn't.
- Repeating a repost reaches just the sessions that haven't had the post. If the repost had given way to 10,000 later ones, it makes a new entry in history.
- UNREPOST changes only history. A session that's behind still gets the repost live.
- One HISTORY only goes back in time. What a follow, an approval or a lifted block opens while it's being answered may wait for the next one, even if k is below n.
- Pushes may come among the lines of a HISTORY, but never between a quoted post and its quotation.
- An account's sessions take turns at HISTORY and the listings, so those are slower when many ask at once. A session's pushes wait while it waits for a turn.
- A full session that has no entry due gets HISTORY's usual reply.
- Deleting a post leaves its replies and quotations, which keep its restrictions.
- A quotation brings only the post that it quotes, and not the rest of a chain. That post then counts as seen: it isn't sent again in the session, and it's withdrawn if it's deleted.
- `protected` on a line marks the author's own choice. A reply or a quotation without it may still be restricted by a post further up.
- A saved post keeps the restrictions that it was saved with. Earlier versions gave a reply only those of its two parties, so such a reply may be public though a post further up is protected. New answers to it are then public too.
- Repeating a follow, an approval or a block, or undoing a follow or a block that isn't there, gets `OK`.
- Deleting, undoing a repost, blocking, unfollowing and ending an approval may use the store's reserve, while it lasts, when the disk or the memory is otherwise full. With a memory limit under 112 MB, nobody can sign in once it's full.
- A password is compared with the name in Unicode's NFC form, as it's hashed. So the Kelvin sign counts as a K.
