# Notes

## Open questions
SPEC.md leaves these open. Each has the answer that the program gives.

- **Does a reply reach the person it answers?** Only if they follow its author, since replies "go to those who follow both parties". There is no separate stream of mentions.
- **Is "follows both parties" a restriction that a repost carries?** No. A reposted or quoted reply goes to the followers of whoever passed it on. Both parties' blocks and protection still hold.
- **Is it a post or an account that's protected?** A post. Anyone who isn't blocked may follow an account, and its owner approves followers one by one.
- **What does a reader get of a quotation, if they may not see the quoted post?** Nothing, not even the quoter's own words.
- **Has a reader "seen" a post that came with a quotation?** Yes. It isn't sent again in that session, and it's withdrawn if it's deleted.

## Rules that must always hold
1. If I block someone, or they block me, neither of us is sent the other's posts, even through somebody else's repost or quotation.
2. My protected posts reach only the followers I've approved, whoever reposts or quotes them.
3. I'm sent what the people I follow post, repost and quote, and their replies to other people I follow. Nothing else is pushed at me.
4. I see a post once in a session, however many friends repost it.
5. When a post is deleted, it's withdrawn from every connected reader who was shown it, and from nobody else.
6. Nobody else can post as me, delete my posts, approve my followers or lift my blocks.
7. What the server has confirmed, such as a block or a deletion, still holds after a crash.
