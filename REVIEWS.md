# Reviews

## 2027-01-07, after moving answers was added
**No bug was found.** All of this was tried on the built server:
- 54 random histories of 3,000 steps, against a separate model of the rules, with restarts. Half of them dealt checks. They had about 4,400 settled cases, 560 second hearings and 480 moves.
- 300 races between two moves of one answer, upvotes at its three possible addresses, a deletion, and a vote that closes the original. Also 40 posts racing for a daily limit.
- Five kills while 3,000 of the largest answers were being moved, a move repeated with its `idempotency-key`, a second server on the same folder, and data from two older releases.
- Odd tags, titles, ids, originals and cursors, callers without the right, and a queue of 10,000 cases.
- A journal cut in half. After a clean stop the server refuses to start. After a kill it starts without the lost writes, and only logs the torn line. That's the store library's way.

The limits of 24 hours, 7, 14 and 30 days were only read in the code, and weren't run to their ends.

### For the owner to decide
README.md or NOTES.md allows each of these, and each was seen. The worst come first.
1. **One reviewer can stop all voting.** With `STET_MEMORY=512M`, about 11,400 edits of 30,000 bytes took 29 s. Another reviewer's vote and question then got 507. No route removes a revision, or stops that reviewer.
2. **An answer may be impossible to take down.** Eve has the only answer to B, A is a duplicate of B, and B is then closed as off topic. Deleting her answer gets 409 `last_answer`, and posting one to replace it gets 409 `closed`. Answers can't be edited, so a password pasted there stays public until B is reopened and answered again, or A is reopened.
3. **A reviewer can halve the experts' weight just before flagging.** Bo removes `go` and then flags, and a Go expert's weight falls from 2 to 1. It stays 1 if the expert puts the tag back. The other way round, Bo adds `go` to a Rust question during its vote, and he and a Go expert close it between the two of them.
4. **A replayed review can cost an author their second hearing.** Bo asks for a review with an `idempotency-key`, Ann edits, and Bo asks again without the key and then with it. The last text that he's shown is revision 1, but his vote is stored on revision 2. The question closes with `closed_revision` 2, and no vote to reopen starts.
5. **A small forum's case can stall, and then it blocks moves.** Three reviewers split 2 to 1 on reopening a duplicate. None of them is dealt it again, and a move gets 409 `under_review`. Waiting alone doesn't end it: it takes another reviewer, or a flag or an edit after 14 days and then a fresh vote.
6. **An author can undo votes against their question.** Two reviewers vote that Ann's A is a duplicate of B, whose only answer is hers. She deletes it, and a third votes unclear. A stays open, and the first two can't vote again.
7. **Some answers can't be moved,** though the ticket doesn't refuse them. These are the two open questions in NOTES.md: 409 `closed` and 409 `last_answer`.
8. **A check can be looked up.** Finding its title in `GET /questions` shows that its case is settled, and how.
