# Reviews

## 2027-01-07, after moving answers was added
**No bug was found.** All of this was tried on the built server:
- 54 random histories of 3,000 steps, against a separate model of the rules, with restarts. Half of them dealt checks. They had about 4,400 settled cases, 560 second hearings and 480 moves.
- 300 races between two moves of one answer, upvotes at its three possible addresses, a deletion, and a vote that closes the original. Also 40 posts racing for a daily limit.
- Five kills while 3,000 of the largest answers were being moved, a move repeated with its `idempotency-key`, a second server on the same folder, and data from two older releases.
- Odd tags, titles, ids, originals and cursors, callers without the right, and a queue of 10,000 cases.
- A journal cut in half. After a clean stop the server refuses to start. After a kill it starts without the lost writes, and only logs the torn line. That's the store library's way.

The limits of 24 hours, 7, 14 and 30 days were only read in the code, and weren't run to their ends.

### For the owner to decide
README.md or NOTES.md allows each of these, and each was seen. The worst come first.
1. **One reviewer can stop all voting.** With `STET_MEMORY=512M`, about 11,400 edits of 30,000 bytes took 29 s. Another reviewer's vote and question then got 507. No route removes a revision, or stops that reviewer.
2. **An answer may be impossible to take down.** Eve has the only answer to B, A is a duplicate of B, and B is then closed as off topic. Deleting her answer gets 409 `last_answer`, and posting one to replace it gets 409 `closed`. Answers can't be edited, so a password pasted there stays public until B is reopened and answered again, or A is reopened.
3. **A reviewer can halve the experts' weight just before flagging.** Bo removes `go` and then flags, and a Go expert's weight falls from 2 to 1. It stays 1 if the expert puts the tag back. The other way round, Bo adds `go` to a Rust question during its vote, and he and a Go expert close it between the two of them.
4. **A replayed review can cost an author their second hearing.** Bo asks for a review with an `idempotency-key`, Ann edits, and Bo asks again without the key and then with it. The last text that he's shown is revision 1, but his vote is stored on revision 2. The question closes with `closed_revision` 2, and no vote to reopen starts.
5. **A small forum's case can stall, and then it blocks moves.** Three reviewers split 2 to 1 on reopening a duplicate. None of them is dealt it again, and a move gets 409 `under_review`. Waiting alone doesn't end it: it takes another reviewer, or a flag or an edit after 14 days and then a fresh vote.
6. **An author can undo votes against their question.** Two reviewers vote that Ann's A is a duplicate of B, whose only answer is hers. She deletes it, and a third votes unclear. A stays open, and the first two can't vote again.
7. **Some answers can't be moved,** though the ticket doesn't refuse them. These are the two open questions in NOTES.md: 409 `closed` and 409 `last_answer`.
8. **A check can be looked up.** Finding its title in `GET /questions` shows that its case is settled, and how.

## 2027-01-07, a second look at the same code
**Two bugs were found.** Each gets a careful reviewer suspended for a week, by a check that isn't a fair test. NOTES.md's list of cases that aren't used as checks names neither. But they do the same harm as a lapsed vote or an edited original, which were mended as bugs.

Both were seen on the built server with `CHECK_PERCENT=20`. Bo, Cy, Di and Eve are reviewers of weight 1, and Ann is new. Steps 1 to 4 are done twice, with fresh questions. Then other flagged questions are left waiting, so that Eve is dealt checks.

### Bug 1: a check counts a vote as a miss, though the real case refused that vote
1. Ann asks B and answers it. She asks A, with the same title and body. The moderator flags A as a duplicate of B.
2. Ann deletes her answer to B.
3. Bo, Cy and Di each vote that A is a duplicate of B, and get 409 `bad_original`. So each votes open, which settles the case.
4. Ann answers B again.
5. Eve is dealt A as a check, whose reason is that it's a duplicate of B. She votes that it is: 204.

**Right answer:** Eve has no miss, and may go on reviewing. README.md says that checks catch careless reviewers. A is a word-for-word copy of an answered question, and her vote is the one that all three tried to cast. They only agreed on open after the service refused it.

**What it did:** after the first check, `GET /members/:id/checks` showed `"recent_passes":[false]`. After the second, her `POST /reviews` got 403 `suspended`, for seven days. Ann needed no reputation to bring that about.

### Bug 2: a check asks about a reason that none of its voters was shown
1. Ann asks B and answers it. She asks A, with the same title and body. The moderator flags A as unclear.
2. Bo and Cy vote open. Di is dealt the case, whose only reason is unclear.
3. Bo flags A as a duplicate of B: 204.
4. Di votes open without asking for her review again, which settles the case.
5. Eve is dealt A as a check, whose reasons are unclear and a duplicate of B. She votes that it's a duplicate of B: 204.

**Right answer:** Eve has no miss. Nobody who settled the case was shown B, so their votes say nothing about it. A test in src/histories.tests gives the rule in its name: "a check that counts has the evidence that its last voter had".

**What it did:** it marked a miss each time, and after the second she got 403 `suspended`. Nobody has to mean any harm for this to happen.

### What else was tried
These showed no bug. On the built server:
- 4,000 flags raised while eight reviewers drained the queue. Each was dealt every case once, oldest first. Also one reviewer's deals, votes and skips racing on eight connections, and 16 copies of a post racing under one `idempotency-key`.
- Ten random histories begun on the first release and carried on in this one, half of them by way of the second. Questions, cases, answers and members' records read the same after each upgrade. The first release refuses the new data, and leaves it intact.
- Three restarts of a full 512 MB server, which kept every revision. Also 300 readers of the largest page of answers, 300 that never read it, and a new account's 100,000 idempotency keys, which took 23 MB.
- One question's cursor on another's revisions, malformed verdicts, odd names and text, a `role` sent to `/join`, a logout followed by a kill, bad settings, and README.md's script.
- The data folder reached through a link, and replaced while in use. In the second case writes get 503, though `/healthz` still says ok.

In scenario tests that weren't committed, on a simulated clock and disk:
- Posts at 24 hours, a suspension at 7 days, a case at 14 and a try at 30, each from within two seconds on either side.
- The clock set back two days, a full disk at a deciding vote, and a power failure just after one.

### For the owner to decide
README.md or NOTES.md allows each of these, and each was seen.
1. **A flag can be used up without any reviewer seeing it.** In bug 2, A stays open, and Bo's next flag of it gets 409 `already_flagged`. That lasts 14 days.
2. **An original can be rewritten under its duplicates.** Its author replaces its text with something unrelated. A duplicate stays closed and still points to it, and no vote starts.
3. **One reviewer can keep the experts' tag off a question for a whole vote.** Eve flags a question that has one tag, and adds four useless ones. Its author then gets 409 `too_many_tags` for adding `go`, and 409 `under_review` for removing one of Eve's.
