# Notes

## Open questions
- **Should a case that expires pass on its unseen reasons too?** The ticket on unseen flags only gives a fresh case to one that's settled as open. But an expired case also leaves its question open, so dropping them would break rule 19. So the case that replaces it starts with them, and then has the new flag's reason. If nobody voted, that's all of them.

## Rules that must always hold
1. Following duplicate links never takes me round in a loop.
2. Following duplicate links always brings me to a question that has an answer.
3. Adding a tag to a question never gives me more say over it.
4. What I answer on a hidden check never changes a real question, or the votes on one.
5. Nobody closes or reopens a question alone, votes twice on a case, or votes on their own question.
6. My question is only closed for a reason that a reviewer gave, and no other reason had more weight.
7. The replies to a review don't tell me whether it's a check.
8. Nobody is shown how I voted on a case, or whether I did, until it's settled.
9. My vote is cast only by me, and counts with the weight that I had when I cast it.
10. Without a moderator's upvotes, a new member needs upvotes from three different reviewers to review, and from five to have authority in a topic.
11. Apart from moderators, nobody flags without reputation, or more than 20 times in 24 hours.
12. While a case is pending, nobody else can lower my weight on its question.
13. A closed question never gains an answer.
14. A revision never changes, and my vote is recorded on the one that I was last shown.
15. If a vote on older text helps to close my question, or to keep it closed, a vote to reopen starts, unless I've used both tries.
16. Moving an answer never loses or copies it, or any of its upvotes.
17. Moving an answer changes nobody's reputation or points.
18. A check only counts against me if its voters were shown every reason that I was, and could have voted for each.
19. A case never leaves a question open and drops a reason that none of its voters saw.
20. Only its author changes an answer's text, and that changes nobody's upvotes or points.

## Other rules
- A member can't flag their own question, and may flag the same question once in 14 days, whether to close it or to reopen it. They may review a case that they flagged.
- A question has one pending case at most, which holds up to 20 different reasons. If it's undecided 14 days after it was first dealt, even to someone who skipped it, the next flag, or edit of a closed question, replaces it with a fresh case at the back of the queue. Until then it keeps its place and its votes. A flag that would give the fresh case a 21st reason gets 409 `too_many_reasons`, and replaces nothing.
- A reason that only a skipper or a lapsed vote's voter was shown counts as unseen. It's passed on as it was flagged, even if its original can no longer be voted for.
- A reviewer is dealt each case once, even if they skip it. They keep a review until they vote or skip, and that doesn't keep the case from others.
- A vote that arrives after its case has ended gets the usual 204, and isn't counted.
- A vote's weight is fixed when it's cast. A tag that someone else added counts for the voter, even if a friend added it during the vote.
- A question can't be voted a duplicate of one whose links lead to it, even if they go on from there to another.
- A vote for a duplicate follows its original's later links. If it then leads back to the question, or to one with no answer, it's dropped when the next vote is counted.
- An edit during a vote keeps the votes so far. Sending the same text again, or changing tags, makes no revision and doesn't start a vote to reopen. Going back to an earlier text does both.
- A vote that has lapsed, or was for `open`, has no say in `closed_revision`.
- A request for a review that repeats an `idempotency-key` gets its stored reply, and doesn't change which revision the vote is on, or which reasons its voter was shown.
- A question's tries stay used if it's reopened and closed again. It shows `next_reopen_at` even while a case is pending.
- The list of questions doesn't show `revision`, `closed_revision` or `next_reopen_at`.
- A suspended reviewer may still list revisions. A member who may not gets 403 `not_experienced`.
- A question from before there were revisions has its text from then as revision 1, whose `at` is missing unless it had been edited. Votes and held reviews from then are on that revision, and cases to reopen from then used no try.
- A vote to reopen that fails leaves the question closed for the reason that its reviewers chose, which may be a new one.
- Any answer makes a question answered, even its own author's with no upvote. Deleting the only one during a vote may make the votes for that original lapse.
- An answered question that's closed as unclear or off topic can be an original, and then keeps its last answer like any other. If a question in the middle of a chain is reopened, the chain ends there.
- Only the duplicate's own pending case holds up a move, and not one on its original or further along its chain. A moderator may move their own answer.
- An answer's old text can stay for a day in the server's own files, and in the reply that its author gets by repeating an `idempotency-key`. It also stays in backups.
- An answer isn't moved to an original that's closed (rule 13), and the last one isn't moved from a duplicate that others link to (rule 2).
- A move's refusals come in this order: 404, `not_duplicate`, `under_review`, `closed`, `last_answer`.
- A tag that a member has ever added to a question never counts for them there, even if someone else adds it again. That includes the tags that an author starts with.
- A member's record comes from upvotes on their answers, and nothing else. Upvotes are final. Their points stay when the answer is deleted or moved, or the question is retagged.
- It takes 5 reputation to review, 10 points for authority, a weight of 3 to decide a case, and two misses in five checks to be suspended.
- An upvote that earned nothing when it was given never does. Points that were earned before there were caps stay, and don't count toward them.
- Checks catch careless reviewers, and not those who look a question up.
- A check is only dealt while a real case is waiting, and never to its question's author or to someone who has been dealt its case. A reviewer who has seen nearly all of a large pool gets fewer.
- A case isn't used as a check if one of its votes lapsed, if its question has a newer case, or if the text of its question or of an original that it names was edited during or after the vote. If that happens while the check is held, it isn't marked. Nor is one that's skipped.
- A case that was opened before the service recorded which reasons voters are shown is never dealt or marked as a check, even if it's settled later, and passes on no reasons. The misses and suspensions that such cases gave stand.
- A check shows the tags that its question had when the case was settled. Changing them doesn't take it out of the pool.
- A case that reopened a duplicate isn't dealt as a check while a vote for its old original would be refused. The real case is dealt instead.
- A suspension clears the reviewer's record of checks, and leaves their earlier votes standing. Moderators earn the right to review as anyone else does, and can see their own record.
- A title has up to 300 bytes, a body 30,000, and a tag 35 of `a-z 0-9 + # . -`, not all dots. A member may have 10,000 questions and 10,000 answers, and add 100,000 tags.
- Something done exactly 24 hours ago no longer counts toward a daily limit, and a refused request never does. Any other refusal wins over a daily limit's, and over a flag's `no_reputation`.
- A tag counts toward the daily limit each time that it's put on a question, even if it was there before. One that the question already has doesn't. A question that's over both limits gets `too_many_posts`.
- Flags from before there were daily limits count toward them. Posts, tags and edits from before their own limits don't.
- Questions and accounts can't be deleted.
