# Notes

## Rules that must always hold
The top of src/audit.stet says where each of these is enforced.

1. Following duplicate links never takes me round in a loop.
2. Following duplicate links always brings me to a question that has an answer.
3. Adding a tag to a question never gives me more say over it.
4. What I answer on a hidden check never changes a real question, or the votes on one.
5. Nobody closes or reopens a question alone, votes twice on a case, or votes on their own question.
6. My question is only closed for a reason that a reviewer gave, and no other reason had more weight.
7. The replies to a review don't tell me whether it's a check.
8. Nobody is shown how I voted on a case, or whether I did, until it's settled.
9. My vote is cast only by me, and counts with the weight that I had when I cast it.
10. Without a moderator's upvotes, a new member needs upvotes from three different reviewers to review, and from five to have authority in a topic.
11. Apart from moderators, nobody flags without reputation, or more than 20 times in 24 hours.
12. While a case is pending, nobody else can lower my weight on its question.
13. A closed question never gains an answer.
14. A revision never changes, and my vote is recorded on the one that I was last shown.
15. If a vote on older text helps to close my question, or to keep it closed, a vote to reopen starts, unless I've used both tries.
16. Moving an answer never loses or copies it, or any of its upvotes.
17. Moving an answer changes nobody's reputation or points.
18. A check only counts against me if its voters were shown every reason that I was, and could have voted for each.
19. A case never leaves a question open and drops a reason that none of its voters saw.
20. Only its author changes an answer's text, and that changes nobody's upvotes or points.

## Other rules
README.md has the main rules. These are the ones that it leaves out.

### Posts and tags
- A title has up to 300 bytes, a body 30,000, and a tag 35 of `a-z 0-9 + # . -`, not all dots. A member may have 10,000 questions and 10,000 answers, and add 100,000 tags. Questions and accounts can't be deleted.
- A tag that a member has ever added to a question never counts for them there, even if someone else adds it again. That includes the tags that an author starts with. Any other tag counts, even one that a friend added during the vote.
- An answer's old text can stay for a day in the server's own files, and in the reply that its author gets by repeating an `idempotency-key`. It also stays in backups.

### Standing
- Only upvotes on their answers give a member a record, and moderators earn the right to review as anyone else does. A member who lacks the reputation to review, retag or list revisions gets 403 `not_experienced`.
- An upvote is final. What it earned stays when the answer is deleted or the question is retagged, and one that earned nothing never will.

### Flags and cases
- A member can't flag their own question, and may flag the same question once in 14 days, whether to close it or to reopen it. They may review a case that they flagged.
- A question has one pending case at most. If that's undecided 14 days after it was first dealt, even to someone who skipped it, the next flag, or edit of a closed question, replaces it with a fresh case at the back of the queue. Until then it keeps its place and its votes.
- The case that replaces an expired one starts with its unseen reasons, which are all of them if nobody voted, and then has the new reason. However a case ends, a reason is unseen if only a skipper or a lapsed vote's voter was shown it. It's passed on as it was flagged, even if its original can no longer be voted for.
- A case holds 20 different reasons. A flag that would give it, or its replacement, a 21st gets 409 `too_many_reasons`, and replaces nothing.

### Reviews and votes
- A reviewer is dealt each case once, even if they skip it. They keep a review until they vote or skip, and that doesn't keep the case from others. A vote that arrives after its case has ended gets the usual 204, and isn't counted.
- A request for a review that repeats an `idempotency-key` gets its stored reply, and doesn't change which revision the vote is on, or which reasons its voter was shown.
- An edit during a vote keeps the votes so far. Sending the same text again, or changing tags, isn't an edit that starts a vote to reopen, but going back to an earlier text is.
- A vote to reopen that fails leaves the question closed for the reason that its reviewers chose, which may be a new one.
- A question's tries stay used if it's reopened and closed again. It shows `next_reopen_at` even while a case is pending.

### Duplicates
- Any answer makes a question answered, even its own author's with no upvote. An answered question can be an original even if it's closed as unclear or off topic. If a question in the middle of a chain is reopened, the chain ends there.
- A question can't be voted a duplicate of one whose links lead to it, even if they go on from there to another. A vote for a duplicate follows its original's later links. If it then leads back to the question, or to one with no answer, it lapses when the next vote is counted, and has no more say in the case.
- A move's refusals come in this order: 404, `not_duplicate`, `under_review`, `closed`, `last_answer`. A pending case further along the chain doesn't hold it up, and a moderator may move their own answer.

### Hidden checks
- A case doesn't serve as a check if one of its votes lapsed, if its question has a newer case, or if the text of its question or of an original that it names was edited during or after the vote. A check isn't marked if one of those happens while it's held, or if it's skipped.
- A check is only dealt while a real case is waiting, and never to its question's author or to someone who has been dealt its case. The real case is dealt in place of one that reopened a duplicate, while a vote for its old original would be refused. A reviewer who has seen nearly all of a large pool gets fewer checks.
- A check shows the tags that its question had when the case was settled. Changing them doesn't take it out of the pool.
- A suspension clears the reviewer's record of checks, and leaves their earlier votes standing. Moderators can see their own record.

### Daily limits
- Something done exactly 24 hours ago no longer counts, and a refused request never does. A tag counts each time that it's put on a question, even if it was there before, but not if the question already has it.
- Any other refusal wins over a daily limit's, and over a flag's `no_reputation`. A question that's over the limits on both posts and tags gets `too_many_posts`.

### Data from older releases
- A question from before there were revisions has its text from then as revision 1, whose `at` is missing unless it had been edited. Votes and held reviews from then are on that revision, and cases to reopen from then used no try.
- A case that was opened before the service recorded which reasons voters are shown is never dealt or marked as a check, even if it's settled later, and passes on no reasons. The misses and suspensions that such cases gave stand.
- Points, posts, tags and edits from before their caps or daily limits don't count toward them. Flags do.
