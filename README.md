# Question Closing Review

This is an HTTP service for a programming forum. It stores questions and answers, and lets the forum's experienced members decide by vote which questions to close or reopen.

Members earn reputation when their answers are upvoted, and those who have enough become *reviewers*. A member who thinks that a question is unclear, off topic or a duplicate of another can *flag* it. That opens a *case*, which is one round of voting. The service hands the case to reviewers until enough of them agree, and a vote counts double if the reviewer has a record in the question's topic.

A closed question takes no new answers, but its author can edit it to ask for a vote to reopen. A duplicate points to an answered question, called its *original*. To see whether reviewers are paying attention, the service sometimes hands them a case that's already settled. That's a *hidden check*.

## Running it

Build the server and start it. It listens on 127.0.0.1:8080, and keeps its data in the folder data/.

```sh
stet build
MODERATOR_NAME=mod MODERATOR_PASSWORD='a long password' tmp/main
```

Those two settings make the moderator's account. A new forum needs one, because the moderator's upvotes make its first reviewers.

Then run this in another terminal, to close a question on the new forum. It needs curl 7.82 or later.

```sh
post() { curl -s "127.0.0.1:8080$2" -H "Authorization: Bearer $1" --json "$3"; }
field() { grep -o "\"$1\":\"[^\"]*" | cut -d'"' -f4; }
enter() { curl -s "127.0.0.1:8080$1" -d "name=$2&password=a+long+password" | field token; }

# Ann asks a question, and the moderator flags it as unclear.
mod=$(enter /login mod)
ann=$(enter /join ann)
q=$(post $ann /questions '{"title":"Help","body":"It fails.","tags":["go"]}' | field id)
post $mod /questions/$q/flags '{"verdict":"unclear"}'

for vote in bo:unclear cy:off_topic di:unclear; do
  # Five upvoted answers make this member a reviewer.
  member=$(enter /join ${vote%:*})
  for _ in 1 2 3 4 5; do
    a=$(post $member /questions/$q/answers '{"body":"Try this."}' | field id)
    post $mod /questions/$q/answers/$a/upvotes
  done

  # They ask for a case to review, and vote on it.
  review=$(post $member /reviews | field id)
  post $member /reviews/$review/vote "{\"verdict\":\"${vote#*:}\"}"
done

curl -s 127.0.0.1:8080/questions/$q
```

All three voted to close the question, and two of them called it unclear. So it's closed as unclear, and the last line prints this, with ids of its own:

```json
{"id":"…","author":"…","title":"Help","body":"It fails.","revision":1,"tags":["go"],"status":{"verdict":"unclear"},"closed_revision":1}
```

The server also reads these settings from its environment.

| Setting | What it sets | Default |
|-|-|-|
| `HOST`, `PORT` | Where it listens | 127.0.0.1 and 8080 |
| `HOSTS` | The names that it answers to | |
| `DATA` | The folder for its data | data/ |
| `CHECK_PERCENT` | How many reviews in a hundred are hidden checks | 20 |
| `STET_MEMORY` | How much memory it may use | The machine's |

## What's proved, and what's only tested

A proof covers every input, while a test only covers those that it tries. `stet prove` checks the proofs, and `stet test --scripts` runs the tests. The proofs take the store library on trust, and say nothing of a request that panics.

These are the main things that are proved of every route:
- Starting from an empty forum, duplicate links never form a loop, and always end at a question that has an answer.
- Adding a tag to a question never gives that member's own vote more weight.
- A vote on a hidden check never changes a question or a case.
- Only the votes on a case close or reopen a question. It takes at least two, and nobody votes on their own question.

Those proofs limit what can be stored. For the most part, it's only tested that a good request is accepted and that replies show what's stored. It's also only tested who may call each route, which cases are handed out, when a reviewer is suspended, and what survives a crash. [The proofs in detail](#the-proofs-in-detail) says just where each proof stops.

## Known limits

- All the data is kept in memory, and writes get 507 once three quarters of `STET_MEMORY` is in use. The daily limits only hold back one new account. Many accounts together, or a reviewer, can still fill a server, since every version of a question is kept.
- Hidden checks catch careless reviewers, and not those who look a question up, since questions and their settled cases are public.
- A hidden check can be unfair if an original loses its last answer after a case to close is settled. A vote for that original on the check is then refused, and the vote that's cast instead is still marked.

## Rules

These are for reference. NOTES.md has the rules that must always hold, and the smaller ones.

### Standing
An upvote on a member's answer, from a moderator or a reviewer, earns them a point of reputation and a point in each of the question's tags. One reviewer can only ever give them 2 reputation, and separately 2 points in each tag. Every upvote shows on its answer, whatever it earns.

With 5 reputation a member is a reviewer, who may review and retag. Their vote has a *weight* of 1, or of 2 if they have 10 points in one of the question's tags. A tag that they added themselves gives them neither points nor weight there.

### Cases
A flag opens a case to close a question, and gives a *reason*: unclear, off topic or duplicate. The case is *pending* until it ends, and a later flag adds its reason to it. Reviewers are handed, or *dealt*, cases oldest first. A case is *settled* for the first side to reach a weight of 3. A closed question takes no new answers.

A case that's still pending 14 days after it was first dealt *expires* at the next flag, or edit of a closed question, and a fresh case replaces it.

### Split votes
All votes to close are one side, and its heaviest reason is used. A tie goes to duplicate, then unclear, then off topic. Among originals, the heaviest wins, and then the oldest.

### Unseen reasons
If a case is settled as open, and has reasons that no counted voter was shown, a fresh case with just those opens at once, at the back of the queue. It counts toward nobody's limits or tries. A case that expires passes such reasons to the one that replaces it.

### Revisions
Each edit that changes a question's title or body makes its next `revision`. A vote is on the one that its reviewer was last shown, when dealt the review or on asking for it again. A closed question's `closed_revision` is the oldest that a counted vote against it was on, in its latest settled case.

### Reopening
A vote to reopen starts when the author edits a closed question, or when someone else flags it as open. One also starts at once, as a *second hearing*, when a case leaves a question closed and `closed_revision` isn't its current revision. Its review has `closed_text`, the `title` and `body` of what was the closed revision when the case opened.

A question has two *tries* in any 30 days, and each vote to reopen that an edit or a second hearing starts uses one. Past that an edit is still saved, and a closed question shows `next_reopen_at`, from when one may start a vote again. Nothing starts by itself then. A flag needs no try and uses none. Nor does joining a pending case, or replacing one whose 14 days are up.

### Duplicates
A duplicate links to its original, which may later become a duplicate too, so links form a *chain*. A new link goes to the end of the named question's chain, which has to be another question with an answer. A question that a duplicate links to keeps its last answer, which can't be deleted or moved.

### Moving answers
A moderator can move a duplicate's answer to the `original` at the end of its chain, if that's open and the duplicate has no pending case. The answer keeps its id, author, body and upvotes, and is listed by when it was first posted. Its points stay in the tags where they were earned, and later upvotes earn the original's. A move counts toward no daily limit, and reopening the duplicate doesn't undo it.

### Hidden checks
About one deal in five is a check. It's drawn from a *pool* of cases that were settled unanimously, by voters who had each been shown all of the case's reasons, when dealt the review or on asking for it again.

A case is left out if, at any time while it was pending, an original among its reasons had no answer or was itself a duplicate, even before a flag named it. That covers each case in which a vote for one of its reasons would have been refused, and also those in which it would have followed the original's link.

A vote on a check is *marked* as a pass if it takes the side that won, and otherwise as a miss. Two misses in their last five checks suspend a reviewer for a week, which only stops them from reviewing.

### Daily limits
In any 24 hours, anyone but a moderator may raise 20 flags, including those that join a pending case. The next gets 409 `too_many_flags`. A member who is neither a reviewer nor a moderator has three more limits:
- They may make 10 posts, counting questions and answers, deleted or not (409 `too_many_posts`).
- They may add 100 tags, including those that their questions start with (409 `too_many_added_tags`).
- They may send 30 edits, of questions and answers together, even of unchanged text (409 `too_many_edits`). Edits aren't posts.

## Routes

A member sends their token as `Authorization: Bearer TOKEN`. Flags, votes and a question's `status` are all *verdicts*: `{"verdict":"open"}`, `{"verdict":"unclear"}`, `{"verdict":"off_topic"}` or `{"verdict":"duplicate","of":"QUESTION_ID"}`. A list takes `?limit=` (up to 200) and `?from=`, and returns `items` and the `next` value for `from`.

| Route | Who | What it does |
|-|-|-|
| `POST /join`, `POST /login` | anyone | Takes `name` and `password`, and returns an `id` and a bearer `token` |
| `POST /logout` | member | Ends the session |
| `GET /questions` | anyone | Lists each question's `id`, `title`, `tags`, `status` and number of `answers`, newest first |
| `POST /questions` | member | Takes `title`, `body` and one to five `tags` |
| `GET /questions/:id` | anyone | Shows a question and its `revision`. A closed one has `closed_revision` and may have `next_reopen_at`, and a duplicate has the `original` at the end of its chain |
| `PUT /questions/:id` | author | Takes `title` and `body`, and may start a vote to reopen |
| `GET /questions/:id/revisions` | author, reviewer or moderator | Lists each `revision`, `title`, `body` and `at`, newest first |
| `POST /questions/:id/tags`, `DELETE /questions/:id/tags/:tag` | author or reviewer | Adds a `tag`, up to five (409 `too_many_tags`), or removes one. While a case is pending, removing gets 409 `under_review`, and the author may add a sixth, which stays afterwards |
| `GET /questions/:id/answers` | anyone | Lists its answers |
| `POST /questions/:id/answers` | member | Takes `body`. A closed question gives 409 `closed` |
| `PUT /questions/:id/answers/:answer_id` | its author | Takes `body`, and returns the answer as it's listed, whatever the question's status. It keeps its id, upvotes and place, and has no revisions |
| `DELETE /questions/:id/answers/:answer_id` | its author | Deletes an answer |
| `POST /questions/:id/answers/:answer_id/move` | moderator | Moves a duplicate's answer, and returns its new `question`. It may get 409 `not_duplicate`, `under_review`, `closed` (the original is) or `last_answer` |
| `POST /questions/:id/answers/:answer_id/upvotes` | moderator, or member with a point | Upvotes someone else's answer, once |
| `POST /questions/:id/flags` | moderator, or member with a point | Takes a reason to close an open question, or `open` for a closed one. Otherwise it gets 409 `not_closed` or `already_closed` |
| `GET /questions/:id/cases` | anyone | Lists its cases, with the votes of those that are settled, and each vote's `revision` |
| `GET /questions/:id/voting-power` | member | Gives the `weight` of the caller's vote |
| `POST /reviews` | reviewer | Deals a review, or returns the one in hand with the question's present text. 204 means that none is left |
| `POST /reviews/:id/vote`, `DELETE /reviews/:id` | its holder | Takes a verdict, or skips the review |
| `GET /members/:id`, `GET /members/:id/topics` | anyone | Shows a member's reputation, or their points by tag |
| `GET /members/:id/checks` | moderator | Shows a reviewer's latest checks and suspension |
| `GET /healthz` | anyone | Says that the server is up |

## The proofs in detail

These rules are proved for every route, including any that's added later. They limit what a request can store. That a good request is accepted, and that replies show what's stored, is only tested, apart from what the second list says. Who counts as a moderator is only tested too.
- **Chains.** Starting from an empty forum, duplicate links never loop, or lead to a question without an answer.
- **Standing.** Apart from moderators, only a reviewer gives anyone points, and never more than 2 reputation to one member, or 2 points in one tag. So without a moderator it takes three reviewers to make another, and five to give authority. That points come from upvotes, and which tags they go to, is only tested.
- **Flags.** Apart from moderators, no flag is recorded for a member who has no reputation, or as their 21st in 24 hours. That every accepted flag is recorded and counted is only tested.
- **Tags.** Nothing that a member does, such as adding a tag, raises their own voting power over any question. Whoever adds a tag is recorded for good, and a weight of 2 needs 10 points in a tag that the voter didn't add to that question. While a case is pending, nobody lowers anyone else's weight on its question.
- **Votes.** A vote is only cast in the caller's own name, on the real case that they hold, and with their weight at that moment. So nobody votes on their own question, or with less than 5 reputation. Starting from an empty forum, nobody has two votes on a case.
- **The record.** A stored vote is never changed or dropped, unless it's for an original that has since become a duplicate or lost its answers. What becomes of such a vote is only tested. A case only expires 14 days or more after it's recorded as dealt, and one that has ended never changes.
- **The count.** A case is settled just when a side has a weight of 3, which takes at least two votes. Its verdict is the one that "Split votes" gives, including ties and the choice among originals, where "oldest" means the lowest id. Its question gets that status, and nothing else changes a status.
- **Closed questions.** A closed question never gains an answer, even by a move.
- **Revisions.** Every change to a question's title or body makes its next revision, and earlier ones are kept unchanged. A review's revision is only set by its holder's own request, and only to the question's current one. A vote is stored on that revision, and stays there.
- **Second hearings.** When a case leaves a question closed, `closed_revision` becomes the oldest revision that a counted vote against it was on. If that isn't the current one, a vote to reopen starts at once, unless two tries were used in the last 30 days. A try is only used as a vote to reopen starts, and never as the third in 30 days. That edits and second hearings use a try, and that flags and replacing an overdue case don't, is only tested.
- **Checks.** A request that deals a check, or ends one by a vote or a skip, changes no question or case. A vote on a check is never stored on a case.
- **Reasons.** A vote records the reasons that its case had when its voter last asked for the review. When a case expires or is settled as open, each reason that none of its counted votes records is in the question's pending case. That the fresh case has no others, and keeps their order, is only tested. This leaves out cases from before those records were kept.
- **Fair checks.** A reviewer's record of checks, or their suspension, only changes by their own request, while they hold a check from the pool. Starting from an empty forum, a case only joins the pool if each counted vote records all of its reasons, and each original among them had an answer, and was no duplicate, from when the case opened. That a fair case does join, and the other causes for leaving one out, are only tested.
- **Editing answers.** An answer that stays on its question is only changed by its author, and remains theirs. That request changes no upvote, reputation or point.

These are proved of the functions behind today's routes. The code that passes requests to them is only tested:
- **Moves.** A move takes one answer off its question and puts it on another, with the same id, author and body. No answer is lost or copied, and no upvote, reputation, point, question, case or daily count changes. Which moves are accepted, that they go to the end of the chain, and the order and upvotes that a list then shows, are only tested.
- **Asking for a review.** Whenever a reviewer is dealt a review or asks for it again, it's then on the question's current revision, and all of its case's reasons. Repeating an `idempotency-key` doesn't count as asking.
- **Voting.** A reviewer's vote on the real, pending case that they hold is accepted and stored as it was sent. What happens if it names an original that's missing, unanswered, a duplicate or the question itself is only tested.
- **Hidden checks.** Two reviews of a question that have the same id, purpose, text, closed text, tags and reasons get the same replies when they're dealt, asked for again, voted on or skipped (src/secrecy.stet). It makes no difference whether one is a check, how others voted, or what the question's status is. That a check shows the text, tags and reasons that it was settled with is only tested. The proof doesn't cover what could be guessed from a review's id, from timing, or from which cases are dealt.
- **Secret votes.** What's shown of a pending or expired case doesn't depend on its votes. That no other reply shows them is only tested. So is that a member isn't shown how they did on a check, unless they're suspended or a moderator.

The quotas on questions, answers and added tags aren't proved. They're checked on every change, which isn't saved if it's over one. Most of the rules in the first list are checked that way too, as well as being proved.

The rest is only tested. That includes who may call each route, the other rules on flags, the daily limits on posts, tags and edits, the limit of five or six tags, that an answer's old text is gone, which cases are dealt and which serve as checks, the share of checks, suspensions, that an edit or a flag starts a vote to reopen, `closed_text`, `next_reopen_at`, and what survives a crash. Generated histories of flags, edits, answers, moves, upvotes, tags, deals, skips and votes are compared with a plain model of the forum, in src/model.tests. Those in src/fairness.tests judge checks and fresh cases by the replies that voters were really sent.
