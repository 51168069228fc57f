// Dealing cases to reviewers, and taking their votes. A reviewer holds one review at a time, and
// can only vote on that.
import error
import json { Json }
import settings
import server/http { Request, Response, SignedIn }
import server/saved_state { Tx }
import server/verbs { Verbs }
import ./access
import ./audit
import ./checks
import ./duplicates
import ./pool
import ./state { Case, database, Purpose, Review, Reviewer, State, Tag }
import ./tally { Verdict }
import ./voting

pub fn add_routes(edit router: http.Router<Text>) {
  router.write("POST /reviews", post_review)
  router.write("POST /reviews/:id/vote", post_vote)
  router.write("DELETE /reviews/:id", delete_review)
}

// How many deals in a hundred are checks, when there's one to deal.
pub data CheckRate { percent: Int }

// Returns the review that the member holds, or else a new one, or none if no case is left for them.
pub fn deal(edit state: State, edit tx: Tx, rate: CheckRate) -> Review? {
  claim identical(state, State { ..old state, reviewers: state.reviewers, dealt: state.dealt })

  // What's returned is in their hand, with the revision and reasons that they're about to be shown.
  claim if succeeds and result is some(review) {
    state.reviewers.row(tx.user_id)?.held == some(review) and audit.is_current(state, review)
  }

  access.ensure_may_review(state, tx)
  var reviewer = state.reviewer(tx.user_id)
  if reviewer.held is some(held) {
    review = as_shown_now(state, held)
    if review != held {
      state.reviewers.put(tx.user_id, Reviewer { ..reviewer, held: review })
    }

    return review
  }

  // A check only comes while a real case is waiting, or an empty queue would give it away.
  real_case = try next_case(state, tx.user_id, reviewer.last_case)
  drawn = if Random.below(100) < rate.percent { pool.draw(state, tx.user_id) } else { none }
  case = drawn else real_case
  review = as_shown_now(state, Review { id: tx.new_id(), case, is_check: drawn is not none })
  if not review.is_check { reviewer.last_case = real_case }
  reviewer.held = review
  state.reviewers.put(tx.user_id, reviewer)
  state.dealt.put((tx.user_id, review.case), tx.now)
  review
}

fn as_shown_now(state: State, review: Review) -> Review {
  case = state.case(review.case)
  revision = state.question(case.question).revision
  Review { ..review, revision, reasons_shown: case.reasons.size }
}

fn next_case(state: State, member: Str, last_case: Str) -> Text? {
  claim if result is some(id) { id > last_case }

  for row in state.cases.all_by(it => it.queue).after(last_case) {
    if row.value().author != member { return row.key() }
  }

  none
}

pub fn vote(edit state: State, edit tx: Tx, id: Str, verdict: Verdict) {
  // A vote on a check changes nothing but the reviewers' own records.
  claim if (old state).reviewers.row(tx.user_id)?.held is some(held) and held.is_check {
    identical(state, State { ..old state, reviewers: state.reviewers })
  }

  // A vote on a real, pending case is accepted and stored as it was sent, unless it names an
  // original that can't be linked to, which is refused or followed.
  claim if (old state).reviewers.row(tx.user_id)?.held is some(held)
      and held.id == id
      and not held.is_check
      and (old state).cases.row(held.case) is some(reviewed)
      and reviewed.outcome is :pending
      and duplicates.is_safe(old state, reviewed.question, verdict) {
    succeeds
      and state.cases.row(held.case) is some(stored)
      and stored.votes.any(
        cast => cast.voter == tx.user_id
          and cast.verdict == verdict
          and cast.revision == held.revision
      )
  }

  review = hand_in(edit state, tx.user_id, id)
  case = state.case(review.case)
  if duplicates.resolve(state, case.question, verdict) is none { fail duplicates.bad_original() }
  if review.is_check {
    checks.mark(edit state, tx.user_id, review.case, verdict, tx.now)
  } else {
    voting.cast(edit state, edit tx, review, verdict)
  }
}

// Takes a review out of its holder's hand. If no vote follows, they've skipped it.
pub fn hand_in(edit state: State, member: Str, id: Str) -> Review {
  claim identical(state, State { ..old state, reviewers: state.reviewers })

  reviewer = state.reviewer(member)
  review = error.found(reviewer.held)
  if review.id != id { fail error.not_found() }
  state.reviewers.put(member, Reviewer { ..reviewer, held: none })
  review
}

data ClosedText is Json { title: Text, body: Text }

// This has neither the question's id nor the case's, by which a script could look up a check.
data ReviewView is Json {
  id: Text,
  purpose: Purpose,
  reasons: List<Verdict>,
  title: Text,
  body: Text,
  tags: List<Tag>,
  closed_text: ClosedText?,
}

fn view(state: State, review: Review) -> ReviewView {
  case = state.case(review.case)
  question = state.question(case.question)
  ReviewView {
    id: review.id,
    purpose: case.purpose,
    reasons: case.reasons,
    title: question.title,
    body: question.body,
    tags: case.settled_tags else question.tags,  // Or a later tag could give a check away.
    closed_text: closed_text(state, case),
  }
}

fn closed_text(state: State, case: Case) -> ClosedText? {
  if case.purpose is :close { return none }

  // A case that's older than revisions is on a question whose text then became its first.
  closed = state.revision(case.question, case.closed_revision else 1)
  ClosedText { title: closed.title, body: closed.body }
}

// secrecy.stet proves that these three replies don't give a check away. So the handlers only pass
// their inputs on.
pub fn reply_to_deal(edit state: State, edit tx: Tx, rate: CheckRate) -> Response {
  review = deal(edit state, edit tx, rate) else return http.empty(204)
  http.json_of(200, view(state, review))
}

pub fn reply_to_vote(edit state: State, edit tx: Tx, id: Str, verdict: Verdict) -> Response {
  vote(edit state, edit tx, id, verdict)
  http.empty(204)
}

pub fn reply_to_skip(edit state: State, tx: Tx, id: Str) -> Response {
  _ = hand_in(edit state, tx.user_id, id)
  http.empty(204)
}

fn post_review(caller: SignedIn<Text>, request: Request) -> Response {
  rate = settings.Given<CheckRate>.get()
  database.write(request, caller, (state, tx) => reply_to_deal(edit state, edit tx, rate))
}

fn post_vote(caller: SignedIn<Text>, request: Request, id: Str, verdict: Verdict) -> Response {
  database.write(request, caller, (state, tx) => reply_to_vote(edit state, edit tx, id, verdict))
}

fn delete_review(caller: SignedIn<Text>, request: Request, id: Str) -> Response {
  database.write(request, caller, (state, tx) => reply_to_skip(edit state, tx, id))
}
