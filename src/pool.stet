// The pool of settled cases that serve as hidden checks. This is the whole rule on when one does:
//
// 1. As it's settled, a case joins the pool if it `was_fair_when_settled`.
// 2. It leaves for good when its question is edited or gets a newer case, by `retire`.
// 3. It's only dealt, and a vote on it is only marked, while it `is_still_fair`.
// 4. It's only dealt to a reviewer that it `is_new_to`, and only if it `could_be_pending`.
//
// The tests of `has_full_record` are only there for data from older releases.
import ./duplicates
import ./state { Case, Check, State }
import ./tally { Verdict }

const lot_count = 1 << 48
const max_candidates = 200  // This keeps a deal quick for a reviewer who has seen most of the pool.

// Step 1. Called when a case has just been settled.
pub fn offer(edit state: State, id: Str, case: Case, verdict: Verdict) {
  if case.has_full_record() and was_fair_when_settled(state, case, verdict) {
    lot = Random.below(lot_count)
    state.checks.put(case.question, Check { case: id, verdict, lot, has_full_record: true })
  }
}

// Whether every reviewer gave the same verdict on the same text, was shown all of the case's
// reasons, and could have voted for each.
fn was_fair_when_settled(state: State, case: Case, verdict: Verdict) -> Bool {
  is_unanimous = not case.has_lapsed_vote and case.votes.all(vote => vote.verdict == verdict)
  was_seen_whole = case.votes.all(vote => vote.reasons_shown == case.reasons.size)
  was_free_choice =
    case.reasons.all(reason => { has_stayed_fit(state, reason.link() else return true, case) })

  is_unanimous and not case.was_edited and was_seen_whole and was_free_choice
}

// Whether a question has had an answer, and been no duplicate, ever since this case opened. If so,
// no vote for it as an original could have been refused.
fn has_stayed_fit(state: State, original: Str, case: Case) -> Bool {
  // One that has no row has been fit since before the first case that has a number.
  fit_since = state.fit_since.get(original) else 0
  state.link(original) is none and state.is_answered(original) and case.opened_since(fit_since)
}

// Called when a question gets its only answer, or stops being a duplicate. Until now, a vote for it
// as an original may have been refused.
pub fn note_fit(edit state: State, question: Str) {
  state.fit_since.put(question, state.next_case_number())
}

// Called when a question's text has changed. That rules out its pending case as well as its last.
pub fn note_edit(edit state: State, question: Str) {
  retire(edit state, question)
  if state.cases.find(it => it.pending_for, question) is some((id, pending)) {
    state.cases.put(id, Case { ..pending, was_edited: true })
  }
}

// Step 2. An edit or a newer case casts doubt on a question's last verdict.
pub fn retire(edit state: State, question: Str) { state.checks.remove(question) }

// Step 3. A reviewer reads an original as it is now, which may not be what the case was settled on.
fn is_still_fair(state: State, pooled: Check) -> Bool {
  pooled.has_full_record and not has_edited_original(state, state.case(pooled.case), pooled.verdict)
}

fn has_edited_original(state: State, case: Case, outcome: Verdict) -> Bool {
  (case.reasons + [outcome]).any(verdict => {
    original = verdict.link() else return false
    edited_at = state.questions.read(original, question => question.edited_at)
    edited_at is some(some(at)) and at >= case.opened_at
  })
}

// The verdict that a vote on this check is marked against, or none if its case has stopped serving.
pub fn expected_verdict(state: State, case: Str) -> Verdict? {
  pooled = try state.checks.get(state.case(case).question)
  if pooled.case == case and is_still_fair(state, pooled) { pooled.verdict } else { none }
}

// Step 4. Draws a case to deal to this member as a check.
pub fn draw(state: State, member: Str) -> Text? {
  start = Random.below(lot_count)
  var candidates = state.checks.all_by(it => it.lot).from(start).limit(max_candidates).values()
  candidates += state.checks
    .all_by(it => it.lot)
    .before(start)
    .limit(max_candidates - candidates.size)
    .values()
  drawn = try candidates.first_where(candidate => {
    is_new_to(state, member, candidate.case) and is_still_fair(state, candidate)
  })

  if could_be_pending(state, state.case(drawn.case)) { drawn.case } else { none }
}

fn is_new_to(state: State, member: Str, case: Str) -> Bool {
  not state.dealt.has((member, case)) and state.case(case).author != member
}

// While a duplicate waits to be reopened, a vote for its original is always accepted. So a refusal
// would give a check away. This may follow a long chain, which is why a draw only asks it once.
fn could_be_pending(state: State, case: Case) -> Bool {
  case.purpose is :close
    or case.reasons.all(reason => duplicates.resolve(state, case.question, reason) is not none)
}
