// Hidden checks: settled cases that are dealt again, to see whether a reviewer is paying attention.
import error
import json { Json }
import server/http { Staff }
import server/verbs { Verbs }
import ./duplicates
import ./state { Case, Check, database, Reviewer, State }
import ./tally { Verdict }

const lot_count = 1 << 48
const max_tries = 200  // This keeps a deal quick for a reviewer who has seen most of the pool.
const remembered_checks = 5
const misses_to_suspend = 2
const suspension = 24h * 7

pub fn add_routes(edit router: http.Router<Text>) {
  router.read("GET /members/:id/checks", get_record)
}

// Puts a case that has just been settled in the pool, if it's a fair test: every reviewer gave the
// same verdict on the same text, was shown all of its reasons, and could have voted for each.
pub fn offer(edit state: State, id: Str, case: Case, verdict: Verdict) {
  number = case.number else return
  is_unanimous = not case.has_lapsed_vote and case.votes.all(vote => vote.verdict == verdict)
  was_seen_whole = case.votes.all(vote => vote.reasons_shown == case.reasons.size)
  was_free_choice = case.reasons.all(reason => {
    duplicates.has_stayed_fit(state, reason.link() else return true, number)
  })

  if is_unanimous and was_seen_whole and was_free_choice and not case.was_edited {
    lot = Random.below(lot_count)
    state.checks.put(case.question, Check { case: id, verdict, lot, is_vetted: true })
  }
}

// An edit or a new flag casts doubt on a question's last verdict.
pub fn retire(edit state: State, question: Str) { state.checks.remove(question) }

// Called when a question's text has changed, which also rules out any case that's pending on it.
pub fn note_edit(edit state: State, question: Str) {
  retire(edit state, question)
  if state.cases.find(it => it.pending_for, question) is some((id, pending)) {
    state.cases.put(id, Case { ..pending, was_edited: true })
  }
}

// Draws a case that's new to this member from the pool.
pub fn draw(state: State, member: Str) -> Text? {
  start = Random.below(lot_count)
  var candidates = state.checks.all_by(it => it.lot).from(start).limit(max_tries).values()
  candidates += state.checks
    .all_by(it => it.lot)
    .before(start)
    .limit(max_tries - candidates.size)
    .values()
  drawn = try candidates.first_where(candidate => {
    is_new_to(state, member, candidate.case) and is_still_fair(state, candidate)
  })

  if could_be_pending(state, state.case(drawn.case)) { drawn.case } else { none }
}

// While a duplicate waits to be reopened, a vote for its original is always accepted. So a refusal
// would give a check away. This may follow a long chain, which is why a draw only asks it once.
fn could_be_pending(state: State, case: Case) -> Bool {
  case.purpose is :close
    or case.reasons.all(reason => duplicates.resolve(state, case.question, reason) is not none)
}

fn is_new_to(state: State, member: Str, case: Str) -> Bool {
  not state.dealt.has((member, case)) and state.case(case).author != member
}

fn is_still_fair(state: State, pooled: Check) -> Bool {
  pooled.is_vetted and not has_edited_original(state, state.case(pooled.case), pooled.verdict)
}

// A reviewer reads an original as it is now, which may not be what the case was settled on.
fn has_edited_original(state: State, case: Case, outcome: Verdict) -> Bool {
  (case.reasons + [outcome]).any(verdict => {
    original = verdict.link() else return false
    edited_at = state.questions.read(original, question => question.edited_at)
    edited_at is some(some(at)) and at >= case.opened_at
  })
}

// Only the side is marked, since careful reviewers can differ on the reason. A check that has
// stopped being fair while it was held isn't marked.
pub fn mark(edit state: State, member: Str, case: Str, verdict: Verdict, now: Moment) {
  expected = state.checks.get(state.case(case).question) else return
  if expected.case != case or not is_still_fair(state, expected) { return }
  passed = (verdict is :open) == (expected.verdict is :open)
  state.reviewers.put(member, after_check(state.reviewer(member), passed, now))
}

fn after_check(reviewer: Reviewer, passed: Bool, now: Moment) -> Reviewer {
  var recent = copy reviewer.recent_passes.last_items(remembered_checks - 1)
  recent.push(passed)
  if recent.count(was_passed => not was_passed) >= misses_to_suspend {
    Reviewer { ..reviewer, recent_passes: [], suspended_until: now + suspension }
  } else {
    Reviewer { ..reviewer, recent_passes: recent }
  }
}

data RecordView is Json { recent_passes: List<Bool>, suspended_until: Moment? }

// Members can't see their own record, which would tell them which reviews were checks.
fn get_record(_: Staff<Text>, id: Str) -> RecordView {
  _ = error.found(database.members().get(id))
  reviewer = database.state().reviewer(id)
  RecordView { recent_passes: reviewer.recent_passes, suspended_until: reviewer.suspended_until }
}
