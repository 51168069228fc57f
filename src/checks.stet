// Hidden checks: settled cases that are dealt again, to see whether a reviewer is paying attention.
// pool.stet says which cases serve, and this module marks the votes on them.
import error
import json { Json }
import server/http { Staff }
import server/verbs { Verbs }
import ./pool
import ./state { database, Reviewer, State }
import ./tally { Verdict }

const remembered_checks = 5
const misses_to_suspend = 2
const suspension = 24h * 7

pub fn add_routes(edit router: http.Router<Text>) {
  router.read("GET /members/:id/checks", get_record)
}

// Only the side is marked, since careful reviewers can differ on the reason. A check that has
// stopped being fair while it was held isn't marked.
pub fn mark(edit state: State, member: Str, case: Str, verdict: Verdict, now: Moment) {
  expected = pool.expected_verdict(state, case) else return
  passed = (verdict is :open) == (expected is :open)
  state.reviewers.put(member, after_check(state.reviewer(member), passed, now))
}

fn after_check(reviewer: Reviewer, passed: Bool, now: Moment) -> Reviewer {
  var recent = copy reviewer.recent_passes.last_items(remembered_checks - 1)
  recent.push(passed)
  if recent.count(was_passed => not was_passed) >= misses_to_suspend {
    Reviewer { ..reviewer, recent_passes: [], suspended_until: now + suspension }
  } else {
    Reviewer { ..reviewer, recent_passes: recent }
  }
}

data RecordView is Json { recent_passes: List<Bool>, suspended_until: Moment? }

// Members can't see their own record, which would tell them which reviews were checks.
fn get_record(_: Staff<Text>, id: Str) -> RecordView {
  _ = error.found(database.members().get(id))
  reviewer = database.state().reviewer(id)
  RecordView { recent_passes: reviewer.recent_passes, suspended_until: reviewer.suspended_until }
}
