import ./breaking { add_case, broken_by, broken_from, edit_case, reviewing, vote }
import ../fixtures { copy_of, first_answer, force_status }
import ../state { Check }

test "a change that handles a check can't touch a case" {
  is_check = each(true, false)
  broken = broken_by(state => {
    state.reviewers.put("ann", Reviewer { held: Review { id: "1", case: "1", is_check } })
    add_case(edit state, [])
  })

  expect broken == if is_check { "a check changes no question or case" } else { "" }
}

test "a reviewer's record only changes as they hand in a check that's in the pool" {
  (member, is_check, has_full_record) = (each("r1", "ann"), each(true, false), each(true, false))
  case = each("1", "2")
  var before = reviewing("r1")
  before.reviewers.put("r1", Reviewer { held: Review { id: "1", case: "1", is_check } })
  before.checks.put("c", Check { case, verdict: :open, lot: 0, has_full_record })
  marked = each(Reviewer { recent_passes: [false] }, Reviewer { suspended_until: Moment.epoch() })
  is_due = member == "r1" and is_check and has_full_record and case == "1"
  expect broken_from(before, member, state => state.reviewers.put("r1", marked))
    == if is_due { "" } else { "only a check from the pool is marked" }
}

type Flaw = no_flaw | pending | too_old | unseen_reason | unanswered | duplicate | answered_late

test "a case can't join the pool unless its voters saw each reason, and could vote for it" {
  var before = reviewing("r1", [Vote { ..vote("r2"), reasons_shown: 1 }])
  edit_case(edit before, case => {
    case = Case { ..case, reasons: [copy_of("b")], outcome: :settled(:open) }
  })

  flaw = each(Flaw.all)
  match flaw {
    :no_flaw => before.fit_since.put("b", 0)
    :pending => edit_case(edit before, case => { case.outcome = :pending })
    :too_old => edit_case(edit before, case => { case.number = none })
    :unseen_reason => edit_case(edit before, case => case.reasons.push(:unclear))
    :unanswered => before.answers.remove(first_answer("b"))
    :duplicate => force_status(edit before, "b", copy_of("c"))
    :answered_late => before.fit_since.put("b", 1)
  }

  pooled = Check { case: "1", verdict: :open, lot: 0, has_full_record: true }
  expect broken_from(before, "r1", state => state.checks.put("c", pooled))
    == if flaw is :no_flaw { "" } else { "a check's voters saw each reason, and could vote for it" }
}

test "a question can't become fit to be an original unrecorded, or be backdated" {
  rule = "it's recorded when a question becomes fit to be an original"
  var before = reviewing("r3", [vote("expert", 2, :open)])
  force_status(edit before, "c", copy_of("a"))
  before.fit_since.put("b", 1)
  (id, since) = (each("bare", "c"), each<Int?>(none, 0, 1))
  broken = broken_from(before, "r3", state => {
    if since is some(count) { state.fit_since.put(id, count) }
    if id == "bare" {
      state.answers.insert((id, "1"), Answer { author: "r3", body: "So." })
    } else {
      force_status(edit state, id, :open)
      edit_case(edit state, case => {
        case.votes.push(vote("r3", 1, :open))
        case.outcome = :settled(:open)
      })
    }
  })

  expect broken == if since == 1 { "" } else { rule }
  expect broken_from(before, "r3", state => state.fit_since.remove("b")) == rule
}
