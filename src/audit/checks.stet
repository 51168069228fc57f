// Hidden checks, which have to be harmless and fair: rules 4 and 18 in NOTES.md.
part of audit

pub fn enforce_checks(before: State, after: State, edit tx: Tx) {
  are_harmless =
    tx.keeps_rule("a check changes no question or case", checks_are_harmless(before, after))
  proved require are_harmless

  are_due =
    tx.keeps_rule("only a check from the pool is marked", marks_are_due(before, after, tx.user_id))
  proved require are_due

  is_fair = tx.keeps_rule(
    "a check's voters saw each reason, and could vote for it",
    pool_is_fair(before, after),
  )
  proved require is_fair

  is_recorded = fitness_is_dated(before, after)
  tx.guard_rule("it's recorded when a question becomes fit to be an original", is_recorded)

  if not tx.skips_proof {
    proved require if duplicates.are_sound(before) { is_recorded }
  }
}

fn checks_are_harmless(before: State, after: State) -> Bool {
  handles_no_check = after.reviewers.all_changes(before.reviewers, (_, earlier, later) => {
    earlier?.held?.is_check != true and later?.held?.is_check != true
  })

  changes_nothing_real = after.questions.all_changes(before.questions, (_, _, _) => false)
    and after.cases.all_changes(before.cases, (_, _, _) => false)

  handles_no_check or changes_nothing_real
}

fn marks_are_due(before: State, after: State, caller: Str) -> Bool {
  after.reviewers.all_changes(before.reviewers, (member, earlier, later) => {
    (was, now) = (earlier else Reviewer {}, later else return false)
    (now.recent_passes == was.recent_passes and now.suspended_until == was.suspended_until)
      or (member == caller and holds_pooled_check(before, was))
  })
}

fn holds_pooled_check(state: State, reviewer: Reviewer) -> Bool {
  held = reviewer.held else return false
  case = state.cases.get(held.case) else return false
  pooled = state.checks.get(case.question) else return false
  held.is_check and pooled.case == held.case and pooled.has_full_record
}

fn pool_is_fair(before: State, after: State) -> Bool {
  after.checks.all_changes(before.checks, (_, _, later) => {
    is_fair_test(after, later?.case else return true)
  })
}

// Whether a case is settled, each of its voters was shown every reason, and each original among
// those has been fit since before it opened.
fn is_fair_test(state: State, id: Str) -> Bool {
  case = state.cases.get(id) else return false
  number = case.number else return false
  case.outcome is :settled(_)
    and case.votes.all(vote => vote.reasons_shown >= case.reasons.size)
    and case.reasons.all(reason => {
      :duplicate(link) = reason else return true
      is_fit(state, link.of) and (state.fit_since.get(link.of) else 0) <= number
    })
}

// Whether each question that has just become fit is recorded as that, later than every case so far,
// and no such record is removed or backdated.
fn fitness_is_dated(before: State, after: State) -> Bool {
  after.answers.all_changes(before.answers, ((id, _), _, _) => is_dated(before, after, id))
    and after.questions.all_changes(before.questions, (id, _, _) => is_dated(before, after, id))
    and after.fit_since.all_changes(before.fit_since, (_, _, now) => now == before.cases.size())
}

fn is_dated(before: State, after: State, id: Str) -> Bool {
  is_fit(before, id)
    or not is_fit(after, id)
    or after.fit_since.get(id) == some(before.cases.size())
}

// Whether a question has an answer and isn't a duplicate, so that a vote may name it.
fn is_fit(state: State, id: Str) -> Bool {
  state.answers.count_under(id) > 0 and state.questions.get(id)?.status is not some(:duplicate(_))
}
