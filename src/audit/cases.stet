// When a case expires, and what becomes of its reasons: rule 19 in NOTES.md.
part of audit

pub fn enforce_cases(before: State, after: State, edit tx: Tx) {
  have_time = tx.keeps_rule(
    "a case only expires 14 days after a deal",
    cases_have_their_time(before, after, tx.now),
  )
  proved require have_time

  are_dated =
    tx.keeps_rule("a deal is never backdated or removed", deals_are_dated(before, after, tx.now))
  proved require are_dated

  are_kept =
    tx.keeps_rule("a case keeps its number and its reasons", reasons_are_kept(before, after))
  proved require are_kept

  are_passed_on = tx.keeps_rule(
    "an unseen reason goes on to a fresh case",
    unseen_reasons_are_passed_on(before, after),
  )
  proved require are_passed_on
}

// Expiring takes away a case's votes and its place, so it's only for one that was dealt to someone
// at least 14 days ago.
fn cases_have_their_time(before: State, after: State, now: Moment) -> Bool {
  after.cases.all_changes(before.cases, (id, _, later) => {
    case = later else return true
    if case.opened_at != (before.cases.get(id)?.opened_at else now) { return false }
    case.outcome is not :expired
      or before.dealt.all_with_key(it => it.case, id).values().any(at => now - at >= 24h * 14)
  })
}

fn deals_are_dated(before: State, after: State, now: Moment) -> Bool {
  after.dealt.all_changes(before.dealt, (_, _, later) => { later is some(at) and at == now })
}

// Whether each new case has the next number, and any other keeps its number and only gains reasons
// at the end. So a count of the reasons that someone was shown says which they were.
fn reasons_are_kept(before: State, after: State) -> Bool {
  after.cases.all_changes(before.cases, (_, earlier, later) => {
    case = later else return true
    was = earlier else return case.number == some(before.cases.size())
    case.number == was.number and case.reasons.first_items(was.reasons.size) == was.reasons
  })
}

fn unseen_reasons_are_passed_on(before: State, after: State) -> Bool {
  after.cases.all_changes(before.cases, (_, _, later) => {
    passes_on_unseen(after, later else return true)
  })
}

// If a case has just expired or been settled as open, each of its reasons was shown to one of its
// voters, or is now in its question's pending case.
fn passes_on_unseen(after: State, case: Case) -> Bool {
  if case.number is none or case.outcome is not (:expired | :settled(:open)) { return true }
  match after.cases.find(it => it.pending_for, case.question) {
    some((_, next)) => are_seen_or_among(case, next.reasons)
    none => are_seen_or_among(case, [])
  }
}

fn are_seen_or_among(case: Case, passed: [Verdict]) -> Bool {
  claim result
    == every at in 0..case.reasons.size { was_seen(case, at) or passed.has(case.reasons[at]) }

  for at, reason in case.reasons {
    if not was_seen(case, at) and not passed.has(reason) { return false }
  }

  true
}

// Whether any of a case's voters was shown the reason at this position.
pub fn was_seen(case: Case, at: Int) -> Bool { case.votes.any(vote => at < vote.reasons_shown) }
