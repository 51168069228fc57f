// Second hearings, and the two tries to reopen a question: rule 15 in NOTES.md.
part of audit

pub fn enforce_reopening(before: State, after: State, edit tx: Tx) {
  are_heard = tx.keeps_rule(
    "a vote against older text earns a second hearing",
    cases_are_heard_fairly(before, after, tx.now),
  )
  proved require are_heard

  are_real = tx.keeps_rule(
    "a try starts a vote, and is one of two in 30 days",
    tries_are_real(before, after, tx.now),
  )
  proved require are_real
}

fn cases_are_heard_fairly(before: State, after: State, now: Moment) -> Bool {
  after.cases.all_changes(before.cases, (_, _, later) => {
    is_heard_fairly(before, after, later else return true, now)
  })
}

// If a case has just left its question closed, the question shows the oldest revision that was
// voted against. If any such vote was on older text, a vote to reopen starts, or no try was left.
fn is_heard_fairly(before: State, after: State, case: Case, now: Moment) -> Bool {
  if case.outcome is :pending | :expired | :settled(:open) { return true }
  question = after.questions.get(case.question) else return false
  tries = before.questions.get(case.question)?.tries else return false
  oldest = question.closed_revision
  case.votes.any(vote => vote.verdict is not :open and vote.revision == oldest)
    and case.votes.all(vote => vote.verdict is :open or vote.revision >= oldest)
    and (oldest == question.revision
      or starts_vote_to_reopen(before, after, case.question)
      or tries.filter(at => now - at < 24h * 30).size >= 2)
}

fn tries_are_real(before: State, after: State, now: Moment) -> Bool {
  after.questions.all_changes(before.questions, (id, earlier, later) => {
    (was, tries) = (earlier?.tries else [], later?.tries else return true)
    tries == was or (is_next_try(was, tries, now) and starts_vote_to_reopen(before, after, id))
  })
}

// Whether these are the tries that still count and one more, which makes two at most.
fn is_next_try(earlier: [Moment], later: [Moment], now: Moment) -> Bool {
  later == earlier.filter(at => now - at < 24h * 30) + [now] and later.size <= 2
}

// Whether the change adds a pending case to reopen this question.
fn starts_vote_to_reopen(before: State, after: State, id: Str) -> Bool {
  not after.cases.all_changes(before.cases, (_, earlier, later) => {
    case = later else return true
    is_new = earlier is none and case.outcome is :pending
    not (is_new and case.question == id and case.purpose is :reopen)
  })
}
