// A case is one round of voting on a question. A question has at most one pending at a time. This
// module opens cases, gathers their reasons and expires them, and voting.stet settles them.
import error
import server/saved_state { Tx }
import ./audit
import ./pool
import ./state { Case, Question, State }
import ./tally { Verdict }

const case_lifetime = 24h * 14
const max_reasons = 20

// Puts a case at the back of the queue, for a question that has none pending.
pub fn open(edit state: State, edit tx: Tx, id: Str, question: Question, reasons: List<Verdict>) {
  is_open = question.status is :open
  state.cases.insert(tx.new_id(), Case {
    question: id,
    author: question.author,
    purpose: if is_open { :close } else { :reopen },
    opened_at: tx.now,
    reasons,
    closed_revision: if is_open { none } else { question.closed_revision },
    number: state.next_case_number(),
  })

  pool.retire(edit state, id)
}

// Leaves the question with a pending case that has this reason.
pub fn open_join_or_replace(
  edit state: State,
  edit tx: Tx,
  id: Str,
  question: Question,
  reason: Verdict,
) {
  match state.cases.find(it => it.pending_for, id) {
    none => open(edit state, edit tx, id, question, [reason])
    some((case_id, pending)) if not is_overdue(state, case_id, tx.now) => {
      state.cases.put(case_id, Case { ..pending, reasons: with_reason(pending.reasons, reason) })
    }

    // A reviewer is dealt a case only once, so one that they've all skipped needs a fresh start.
    some((case_id, overdue)) => {
      state.cases.put(case_id, Case { ..overdue, outcome: :expired })
      open(edit state, edit tx, id, question, with_reason(unseen_reasons(overdue), reason))
    }
  }
}

// A case's time starts when it's first dealt, so it isn't used up by waiting in the queue.
fn is_overdue(state: State, id: Str, now: Moment) -> Bool {
  deals = state.dealt.all_with_key(it => it.case, id).values()
  deals.any(dealt_at => now >= dealt_at + case_lifetime)
}

fn with_reason(take reasons: List<Verdict>, reason: Verdict) -> List<Verdict> {
  claim if succeeds {
    every kept in old reasons { result.has(kept) }
  }

  reasons.push_unique(reason)
  if reasons.size > max_reasons {
    fail error.conflict("the case has no room for another reason", code: "too_many_reasons")
  }

  reasons
}

// Called when a case has been settled as open. The reasons that it didn't judge get a fresh case.
pub fn pass_on_unseen_reasons(edit state: State, edit tx: Tx, settled: Case) {
  unseen = unseen_reasons(settled)
  if unseen.is_empty() { return }
  open(edit state, edit tx, settled.question, state.question(settled.question), unseen)
}

// The reasons that none of a case's voters was shown. An old case doesn't say, so it has none.
fn unseen_reasons(case: Case) -> List<Verdict> {
  claim case.number is none
    or every at in 0..case.reasons.size { audit.was_seen(case, at) or result.has(case.reasons[at]) }

  if not case.has_full_record() { return [] }
  most_shown = case.votes.map(vote => vote.reasons_shown).max() else 0
  copy case.reasons[most_shown..]
}
