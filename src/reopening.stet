// The votes to reopen a question that come from its author's edits, and the tries that limit them.
import server/saved_state { Tx }
import ./cases
import ./state { Question, State }

const tries_per_period = 2
const try_period = 24h * 30

// Called when an author has changed their question's text. If it's closed, that asks for a vote to
// reopen it. A pending case keeps its votes, or an author could escape them by editing.
pub fn follow_edit(edit state: State, edit tx: Tx, id: Str, question: Question) {
  if question.status is :open { return }
  if state.is_under_review(id) {
    cases.open_join_or_replace(edit state, edit tx, id, question, question.status)
  } else {
    use_try(edit state, edit tx, id)
  }
}

// Called when a case has left its question closed. If a vote against it was on older text, its
// present text gets a second hearing.
pub fn hear_newer_text(edit state: State, edit tx: Tx, id: Str) {
  question = state.question(id)
  if question.closed_revision != question.revision { use_try(edit state, edit tx, id) }
}

// Starts a vote to reopen a question that has none pending, if it has a try left.
fn use_try(edit state: State, edit tx: Tx, id: Str) {
  question = state.question(id)
  recent = recent_tries(question, tx.now)
  if recent.size >= tries_per_period { return }
  state.questions.put(id, Question { ..question, tries: recent + [tx.now] })
  cases.open(edit state, edit tx, id, question, [question.status])
}

fn recent_tries(question: Question, now: Moment) -> List<Moment> {
  question.tries.filter(at => now - at < try_period)
}

// When a closed question that has no try left will have one again.
pub fn next_reopen_at(question: Question, now: Moment) -> Moment? {
  recent = recent_tries(question, now)
  if question.status is :open or recent.size < tries_per_period { return none }
  recent.min().map(oldest => oldest + try_period)
}
