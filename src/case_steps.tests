// Helpers for the tests that take a case through a fake store.
import ./cases
import ./fake_store { FakeStore }
import ./flagging
import ./state { Review, Reviewer }
import ./tally { Verdict }
import ./voting

pub fn pending_case(store: FakeStore, question: Str) -> Text {
  (id, _) = store.state.cases.find(it => it.pending_for, question) else panic("no case was opened")
  id
}

// Returns the new case's id.
pub fn flagged(edit store: FakeStore, question: Str) -> Text {
  store.change("r3", (state, tx) => flagging.flag(edit state, edit tx, question, :unclear))
  pending_case(store, question)
}

// Unlike a flag's, this reason may name any original.
pub fn add_reason(edit store: FakeStore, id: Str, reason: Verdict) {
  store.change(
    "r3",
    (state, tx) => cases.open_join_or_replace(edit state, edit tx, id, state.question(id), reason),
  )
}

// Puts a review of the case in the voter's hand, and has them vote on it.
pub fn casts(
  edit store: FakeStore,
  id: Str,
  voter: Str,
  verdict: Verdict,
  revision: Int = 1,
  reasons_shown: Size = 1,
) {
  review = Review { id: "1", case: id, is_check: false, revision, reasons_shown }
  store.state.reviewers.put(voter, Reviewer { held: review })
  store.change(voter, (state, tx) => voting.cast(edit state, edit tx, review, verdict))
}
