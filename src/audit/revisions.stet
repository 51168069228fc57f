// The texts that a question has had, and which one a review is on: rule 14 in NOTES.md.
part of audit

pub fn enforce_revisions(before: State, after: State, edit tx: Tx) {
  are_fixed = tx.keeps_rule("a revision never changes", revisions_are_fixed(before, after))
  proved require are_fixed

  are_current = tx.keeps_rule(
    "a review is shown to its holder, on the current revision",
    reviews_are_current(before, after, tx.user_id),
  )
  proved require are_current
}

fn revisions_are_fixed(before: State, after: State) -> Bool {
  texts_are_kept = after.questions.all_changes(before.questions, (id, earlier, later) => {
    keeps_text(after, id, earlier else return true, later else return false)
  })

  texts_are_kept
    and after.past_revisions.all_changes(before.past_revisions, (_, earlier, _) => earlier is none)
}

// Whether a question has the revision that it had, or has gone on to the next and saved that one.
fn keeps_text(after: State, id: Str, earlier: Question, later: Question) -> Bool {
  at = earlier.edited_at else earlier.asked_at
  if later.revision == earlier.revision {
    return later.title == earlier.title
      and later.body == earlier.body
      and (later.edited_at else later.asked_at) == at
  }

  saved = after.past_revisions.get((id, earlier.revision)) else return false
  rise(earlier.revision, later.revision) == 1
    and saved.title == earlier.title
    and saved.body == earlier.body
    and saved.at == at
}

fn reviews_are_current(before: State, after: State, caller: Str) -> Bool {
  after.reviewers.all_changes(before.reviewers, (member, earlier, later) => {
    held = later?.held else return true
    earlier?.held == some(held) or (member == caller and is_current(after, held))
  })
}

// Whether a review is on the revision that its question has now, and all of its case's reasons.
pub fn is_current(state: State, review: Review) -> Bool {
  case = state.cases.get(review.case) else return false
  state.questions.get(case.question)?.revision == some(review.revision)
    and review.reasons_shown == case.reasons.size
}
