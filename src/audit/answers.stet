// Posting and editing answers: rules 13 and 20 in NOTES.md.
part of audit

pub fn enforce_answers(before: State, after: State, edit tx: Tx) {
  are_in_time =
    tx.keeps_rule("a closed question gains no answer", answers_are_in_time(before, after))
  proved require are_in_time

  are_own = tx.keeps_rule(
    "only its author edits an answer, and no score changes",
    answer_edits_are_own(before, after, tx.user_id),
  )
  proved require are_own
}

fn answers_are_in_time(before: State, after: State) -> Bool {
  after.answers.all_changes(before.answers, ((id, _), earlier, later) => {
    is_new = earlier is none and later is not none
    not is_new or (is_open(before, id) and is_open(after, id))
  })
}

fn is_open(state: State, id: Str) -> Bool { state.questions.get(id)?.status == some(:open) }

fn answer_edits_are_own(before: State, after: State, caller: Str) -> Bool {
  after.answers.all_changes(before.answers, (_, earlier, later) => {
    is_own_edit(before, after, caller, earlier else return true, later else return true)
  })
}

// Whether an edited answer is the caller's own, and the change touches no upvote or point.
fn is_own_edit(before: State, after: State, caller: Str, was: Answer, now: Answer) -> Bool {
  was.author == caller
    and now.author == caller
    and after.upvotes.all_changes(before.upvotes, (_, _, _) => false)
    and after.reputations.all_changes(before.reputations, (_, _, _) => false)
    and after.topic_scores.all_changes(before.topic_scores, (_, _, _) => false)
}
