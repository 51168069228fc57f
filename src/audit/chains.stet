// Links from duplicates to their originals: rules 1 and 2 in NOTES.md. These rules look at each
// link that changes, and `State.rules` ends by having whole chains proved sound.
part of audit

pub fn enforce_chains(before: State, after: State, edit tx: Tx) {
  tx.guard_rule(
    "a new link goes to an answered question that isn't a duplicate",
    new_links_are_sound(before, after),
  )

  tx.guard_rule("an original keeps an answer", originals_stay_answered(before, after))
}

fn new_links_are_sound(before: State, after: State) -> Bool {
  after.questions.all_changes(before.questions, (id, _, _) => {
    original = after.link(id) else return true
    before.link(id) == some(original)
      or (after.link(original) is none and after.is_answered(original))
  })
}

fn originals_stay_answered(before: State, after: State) -> Bool {
  after.answers.all_changes(before.answers, ((id, _), _, _) => {
    after.is_answered(id) or not after.has_duplicates(id)
  })
}
