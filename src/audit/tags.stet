// Tags, and the weight that they give a vote: rules 3 and 12 in NOTES.md.
part of audit

pub fn enforce_tags(before: State, after: State, edit tx: Tx) {
  are_signed =
    tx.keeps_rule("whoever adds a tag is recorded", tags_are_signed(before, after, tx.user_id))
  proved require are_signed

  are_remembered =
    tx.keeps_rule("who added a tag is never forgotten", signatures_are_kept(before, after))
  proved require are_remembered

  if not tx.skips_proof {
    // Nothing that a member does, with tags or otherwise, gives them more say over any question.
    proved require every id: Text {
      weight_due(after, tx.user_id, id) <= weight_due(before, tx.user_id, id)
    }

    // Nor does it give anyone else less say over a question whose case is pending.
    proved require every id: Text, member: Text {
      if member != tx.user_id and before.cases.row(id) is some(case) and case.outcome is :pending {
        weight_due(after, member, case.question) >= weight_due(before, member, case.question)
      }
    }
  }
}

fn tags_are_signed(before: State, after: State, caller: Str) -> Bool {
  after.questions.all_changes(before.questions, (id, earlier, later) => {
    question = later else return true
    question.tags.all(tag => {
      (earlier is some(was) and was.tags.has(tag)) or after.added_tags.has((caller, id, tag))
    })
  })
}

fn signatures_are_kept(before: State, after: State) -> Bool {
  after.added_tags.all_changes(before.added_tags, (_, _, later) => later is not none)
}

// The weight that a member's vote on a question should have, or 0 if they should have no vote.
pub fn weight_due(state: State, member: Str, id: Str) -> Int {
  question = state.questions.get(id) else return 0
  if member == question.author or (state.reputations.get(member) else 0) < 5 { return 0 }
  has_record = question.tags.any(tag => {
    (state.topic_scores.get((member, tag)) else 0) >= 10
      and not state.added_tags.has((member, id, tag))
  })

  if has_record { 2 } else { 1 }
}
