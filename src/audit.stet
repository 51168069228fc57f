// What `State.rules` asks of the votes on a case. This is written from README.md, and calls none of
// the code that weighs or counts them, so that one slip can't change both.
import ./state { Case, State }
import ./tally { Vote }

// The weight that a member's vote on a question should have, or 0 if they should have no vote.
pub fn weight_due(state: State, member: Str, id: Str) -> Int {
  question = state.questions.get(id) else return 0
  if member == question.author or (state.reputations.get(member) else 0) < 5 { return 0 }
  has_record = question.tags.any(tag => {
    (state.topic_scores.get((member, tag)) else 0) >= 10
      and not state.added_tags.has((member, id, tag))
  })

  if has_record { 2 } else { 1 }
}

// Whether each vote on a case was there before, or is the caller's own, cast at the weight that's
// due to them on a real review that they held.
pub fn are_genuine(before: State, caller: Str, id: Str, case: Case) -> Bool {
  earlier = before.cases.get(id) else return case.votes.is_empty()
  held = before.reviewers.get(caller)?.held
  is_dealt = held is some(review) and review.case == id and not review.is_check
  weight = weight_due(before, caller, case.question)
  case.votes.all(vote => {
    earlier.votes.any(was => is_same_vote(was, vote))
      or (is_dealt and vote.voter == caller and vote.weight == weight)
  })
}

// A vote for a duplicate may have followed its original to another.
fn is_same_vote(was: Vote, now: Vote) -> Bool {
  was.voter == now.voter
    and was.weight == now.weight
    and (was.verdict == now.verdict
      or (was.verdict is :duplicate(_) and now.verdict is :duplicate(_)))
}

// Only a pending case changes. It stays on its question, and only a vote for a duplicate can lapse.
pub fn keeps_record(earlier: Case, later: Case) -> Bool {
  earlier.outcome is :pending
    and later.question == earlier.question
    and earlier.votes.all(vote => vote.verdict is :duplicate(_) or later.votes.has(vote))
}
