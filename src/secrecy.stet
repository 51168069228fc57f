// Proves that the replies to a review don't show whether it's a check, or how others have voted on
// its case. Nothing calls this code.
import error
import server/http { Response }
import server/saved_state { Tx }
import ./duplicates
import ./reviews { CheckRate }
import ./state { Case, Question, Review, State }
import ./tally { Verdict }

// Every request that's about a review. Add a case for each new one.
pub type Ask = deal(CheckRate) | vote(id: Text, verdict: Verdict) | skip(id: Text)

type Outcome = replied(Response) | refused(error.Error)

fn reply_to(edit state: State, edit tx: Tx, ask: Ask) -> Response {
  match ask {
    :deal(rate) => reviews.reply_to_deal(edit state, edit tx, rate)
    :vote(id, verdict) => reviews.reply_to_vote(edit state, tx, id, verdict)
    :skip(id) => reviews.reply_to_skip(edit state, tx, id)
  }
}

fn outcome_of(edit state: State, edit tx: Tx, ask: Ask) -> Outcome {
  :replied(reply_to(edit state, edit tx, ask) catch refusal { return :refused(refusal) })
}

// Whether the member holds a review of the same question in both, for the same reasons. The review
// may be a check in either. Its case's votes and outcome, its question's status, the pool of checks
// and the member's record of them may all differ.
spec fn look_alike(one: State, other: State, member: Str) -> Bool {
  reviewer = one.reviewers.row(member) else return false
  other_reviewer = other.reviewers.row(member) else return false
  review = reviewer.held else return false
  other_review = other_reviewer.held else return false
  case = one.cases.row(review.case) else return false
  other_case = other.cases.row(other_review.case) else return false
  question = one.questions.row(case.question) else return false
  other_question = other.questions.row(case.question) else return false
  review.id == other_review.id
    and reviewer.suspended_until == other_reviewer.suspended_until
    and one.reputations.row(member) == other.reputations.row(member)
    and case.question == other_case.question
    and case.purpose == other_case.purpose
    and identical(case.reasons, other_case.reasons)
    and question.title == other_question.title
    and question.body == other_question.body
    and identical(question.tags, other_question.tags)
    and duplicates.agree_beyond(one, other, case.question)
}

// `fails nothing` makes sure that refusals are caught and compared too.
pub fn check_changes_no_reply(
  edit one: State,
  edit other: State,
  edit tx: Tx,
  ask: Ask,
) -> ProofOnly<Bool> fails nothing {
  claim result

  spec are_alike = look_alike(one, other, tx.user_id)
  proof same_verdicts_are_accepted(one, other, tx.user_id, ask)
  first = outcome_of(edit one, edit tx, ask)
  second = outcome_of(edit other, edit tx, ask)
  proof_only(not are_alike or identical(first, second))
}

// The proof above starts from a review that's held. This extends it to the reply that deals one.
pub fn first_deal_is_like_a_repeat(
  edit state: State,
  edit tx: Tx,
  rate: CheckRate,
) -> ProofOnly<Bool> fails nothing {
  claim result

  first = outcome_of(edit state, edit tx, :deal(rate))
  is_held = state.reviewer(tx.user_id).held is not none
  repeat = outcome_of(edit state, edit tx, :deal(rate))
  proof_only(not is_held or identical(first, repeat))
}

proof fn same_verdicts_are_accepted(one: State, other: State, member: Str, ask: Ask) {
  claim if look_alike(one, other, member) and ask is :vote(_, verdict) {
    id = question_held(one, member)
    (duplicates.resolve(one, id, verdict) is none)
      == (duplicates.resolve(other, id, verdict) is none)
  }

  if look_alike(one, other, member) and ask is :vote(_, verdict) {
    duplicates.own_status_is_ignored(one, other, question_held(one, member), verdict)
  }
}

spec fn question_held(state: State, member: Str) -> Text {
  review = state.reviewers.row(member)?.held else return ""
  state.cases.row(review.case)?.question else ""
}
