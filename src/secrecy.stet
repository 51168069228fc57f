// Proves that the replies to a review don't show whether it's a check, or how others have voted on
// its case. Nothing calls this code.
import error
import server/http { Response }
import server/saved_state { Tx }
import ./duplicates
import ./reviews { CheckRate }
import ./state { Case, Question, Review, State }
import ./tally { Verdict }

type Outcome = replied(Response) | refused(error.Error)

fn outcome_of(reply: fn() -> Response fails error.Error) -> Outcome {
  :replied(reply() catch refusal { return :refused(refusal) })
}

// Whether the member holds a review of the same question in both, judged with the same tags and
// closed text, and for the same reasons. The review may be a check in either. Its case's votes and
// outcome, its question's status, later tags and other revisions, the pool of checks and the
// member's record of them may all differ.
spec fn look_alike(one: State, other: State, member: Str) -> Bool {
  reviewer = one.reviewers.row(member) else return false
  other_reviewer = other.reviewers.row(member) else return false
  review = reviewer.held else return false
  other_review = other_reviewer.held else return false
  case = one.cases.row(review.case) else return false
  other_case = other.cases.row(other_review.case) else return false
  question = one.questions.row(case.question) else return false
  other_question = other.questions.row(case.question) else return false
  review.id == other_review.id
    and reviewer.suspended_until == other_reviewer.suspended_until
    and one.reputations.row(member) == other.reputations.row(member)
    and case.question == other_case.question
    and case.purpose == other_case.purpose
    and identical(case.reasons, other_case.reasons)
    and question.title == other_question.title
    and question.body == other_question.body
    and identical(
      case.settled_tags else question.tags,
      other_case.settled_tags else other_question.tags,
    )
    and (case.purpose is :close or closed_text(one, case) == closed_text(other, other_case))
    and duplicates.agree_beyond(one, other, case.question)
}

// The title and body that a case to reopen is compared with.
spec fn closed_text(state: State, case: Case) -> (Text, Text)? {
  question = try state.questions.row(case.question)
  number = case.closed_revision else 1
  if number == question.revision { return (question.title, question.body) }
  past = try state.past_revisions.row((case.question, number))
  (past.title, past.body)
}

// There's a proof for each request about a review, so add one for any new route. `fails nothing`
// makes sure that refusals are caught and compared too.
pub fn deals_are_alike(
  edit one: State,
  edit other: State,
  edit tx: Tx,
  rate: CheckRate,
) -> ProofOnly<Bool> fails nothing {
  claim result

  spec are_alike = look_alike(one, other, tx.user_id)
  first = outcome_of(() => reviews.reply_to_deal(edit one, edit tx, rate))
  second = outcome_of(() => reviews.reply_to_deal(edit other, edit tx, rate))
  proof_only(not are_alike or identical(first, second))
}

// The proof above starts from a review that's held. This extends it to the reply that deals one.
pub fn first_deal_is_like_a_repeat(
  edit state: State,
  edit tx: Tx,
  rate: CheckRate,
) -> ProofOnly<Bool> fails nothing {
  claim result

  first = outcome_of(() => reviews.reply_to_deal(edit state, edit tx, rate))
  is_held = state.reviewer(tx.user_id).held is not none
  repeat = outcome_of(() => reviews.reply_to_deal(edit state, edit tx, rate))
  proof_only(not is_held or identical(first, repeat))
}

pub fn skips_are_alike(edit one: State, edit other: State, tx: Tx, id: Str) -> ProofOnly<Bool>
    fails nothing {
  claim result

  spec are_alike = look_alike(one, other, tx.user_id)
  first = outcome_of(() => reviews.reply_to_skip(edit one, tx, id))
  second = outcome_of(() => reviews.reply_to_skip(edit other, tx, id))
  proof_only(not are_alike or identical(first, second))
}

pub fn votes_are_alike(
  edit one: State,
  edit other: State,
  edit tx: Tx,
  id: Str,
  verdict: Verdict,
) -> ProofOnly<Bool> fails nothing {
  claim result

  spec are_alike = look_alike(one, other, tx.user_id)
  spec question = question_held(one, tx.user_id)
  prove if are_alike {
    (duplicates.resolve(one, question, verdict) is none)
      == (duplicates.resolve(other, question, verdict) is none)
  } by {
    duplicates.own_status_is_ignored(one, other, question, verdict)
  }

  first = outcome_of(() => reviews.reply_to_vote(edit one, edit tx, id, verdict))
  second = outcome_of(() => reviews.reply_to_vote(edit other, edit tx, id, verdict))
  proof_only(not are_alike or identical(first, second))
}

spec fn question_held(state: State, member: Str) -> Text {
  review = state.reviewers.row(member)?.held else return ""
  state.cases.row(review.case)?.question else ""
}
