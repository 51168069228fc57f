// Casting a vote on a real case, and settling the case once its votes decide it.
import server/saved_state { Tx }
import ./access
import ./audit
import ./cases
import ./duplicates
import ./pool
import ./reopening
import ./state { Case, Question, Review, State }
import ./tally { Verdict, Vote, Weight }

// Adds the caller's vote to their review's case, and settles the case if that makes a quorum. A
// vote that comes after the case has ended isn't counted.
pub fn cast(edit state: State, edit tx: Tx, review: Review, verdict: Verdict) {
  claim if duplicates.are_sound(old state) { duplicates.are_sound(state) }

  // So even a check that was mistaken for a real review would change nothing.
  claim if (old state).cases.row(review.case)?.outcome is some(:settled(_)) {
    identical(state, old state)
  }

  Review { case: id, revision, reasons_shown, .. } = review
  var case = state.case(id)
  if case.outcome is not :pending { return }

  power = access.voting_power(state, tx.user_id, case.question)
  weight = Weight.of(power) else panic("a case is only dealt to someone who may vote on it")
  case.votes.push(Vote { voter: tx.user_id, weight, verdict, revision, reasons_shown })
  standing = standing_votes(state, case)
  if standing.size < case.votes.size { case.has_lapsed_vote = true }
  case.votes = standing
  proof audit.counts_agree(case.votes)
  if tally.decide(case.votes) is some(decided) {
    case.outcome = :settled(decided)
    case.settled_tags = state.question(case.question).tags
    set_status(edit state, case.question, decided, case.votes)
    pool.offer(edit state, id, case, decided)
  }

  state.cases.put(id, case)

  // A settled case may have left something unjudged.
  match case.outcome {
    :settled(:open) => cases.pass_on_unseen_reasons(edit state, edit tx, case)
    :settled(_) => reopening.hear_newer_text(edit state, edit tx, case.question)
    :pending | :expired => {}
  }
}

// Since a vote was cast, its original may have been closed as a duplicate, even of this question,
// or lost its answers. The vote follows the new links if it can, and otherwise lapses.
fn standing_votes(state: State, case: Case) -> List<Vote> {
  claim every vote in result { duplicates.is_safe(state, case.question, vote.verdict) }
  claim every vote in result { case.votes.any(was => audit.is_same_vote(was, vote)) }
  claim every was in case.votes {
    if duplicates.is_safe(state, case.question, was.verdict) { result.has(was) }
  }

  claim every member: Text {
    audit.votes_by(result, member) <= audit.votes_by(case.votes, member)
  }

  case.votes.filter_map(vote => {
    Vote { ..vote, verdict: try duplicates.resolve(state, case.question, vote.verdict) }
  })
}

fn set_status(edit state: State, id: Str, status: Verdict, votes: [Vote]) {
  proved require duplicates.is_safe(state, id, status)
  claim if duplicates.are_sound(old state) { duplicates.are_sound(state) }

  if state.link(id) is not none and status is not :duplicate(_) { pool.note_fit(edit state, id) }

  state.decisions += 1
  var question = Question { ..state.question(id), status, decision: state.decisions }
  if status is not :open { question.closed_revision = oldest_against(votes) }
  state.questions.put(id, question)
}

// The oldest revision that a vote to close was on.
fn oldest_against(votes: [Vote]) -> Int {
  claim votes.any(vote => vote.verdict is not :open and vote.revision == result)
  claim votes.all(vote => vote.verdict is :open or vote.revision >= result)

  oldest = votes.filter(vote => vote.verdict is not :open).min_by(vote => vote.revision)
  oldest?.revision else panic("it takes a vote to close a question")
}
