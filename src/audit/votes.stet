// Who casts a vote, and what's stored of it: rules 5, 9 and 14 in NOTES.md.
part of audit

pub fn enforce_votes(before: State, after: State, edit tx: Tx) {
  tx.guard_rule("nobody votes twice, or on their own question", voters_are_eligible(before, after))

  are_genuine = tx.keeps_rule(
    "a vote is cast by its reviewer, at their weight",
    votes_are_genuine(before, after, tx.user_id),
  )
  proved require are_genuine

  are_kept = tx.keeps_rule(
    "a case keeps its votes, and is final once it ends",
    votes_are_kept(before, after),
  )
  proved require are_kept
}

fn voters_are_eligible(before: State, after: State) -> Bool {
  after.cases.all_changes(before.cases, (_, _, later) => {
    case = later else return true
    case.votes.all(vote => {
      vote.voter != case.author and case.votes.count(other => other.voter == vote.voter) == 1
    })
  })
}

fn votes_are_genuine(before: State, after: State, caller: Str) -> Bool {
  after.cases.all_changes(before.cases, (id, _, later) => {
    has_genuine_votes(before, caller, id, later else return true)
  })
}

// Whether each vote on a case was there before, or is the caller's own, cast at the weight that's
// due to them on a real review that they held, and on that review's revision and reasons.
fn has_genuine_votes(before: State, caller: Str, id: Str, case: Case) -> Bool {
  earlier = before.cases.get(id) else return case.votes.is_empty()
  held = before.reviewers.get(caller)?.held
  is_dealt = held is some(review) and review.case == id and not review.is_check
  weight = weight_due(before, caller, case.question)
  case.votes.all(vote => {
    earlier.votes.any(was => is_same_vote(was, vote))
      or (is_dealt
        and vote.voter == caller
        and vote.weight == weight
        and held?.revision == some(vote.revision)
        and held?.reasons_shown == some(vote.reasons_shown))
  })
}

// A vote for a duplicate may have followed its original to another.
pub fn is_same_vote(was: Vote, now: Vote) -> Bool {
  was.voter == now.voter
    and was.weight == now.weight
    and was.revision == now.revision
    and was.reasons_shown == now.reasons_shown
    and (was.verdict == now.verdict
      or (was.verdict is :duplicate(_) and now.verdict is :duplicate(_)))
}

fn votes_are_kept(before: State, after: State) -> Bool {
  after.cases.all_changes(before.cases, (_, earlier, later) => {
    keeps_record(before, earlier else return true, later else return false)
  })
}

// Only a pending case changes. It stays on its question, and keeps each vote that still stands.
fn keeps_record(before: State, earlier: Case, later: Case) -> Bool {
  earlier.outcome is :pending and later.question == earlier.question and earlier.votes.all(vote => {
    later.votes.has(vote) or not still_stands(before, earlier.question, vote.verdict)
  })
}

// A vote for a duplicate stands while it names another answered question that isn't a duplicate.
fn still_stands(state: State, id: Str, verdict: Verdict) -> Bool {
  :duplicate(link) = verdict else return true
  original = state.questions.get(link.of) else return false
  link.of != id and original.status is not :duplicate(_) and state.answers.count_under(link.of) > 0
}

// Nobody has two votes on a case, or one on a case that they hold or may yet be dealt.
// `State.rules` has every change prove that it keeps this true.
pub spec fn votes_are_single(state: State) -> Bool {
  (every member: Text {
    if state.reviewers.row(member) is some(reviewer) and reviewer.held is some(held) {
      held.is_check or held.case <= reviewer.last_case
    }
  })
    and every id: Text, member: Text {
      if state.cases.row(id) is some(case) {
        votes_by(case.votes, member) <= if has_handed_in(state, member, id) { 1 } else { 0 }
      }
    }
}

pub spec fn votes_by(votes: [Vote], member: Str) -> Int {
  votes.count(vote => vote.voter == member)
}

// Whether the member has come past this case in the queue, and no longer holds it.
spec fn has_handed_in(state: State, member: Str, id: Str) -> Bool {
  reviewer = state.reviewers.row(member) else return false
  id <= reviewer.last_case
    and not (reviewer.held is some(held) and held.case == id and not held.is_check)
}

pub proof fn new_forum_has_single_votes() { claim votes_are_single(State {}) }
