// Helpers for the tests that break each rule in `State.rules` on purpose. The routes never do, so
// nothing else would notice if a rule were weakened or removed.
import error
import ../fake_store { FakeStore }
import ../fixtures { copy_of, force_status, forum }
import ../state { Case, Review, Reviewer, State }
import ../tally { Verdict, Vote }

// Returns the name or message of the rule that Ann would break by this edit, or "" if there's none.
// It starts from a forum in which "a" is a duplicate of "b".
pub fn broken_by(make_edit: fn(edit State)) -> Text {
  var before = forum()
  force_status(edit before, "a", copy_of("b"))
  broken_from(before, "ann", make_edit)
}

pub fn broken_from(
  before: State,
  member: Str,
  make_edit: fn(edit State) fails error.Error,
) -> Text {
  var store = FakeStore { state: copy before }
  store.rule_broken_by(member, (state, _) => make_edit(edit state))
}

pub fn vote(voter: Str, weight: tally.Weight = 1, verdict: Verdict = :unclear) -> Vote {
  Vote { voter, weight, verdict }
}

// Adds case "1", on question "c".
pub fn add_case(edit state: State, votes: List<Vote>) {
  case = Case {
    question: "c",
    author: "ann",
    purpose: :close,
    opened_at: Moment.epoch(),
    reasons: [],
    votes,
    number: 0,
  }

  state.cases.insert("1", case)
}

// A forum in which case "1" has these votes, and this member holds a review of it.
pub fn reviewing(member: Str, votes: List<Vote> = []) -> State {
  var state = forum()
  add_case(edit state, votes)
  state.reviewers.put(member, Reviewer { held: Review { id: "1", case: "1", is_check: false } })
  state
}

pub fn edit_case(edit state: State, make_edit: fn(edit Case)) {
  expect state.cases.update("1", make_edit)
}

pub fn broken_by_vote(before: State, member: Str, new: Vote) -> Text {
  broken_from(before, member, state => edit_case(edit state, case => case.votes.push(new)))
}
