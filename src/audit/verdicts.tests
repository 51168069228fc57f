import ./breaking { broken_by, broken_from, edit_case, reviewing, vote }
import ../fixtures { copy_of, force_status }
import ../state { Outcome }

test "a question can't be closed or reopened without votes" {
  rule = "only the votes on a case change a question's state"
  expect broken_by(state => force_status(edit state, "c", :unclear)) == rule
  expect broken_by(state => force_status(edit state, "a", :open)) == rule
  expect broken_by(state => state.questions.remove("b")) == rule
}

// Has r3 add the last of these votes, and gives the case and its question this outcome and status.
fn broken_by_count(votes: List<Vote>, outcome: Outcome, status: Verdict) -> Text {
  broken_from(reviewing("r3", votes.filter(cast => cast.voter != "r3")), "r3", state => {
    edit_case(edit state, case => { case = Case { ..case, votes, outcome } })
    force_status(edit state, "c", status)
  })
}

const counted = "a case is settled as its votes decide"

test "a case can't be settled for any verdict but the one that its votes decide" {
  (a, b) = (copy_of("a"), copy_of("b"))
  counts: List<(List<Vote>, Verdict?)> = [
    ([vote("r3")], none),
    ([vote("expert", 2, :open), vote("r1"), vote("r3")], none),
    ([vote("expert", 2, :open), vote("r1"), vote("r3", 1, :open)], :open),
    ([vote("expert", 2, :off_topic), vote("r3")], :off_topic),
    ([vote("r1", 1, :off_topic), vote("r2"), vote("r3", 1, b)], b),
    ([vote("r1", 1, b), vote("expert", 2), vote("r3", 1, a)], a),
    ([vote("r1", 1, :off_topic), vote("expert", 2), vote("r3", 1, :off_topic)], :unclear),
    ([vote("expert", 2, b), vote("r3", 1, a)], b),
  ]

  for (votes, decided) in counts {
    expect broken_by_count(votes, :pending, :open) == if decided is none { "" } else { counted }
    for verdict in [Verdict.open, :unclear, :off_topic, a, b] {
      expect broken_by_count(votes, :settled(verdict), verdict)
        == if decided == some(verdict) { "" } else { counted }
    }
  }
}

test "a question has the status that its case was settled for" {
  votes: List<Vote> = [vote("expert", 2), vote("r3")]
  rule = "only the votes on a case change a question's state"
  expect broken_by_count(votes, :settled(:unclear), :open) == counted
  expect broken_by_count(votes, :settled(:unclear), :off_topic) == rule
  expect broken_by_count(votes, :pending, :unclear) == rule
}
