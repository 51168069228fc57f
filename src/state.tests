// These tests break each rule in `State.rules` on purpose. The routes never do, so nothing else
// would notice if a rule were weakened or removed.
import ./fixtures { copy_of, force_status, forum }

// Returns the name or message of the rule that Ann would break by this edit, or "" if there's none.
// It starts from a forum in which "a" is a duplicate of "b".
fn broken_by(make_edit: fn(edit State)) -> Text {
  var before = forum()
  force_status(edit before, "a", copy_of("b"))
  var after = copy before, tx = saved_state.fake_tx("ann", Moment.epoch())
  make_edit(edit after)
  saved_state.run_rules(before, after, edit tx)
  tx.broken_rule?.text() else ""
}

test "a link can't make a loop, or end without an answer" {
  for (id, original) in [("b", "a"), ("c", "c"), ("c", "bare"), ("c", "missing")] {
    expect broken_by(state => force_status(edit state, id, copy_of(original)))
      == "a new link goes to an answered question that isn't a duplicate"
  }

  expect broken_by(state => state.answers.remove(("b", "1"))) == "an original keeps an answer"
  expect broken_by(state => state.answers.remove(("a", "1"))) == ""
}

test "a tag can't be added without a record" {
  expect broken_by(state => { _ = state.questions.update("a", row => row.tags.push("c")) })
    == "whoever adds a tag is recorded"
}

test "the record of an added tag can't be removed" {
  var before = State {}, tx = saved_state.fake_tx("ann", Moment.epoch())
  before.added_tags.put(("ann", "a", "go"), Moment.epoch())
  saved_state.run_rules(before, State {}, edit tx)
  expect tx.broken_rule?.text() == "who added a tag is never forgotten"
}

fn add_answers(edit state: State, count: Int) {
  for i in 0..count {
    state.answers.insert(("c", "x{i}"), Answer { author: "ann", body: "So." })
  }
}

test "a member has at most 10,000 answers" {
  expect broken_by(state => add_answers(edit state, 10_000)) == ""
  expect broken_by(state => add_answers(edit state, 10_001)) == "You have too many answers."
}

test "a question can't be closed or reopened without votes" {
  rule = "only the votes on a case change a question's state"
  expect broken_by(state => force_status(edit state, "c", :unclear)) == rule
  expect broken_by(state => force_status(edit state, "a", :open)) == rule
  expect broken_by(state => state.questions.remove("b")) == rule
}

fn add_case(edit state: State, voters: [Str]) {
  votes = voters.map(voter => Vote { voter, weight: 1, verdict: :unclear })
  case = Case {
    question: "c",
    author: "ann",
    purpose: :close,
    opened_at: Moment.epoch(),
    reasons: [],
    votes,
  }

  state.cases.insert("1", case)
}

test "a case can't hold two votes by one member, or one by the author" {
  rule = "nobody votes twice, or on their own question"
  expect broken_by(state => add_case(edit state, ["r1", "r2"])) == ""
  expect broken_by(state => add_case(edit state, ["r1", "r1"])) == rule
  expect broken_by(state => add_case(edit state, ["ann"])) == rule
}

test "a change that handles a check can't touch a case" {
  is_check = each(true, false)
  broken = broken_by(state => {
    state.reviewers.put("r1", Reviewer { held: Review { id: "1", case: "1", is_check } })
    add_case(edit state, ["r1"])
  })

  expect broken == if is_check { "a check changes no question or case" } else { "" }
}
