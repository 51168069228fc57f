import ./audit/breaking { broken_by, broken_from }
import ./fixtures { forum }
import ./state { Answer, Question }
import ./tags

fn add_answers(edit state: State, count: Int) {
  for i in 0..count {
    state.answers.insert(("c", "x{i}"), Answer { author: "ann", body: "So." })
  }
}

test "a member has at most 10,000 answers" {
  expect broken_by(state => add_answers(edit state, 10_000)) == ""
  expect broken_by(state => add_answers(edit state, 10_001)) == "You have too many answers."
}

fn add_questions(edit state: State, author: Str, count: Int) {
  for i in 0..count {
    state.questions.insert("{author} {i}", Question {
      author,
      title: "Why?",
      body: "Hm.",
      tags: [],
    })
  }
}

test "a member has at most 10,000 questions, however many others have" {
  var before = State {}
  add_questions(edit before, "bo", 10_000)
  expect broken_from(before, "ann", state => add_questions(edit state, "ann", 10_000)) == ""
  expect broken_from(before, "ann", state => add_questions(edit state, "ann", 10_001))
    == "You have too many questions."
}

test "a member adds at most 100,000 tags, counting those that were removed" {
  set_time_limit(120s)
  var state = forum(), tx = saved_state.fake_tx("r1", Moment.epoch())
  for i in 0..99_999 { state.added_tags.put(("r1", "b", "t{i}"), Moment.epoch()) }
  expect broken_from(state, "r1", draft => tags.add(edit draft, tx, "a", "last")) == ""

  tags.add(edit state, tx, "a", "last")
  tags.remove(edit state, "r1", "a", "last")
  expect broken_from(state, "r1", draft => tags.add(edit draft, tx, "a", "more"))
    == "You have added too many tags."

  // A tag that they've added there before takes no more room, and others have their own quota.
  expect broken_from(state, "r1", draft => tags.add(edit draft, tx, "a", "last")) == ""
  other = saved_state.fake_tx("r2", Moment.epoch())
  expect broken_from(state, "r2", draft => tags.add(edit draft, other, "a", "more")) == ""
}
