// Helpers for the tests that work on a plain State.
import ./state { Answer, Question, State }
import ./tally { Link, Verdict }

pub fn copy_of(id: Str) -> Verdict { :duplicate(Link { of: id }) }

// Ann has asked "a", "b", "c" and "bare", and Bo has given each but the last an answer, "1".
// There are four experienced members, of whom "expert" has authority over these questions.
pub fn forum() -> State {
  var state = State {}
  for id in ["a", "b", "c", "bare"] {
    state.questions.insert(id, Question { author: "ann", title: "Why?", body: "Hm.", tags: ["go"] })
    if id != "bare" {
      state.answers.insert((id, "1"), Answer { author: "bo", body: "So." })
    }
  }

  for member in ["r1", "r2", "r3", "expert"] { state.reputations.put(member, 10) }
  state.topic_scores.put(("expert", "go"), 10)
  state
}

// This skips every test that the real code makes.
pub fn force_status(edit state: State, id: Str, status: Verdict) {
  expect state.questions.update(id, question => { question.status = status })
}
