// Helpers for the tests that work on a plain State.
import ./state { Answer, Question, State }
import ./tally { Link, Verdict }

pub fn copy_of(id: Str) -> Verdict { :duplicate(Link { of: id }) }

// Ann has asked "a", "b", "c" and "bare", and Bo has given each but the last an answer, "1".
pub fn forum() -> State {
  var state = State {}
  for id in ["a", "b", "c", "bare"] {
    state.questions.insert(id, Question { author: "ann", title: "Why?", body: "Hm.", tags: ["go"] })
    if id != "bare" {
      state.answers.insert((id, "1"), Answer { author: "bo", body: "So." })
    }
  }

  state
}

// This skips every test that the real code makes.
pub fn force_status(edit state: State, id: Str, status: Verdict) {
  expect state.questions.update(id, question => { question.status = status })
}
