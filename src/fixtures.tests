// Data for the tests that work on a plain State. fake_store.tests makes their changes.
import ./state { Answer, Question, State }
import ./tally { Link, Verdict }

pub fn copy_of(id: Str) -> Verdict { :duplicate(Link { of: id }) }

// The key of the answer that a question starts with. Like a real one, it has an id of its own,
// which sorts before later ones.
pub fn first_answer(question: Str) -> (Text, Text) { (question, "-{question}") }

// Ann has asked "a", "b", "c" and "bare", and Bo has given each but the last a first answer.
// There are four experienced members, of whom "expert" has authority over these questions.
pub fn forum() -> State {
  var state = State {}
  for id in ["a", "b", "c", "bare"] {
    state.questions.insert(id, Question { author: "ann", title: "Why?", body: "Hm.", tags: ["go"] })
    if id != "bare" {
      state.answers.insert(first_answer(id), Answer { author: "bo", body: "So." })
    }
  }

  for member in ["r1", "r2", "r3", "expert"] { state.reputations.put(member, 10) }
  state.topic_scores.put(("expert", "go"), 10)
  state
}

// This skips every test that the real code makes.
pub fn force_status(edit state: State, id: Str, status: Verdict) {
  expect state.questions.update(id, question => { question.status = status })
}

// These add up to exactly 24 hours, and to just either side of it.
pub table Pause | length: Duration {
  instant       | 1ms
  half_a_day    | 12h
  nearly_a_day  | 24h - 1ms
  day           | 24h
}

pub type BurstSize = Int where 1 <= it <= 40

// Some requests that are all sent at the same time.
pub data Burst { pause: Pause, size: BurstSize }
