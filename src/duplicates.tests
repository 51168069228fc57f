import error
import ./answers
import ./fixtures { copy_of, first_answer, force_status, forum }

fn chain() -> State {
  var state = forum()
  force_status(edit state, "a", copy_of("b"))
  force_status(edit state, "b", copy_of("c"))
  state
}

test "a new link goes to the end of the chain" {
  expect resolve(chain(), "bare", copy_of(each("a", "b", "c"))) == copy_of("c")
}

test "a link can't lead back to its own question" {
  expect resolve(chain(), "c", copy_of(each("a", "b", "c"))) is none
  expect resolve(chain(), "a", copy_of("a")) is none
  expect resolve(chain(), "b", copy_of("a")) is none
}

test "a link needs an answered question" {
  expect resolve(chain(), "c", copy_of(each("bare", "missing", ""))) is none
}

test "each original in a chain keeps its last answer" {
  var state = chain()
  id = each("b", "c")
  expect answers.remove(edit state, "bo", id, first_answer(id).1) fails error.Error {
    status: 409,
    ..,
  }

  state.answers.insert((id, "2"), state.Answer { author: "cy", body: "Or so." })
  answers.remove(edit state, "bo", id, first_answer(id).1)
  answers.remove(edit state, "bo", "a", first_answer("a").1)
  expect state.is_answered(id) and not state.is_answered("a")
}
