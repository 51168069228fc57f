import ./breaking { broken_by }
import ../fixtures { copy_of, first_answer, force_status }

test "a link can't make a loop, or end without an answer" {
  for (id, original) in [("b", "a"), ("c", "c"), ("c", "bare"), ("c", "missing")] {
    expect broken_by(state => force_status(edit state, id, copy_of(original)))
      == "a new link goes to an answered question that isn't a duplicate"
  }

  expect broken_by(state => state.answers.remove(first_answer("b")))
    == "an original keeps an answer"
  expect broken_by(state => state.answers.remove(first_answer("a"))) == ""
}
