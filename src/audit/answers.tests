import ./breaking { broken_by, broken_from }
import ../fixtures { first_answer, forum }

test "a closed question can lose an answer, but not gain one" {
  answer = Answer { author: "ann", body: "So." }
  expect broken_by(state => state.answers.insert(("a", "2"), answer))
    == "a closed question gains no answer"
  expect broken_by(state => state.answers.insert(("b", "2"), answer)) == ""
  expect broken_by(state => state.answers.remove(first_answer("a"))) == ""
}

test "an answer can't be edited by someone else, change hands, or take a score with it" {
  rule = "only its author edits an answer, and no score changes"
  (editor, author) = (each("bo", "ann"), each("bo", "ann"))
  is_upvoted = each(false, true)
  broken = broken_from(forum(), editor, state => {
    state.answers.put(first_answer("a"), Answer { author, body: "New." })
    if is_upvoted {
      state.upvotes.put((first_answer("a").1, "r1"), Moment.epoch())
    }
  })

  expect broken == if editor == "bo" and author == "bo" and not is_upvoted { "" } else { rule }
}
