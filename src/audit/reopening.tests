import ./breaking { add_case, broken_from, edit_case, reviewing, vote }
import ../fixtures { forum }
import ../state { Purpose }

// Has r3 close "c" on its second revision, after an expert's vote on its first.
fn broken_by_closing(before: State, closed_revision: Int, next_case: Purpose?) -> Text {
  broken_from(before, "r3", state => {
    edit_case(edit state, case => {
      case.votes.push(Vote { ..vote("r3"), revision: 2 })
      case.outcome = :settled(:unclear)
    })

    state.questions.put("c", Question { ..state.question("c"), status: :unclear, closed_revision })
    if next_case is some(purpose) {
      state.cases.insert("2", Case { ..before.case("1"), purpose, votes: [], number: 1 })
    }
  })
}

test "a vote on older text can't close a question unnoticed, or without a second hearing" {
  rule = "a vote against older text earns a second hearing"
  var before = reviewing("r3", [vote("expert", 2)])
  expect before.questions.update("c", question => { question.revision = 2 })
  held = Review { id: "1", case: "1", is_check: false, revision: 2 }
  before.reviewers.put("r3", Reviewer { held })
  expect broken_by_closing(before, 1, :reopen) == ""
  expect broken_by_closing(before, 1, none) == rule and broken_by_closing(before, 1, :close) == rule
  for wrong in [0, 2] { expect broken_by_closing(before, wrong, :reopen) == rule }

  age = each(24h * 30 - 1ms, 24h * 30)
  tries: List<Moment> = [Moment.epoch() - age, Moment.epoch()]
  expect before.questions.update("c", question => { question.tries = tries })
  expect broken_by_closing(before, 1, none) == if age < 24h * 30 { "" } else { rule }
}

fn broken_by_try(earlier: List<Moment>, later: List<Moment>, starts_vote: Bool) -> Text {
  var before = forum()
  expect before.questions.update("c", question => { question.tries = earlier })
  broken_from(before, "ann", state => {
    expect state.questions.update("c", question => { question.tries = later })
    if starts_vote {
      add_case(edit state, [])
      edit_case(edit state, case => { case.purpose = :reopen })
    }
  })
}

test "a try can't be used without a vote, backdated, forgotten early or be the third" {
  rule = "a try starts a vote, and is one of two in 30 days"
  now = Moment.epoch()
  (spent, recent) = (now - 24h * 30, now - 24h * 30 + 1ms)
  expect broken_by_try([spent, recent], [recent, now], true) == ""
  expect broken_by_try([], [now], false) == rule
  expect broken_by_try([], [recent], true) == rule
  expect broken_by_try([recent], [now], true) == rule
  expect broken_by_try([recent, recent], [recent, recent, now], true) == rule
}
