// Draws from the pool, and old data. checks.tests and fairness.tests try which cases join it.
import ./checks

// A pool of this many settled cases, named from "0" up.
fn pool_of(size: Int) -> State {
  var state = State {}
  for i in 0..size {
    case = Case {
      question: "{i}",
      author: "ann",
      purpose: :close,
      opened_at: Moment.epoch(),
      reasons: [:unclear],
      outcome: :settled(:unclear),
      number: i,
    }

    state.cases.insert("{i}", case)
    offer(edit state, "{i}", case, :unclear)
  }

  state
}

test "a case from an older release is neither drawn nor marked, whenever it was settled" {
  var state = pool_of(1)
  is_old = each(true, false)
  number = if is_old { none } else { 0 }
  state.cases.put("0", Case { ..state.case("0"), purpose: each(:close, :reopen), number })
  retire(edit state, "0")
  if is_old and each(true, false) {
    state.checks.put("0", Check { case: "0", verdict: :unclear, lot: 0 })
  } else {
    offer(edit state, "0", state.case("0"), :unclear)
  }

  expect (draw(state, "eve") is none) == is_old
  checks.mark(edit state, "eve", "0", :open, Moment.epoch())
  expect state.reviewer("eve").recent_passes.is_empty() == is_old
}

test "checks from an older release don't crowd a new one out of a draw" {
  var state = pool_of(500)
  for i in 0..500 {
    state.checks.put("{i}", Check {
      case: "{i}",
      verdict: :unclear,
      lot: i,
      has_full_record: i == 400,
    })
  }

  Random.below.answer_next(0)
  expect draw(state, "eve") == "400"
}

test "a draw looks at 200 checks from a random place, and goes on from the last to the first" {
  var state = pool_of(500)
  for i in 0..500 {
    expect state.checks.update("{i}", row => { row.lot = i })
    if i != 50 { state.dealt.put(("eve", "{i}"), Moment.epoch()) }
  }

  for start in [0, 50, 51, 300, 301, 350, 351, 499, 500] {
    Random.below.answer_next(start)
    expect draw(state, "eve") == if start <= 50 or start > 350 { "50" } else { none }
  }
}

test "draws are spread over the whole of a large pool" {
  state = pool_of(1000)
  var drawn = Set<Int>()
  for _ in 0..300 {
    drawn.add(draw(state, "eve")?.to_int() else panic("Eve has seen none of the pool"))
  }

  expect drawn.size > 180
  for tenth in 0..10 { expect drawn.any(case => case / 100 == tenth) }
}
