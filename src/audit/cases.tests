import ./breaking { broken_from, edit_case, reviewing, vote }
import ../fixtures { copy_of, forum }
import ../state { Outcome }

fn broken_by_expiry(before: State) -> Text {
  broken_from(before, "ann", state => edit_case(edit state, case => { case.outcome = :expired }))
}

test "a case can't expire until 14 days after it's first dealt, or be backdated" {
  rule = "a case only expires 14 days after a deal"
  age = each(0s, 24h * 14 - 1ms, 24h * 14)
  opened_at = Moment.epoch() - age
  var before = reviewing("r1", [vote("r2")])
  edit_case(edit before, case => { case.opened_at = opened_at })
  before.dealt.put(("r2", "another case"), opened_at)
  expect broken_by_expiry(before) == rule

  before.dealt.put(("r1", "1"), Moment.epoch())
  before.dealt.put(("r2", "1"), opened_at)
  expect broken_by_expiry(before) == if age == 24h * 14 { "" } else { rule }

  for start in [forum(), reviewing("r1")] {
    broken = broken_from(start, "ann", state => {
      state.cases.put("1", Case { ..before.case("1"), votes: [] })
    })

    expect broken == if age == 0s { "" } else { rule }
  }
}

test "a deal can't be backdated or removed" {
  rule = "a deal is never backdated or removed"
  now = Moment.epoch()
  var before = forum()
  before.dealt.put(("r2", "1"), now)
  expect broken_from(before, "r1", state => state.dealt.put(("r1", "1"), now)) == ""
  expect broken_from(before, "r1", state => state.dealt.put(("r1", "1"), now - 1ms)) == rule
  expect broken_from(before, "r2", state => state.dealt.remove(("r2", "1"))) == rule
}

test "a case's reasons can't be dropped or reordered, and its number can't be changed or skipped" {
  var before = reviewing("r1")
  edit_case(edit before, case => { case.reasons = [:unclear, :off_topic] })
  (pending, rule) = (before.case("1"), "a case keeps its number and its reasons")
  attempts: List<(Text, Case, Text)> = [
    ("1", Case { ..pending, reasons: [:unclear, :off_topic, copy_of("a")] }, ""),
    ("1", Case { ..pending, reasons: [:unclear] }, rule),
    ("1", Case { ..pending, reasons: [:off_topic, :unclear] }, rule),
    ("1", Case { ..pending, number: none }, rule),
    ("2", Case { ..pending, question: "a", number: 1 }, ""),
    ("2", Case { ..pending, question: "a", number: each<Int?>(none, 2) }, rule),
  ]

  for (id, case, broken) in attempts {
    expect broken_from(before, "ann", state => state.cases.put(id, case)) == broken
  }
}

test "a case can't expire or be settled as open without passing on an unseen reason" {
  (outcome, reasons_shown) = (each(Outcome.expired, :settled(:open)), each(1, 2))
  var before = reviewing("r3", [Vote { ..vote("expert", 2, :open), reasons_shown }])
  edit_case(edit before, case => { case.reasons = [:unclear, :off_topic] })
  before.dealt.put(("expert", "1"), Moment.epoch() - 24h * 14)
  next: (Text, Verdict)? = each(none, ("c", :off_topic), ("c", :unclear), ("a", :off_topic))
  broken = broken_from(before, "r3", state => {
    edit_case(edit state, case => {
      if outcome is not :expired { case.votes.push(vote("r3", 1, :open)) }
      case.outcome = outcome
    })

    if next is some((question, reason)) {
      fresh = Case { ..before.case("1"), question, reasons: [reason], votes: [], number: 1 }
      state.cases.insert("2", fresh)
    }
  })

  rule = "an unseen reason goes on to a fresh case"
  expect broken == if reasons_shown == 2 or next == ("c", :off_topic) { "" } else { rule }
}
