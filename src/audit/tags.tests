import ./breaking { broken_by }

test "a tag can't be added without a record" {
  expect broken_by(state => { _ = state.questions.update("a", row => row.tags.push("c")) })
    == "whoever adds a tag is recorded"
}

test "the record of an added tag can't be removed" {
  var before = State {}, tx = saved_state.fake_tx("ann", Moment.epoch())
  before.added_tags.put(("ann", "a", "go"), Moment.epoch())
  saved_state.run_rules(before, State {}, edit tx)
  expect tx.broken_rule?.text() == "who added a tag is never forgotten"
}
