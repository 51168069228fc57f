import ./breaking { broken_by, broken_from }

test "a tag can't be added without a record" {
  expect broken_by(state => { _ = state.questions.update("a", row => row.tags.push("c")) })
    == "whoever adds a tag is recorded"
}

test "the record of an added tag can't be removed" {
  var before = State {}
  before.added_tags.put(("ann", "a", "go"), Moment.epoch())
  expect broken_from(before, "ann", state => { state = State {} })
    == "who added a tag is never forgotten"
}
