import ./case_steps { casts, flagged, pending_case }
import ./fake_store { FakeStore }
import ./fixtures { copy_of, first_answer, force_status, forum }

fn status(store: FakeStore, question: Str) -> Verdict { store.state.question(question).status }

test "an expert needs one other vote, and a late vote changes nothing" {
  var store = FakeStore { state: forum() }
  id = flagged(edit store, "a")
  casts(edit store, id, "expert", :off_topic)
  expect status(store, "a") == :open
  casts(edit store, id, "r1", :unclear)
  expect status(store, "a") == :off_topic

  settled = store.state.cases.get(id)
  casts(edit store, id, "r2", :unclear)
  expect store.state.cases.get(id) == settled and status(store, "a") == :off_topic
}

test "of two questions that are voted duplicates of each other, one stays open" {
  var store = FakeStore { state: forum() }
  (on_a, on_b) = (flagged(edit store, "a"), flagged(edit store, "b"))
  casts(edit store, on_a, "expert", copy_of("b"))
  casts(edit store, on_b, "expert", copy_of("a"))
  casts(edit store, on_a, "r1", copy_of("b"))
  casts(edit store, on_b, "r1", :unclear)
  expect status(store, "a") == copy_of("b") and status(store, "b") == :open
}

test "a vote lapses if its original loses its answer" {
  var store = FakeStore { state: forum() }
  id = flagged(edit store, "a")
  casts(edit store, id, "expert", copy_of("b"))
  store.state.answers.remove(first_answer("b"))
  for voter in ["r1", "r2", "r3"] {
    expect status(store, "a") == :open
    casts(edit store, id, voter, :unclear)
  }

  expect status(store, "a") == :unclear
}

test "a vote that lapses has no say in the closed revision, and one that follows a link has" {
  var store = FakeStore { state: forum() }
  expect store.state.questions.update("a", question => { question.revision = 2 })
  id = flagged(edit store, "a")
  casts(edit store, id, "r1", copy_of("b"), 1)
  lapses = each(false, true)
  force_status(edit store.state, "b", copy_of(if lapses { "a" } else { "c" }))
  for voter in ["expert", "r2"] { casts(edit store, id, voter, :unclear, 2) }
  expect status(store, "a") == :unclear
  expect store.state.question("a").closed_revision == if lapses { 2 } else { 1 }
}

test "a vote follows its original to the end of a new chain" {
  var store = FakeStore { state: forum() }
  (on_a, on_b) = (flagged(edit store, "a"), flagged(edit store, "b"))
  casts(edit store, on_a, "expert", copy_of("b"))
  for voter in ["expert", "r1"] { casts(edit store, on_b, voter, copy_of("c")) }
  casts(edit store, on_a, "r1", :unclear)
  expect status(store, "a") == copy_of("c")
}

test "reopening the middle of a chain makes it the original" {
  var store = FakeStore { state: forum() }
  for (question, original) in [("a", "b"), ("b", "c")] {
    id = flagged(edit store, question)
    for voter in ["expert", "r1"] { casts(edit store, id, voter, copy_of(original)) }
  }

  store.change(
    "ann",
    (draft, tx) => reopening.follow_edit(edit draft, edit tx, "b", draft.question("b")),
  )
  appeal = pending_case(store, "b")
  for voter in ["expert", "r1"] { casts(edit store, appeal, voter, :open) }
  expect duplicates.end_of_chain(store.state, "a") == "b" and not store.state.has_duplicates("c")
}

// What can happen during a vote on "a", to it or to "b", which some reviewers name as its original.
type Event = open | unclear | same_as_b | b_loses_answer | b_gains_answer | b_links(to_a: Bool)

test "a case only becomes a check if everyone who voted on it agreed" (events: [Event; 10]) {
  var store = FakeStore { state: forum() }, sent = List<Verdict>()
  id = flagged(edit store, "a")
  for i, event in events {
    if store.state.case(id).outcome is not :pending { break }
    verdict: Verdict = match event {
      :open => :open
      :unclear => :unclear
      :same_as_b => copy_of("b")
      :b_loses_answer => {
        store.state.answers.remove(first_answer("b"))
        continue
      }
      :b_gains_answer => {
        store.state.answers.put(first_answer("b"), state.Answer { author: "bo", body: "So." })
        continue
      }
      :b_links(to_a) => {
        force_status(edit store.state, "b", copy_of(if to_a { "a" } else { "c" }))
        continue
      }
    }

    // Its route would refuse it.
    if duplicates.resolve(store.state, "a", verdict) is none { continue }
    store.state.reputations.put("voter {i}", 5)
    casts(edit store, id, "voter {i}", verdict)
    sent.push(verdict)
  }

  // Each vote weighs 1, so three that agree settle it, unless one lapses.
  is_unanimous = sent.size == 3 and sent.all(verdict => verdict == sent[0])
  expect store.state.checks.has("a")
    == (is_unanimous and store.state.case(id).outcome is :settled(_))
}
