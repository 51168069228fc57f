import ./breaking { broken_from }
import ../fixtures { forum }

// Has r1 change Pup's reputation, or else points, from 1, and a count of what Pup was given.
fn broken_by_gift(r1_has: Int, in_topic: Bool, score: Int, giver: Str, given: Int) -> Text {
  var before = forum()
  before.reputations.put("r1", r1_has)
  set_gift(edit before, in_topic, 1, giver, 1)
  broken_from(before, "r1", state => set_gift(edit state, in_topic, score, giver, given))
}

fn set_gift(edit state: State, in_topic: Bool, score: Int, giver: Str, given: Int) {
  if in_topic {
    state.topic_scores.put(("pup", "go"), score)
    state.points_given.put((giver, "pup", "go"), given)
  } else {
    state.reputations.put("pup", score)
    state.reputation_given.put((giver, "pup"), given)
  }
}

test "a point can't be given by a novice, past a cap or uncounted, and a count can't be reset" {
  rule = "points come from reviewers, two from each at most"
  in_topic = each(false, true)
  expect broken_by_gift(5, in_topic, 2, "r1", 2) == ""
  expect broken_by_gift(4, in_topic, 2, "r1", 2) == rule
  expect broken_by_gift(5, in_topic, 3, "r1", 3) == rule
  expect broken_by_gift(5, in_topic, 2, "r1", 1) == rule
  expect broken_by_gift(5, in_topic, 1, "r1", 0) == rule
  expect broken_by_gift(5, in_topic, 1, "r2", 2) == rule
}

test "a flag can't be stored without reputation, as the day's 21st, or so as to escape the count" {
  rule = "a flag takes reputation, and is one of 20 a day"
  now = Moment.epoch()
  var before = forum()
  for i in 0..20 {
    before.flags.put(("r1", "{i}"), now - 24h + 1ms)
    before.flags.put(("r2", "{i}"), now - 24h + 1ms * i)
  }

  expect broken_from(before, "r2", state => state.flags.put(("r2", "a"), now)) == ""
  expect broken_from(before, "r1", state => state.flags.put(("r1", "a"), now)) == rule
  expect broken_from(before, "bo", state => state.flags.put(("bo", "a"), now)) == rule
  expect broken_from(before, "r1", state => state.flags.put(("r2", "a"), now)) == rule
  expect broken_from(before, "r3", state => state.flags.put(("r3", "a"), now - 24h)) == rule
  expect broken_from(before, "r1", state => state.flags.put(("r1", "0"), now)) == rule
  expect broken_from(before, "r1", state => state.flags.remove(("r1", "0"))) == rule
}
