import ./breaking { add_case, broken_by_vote, broken_from, edit_case, reviewing, vote }
import ../fixtures { copy_of, force_status, forum }
import ../state { Outcome }

test "a case can't hold two votes by one member, or one by the author" {
  rule = "nobody votes twice, or on their own question"
  expect broken_by_vote(reviewing("r2", [vote("r1")]), "r2", vote("r2")) == ""
  expect broken_by_vote(reviewing("r1", [vote("r1")]), "r1", vote("r1")) == rule
  expect broken_by_vote(reviewing("ann"), "ann", vote("ann")) == rule
}

const genuine = "a vote is cast by its reviewer, at their weight"

test "a vote can't be stored with more or less weight than its voter has" {
  (member, due) = each(("novice", 0), ("r1", 1), ("expert", 2), ("tagger", 1))
  var before = reviewing(member)
  before.reputations.put("novice", 4)
  before.topic_scores.put(("r1", "go"), 9)
  before.reputations.put("tagger", 10)
  before.topic_scores.put(("tagger", "go"), 10)
  before.added_tags.put(("tagger", "c", "go"), Moment.epoch())

  weight: tally.Weight = each(1, 2)
  expect broken_by_vote(before, member, vote(member, weight))
    == if weight == due { "" } else { genuine }
}

test "a vote can't be cast for someone else, or without a real review of its case" {
  expect broken_by_vote(reviewing("r1"), "r1", vote("r2")) == genuine
  expect broken_by_vote(reviewing("r1"), "r2", vote("r1")) == genuine
  expect broken_by_vote(reviewing("r1"), "r2", vote("r2")) == genuine
  expect broken_from(forum(), "r1", state => add_case(edit state, [vote("r1")])) == genuine
  for (case, is_check) in [("2", false), ("1", true)] {
    var before = reviewing("r1")
    before.reviewers.put("r1", Reviewer { held: Review { id: "1", case, is_check } })
    expect broken_by_vote(before, "r1", vote("r1")) == genuine
  }
}

test "a vote can't be stored on any revision but its review's, or moved to another" {
  expect broken_by_vote(reviewing("r1"), "r1", Vote { ..vote("r1"), revision: 2 }) == genuine
  expect broken_by_recount(vote("r1"), [Vote { ..vote("r1"), revision: 2 }]) == genuine
}

test "a vote or a review can't be recorded as shown more reasons than it was" {
  inflated = Vote { ..vote("r1"), reasons_shown: 1 }
  expect broken_by_vote(reviewing("r1"), "r1", inflated) == genuine
  expect broken_by_recount(vote("r1"), [inflated]) == genuine

  held = Review { id: "1", case: "1", is_check: false, reasons_shown: 1 }
  expect broken_from(reviewing("r1"), "r1", state => state.reviewers.put("r1", Reviewer { held }))
    == "a review is shown to its holder, on the current revision"
}

// Here "a" has been closed as a duplicate of "b" since the earlier vote was cast.
fn broken_by_recount(earlier: Vote, later: List<Vote>) -> Text {
  var before = reviewing("r2", [earlier])
  force_status(edit before, "a", copy_of("b"))
  broken_from(before, "r2", state => edit_case(edit state, case => { case.votes = later }))
}

const kept = "a case keeps its votes, and is final once it ends"

test "a vote can't be changed or dropped, unless its original is a duplicate or unanswered" {
  expect broken_by_recount(vote("r1"), [vote("r1", 2)]) == genuine
  expect broken_by_recount(vote("r1"), [vote("r1", 1, :open)]) == genuine
  expect broken_by_recount(vote("r1"), []) == kept

  for_a = vote("r1", 1, copy_of("a"))
  expect broken_by_recount(for_a, [vote("r1")]) == genuine
  expect broken_by_recount(for_a, [vote("r1", 1, copy_of("b"))]) == ""
  expect broken_by_recount(for_a, []) == ""
  expect broken_by_recount(vote("r1", 1, copy_of("bare")), []) == ""

  for_b = vote("r1", 1, copy_of("b"))
  expect broken_by_recount(for_b, [for_a]) == kept
  expect broken_by_recount(for_b, []) == kept
}

test "a case can't be removed, moved or taken up again" {
  var before = reviewing("r1")
  expect broken_from(before, "r1", state => state.cases.remove("1")) == kept
  expect broken_from(before, "r1", state => edit_case(edit state, case => { case.question = "a" }))
    == kept

  edit_case(edit before, case => { case.outcome = each(Outcome.expired, :settled(:open)) })
  expect broken_by_vote(before, "r1", vote("r1")) == kept
}
