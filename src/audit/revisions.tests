import ./breaking { broken_by, broken_from, reviewing }
import ../fixtures { forum }
import ../state { Body, Revision }

// Has Ann give "a" this body and number, and save this as its first revision.
fn broken_by_edit(body: Body, revision: Int, saved: Revision?) -> Text {
  broken_by(state => {
    state.questions.put("a", Question { ..state.question("a"), body, revision })
    if saved is some(text) { state.past_revisions.put(("a", 1), text) }
  })
}

test "a revision can't be changed, lost or skipped" {
  rule = "a revision never changes"
  first = Revision { title: "Why?", body: "Hm.", at: none }
  expect broken_by_edit("two", 2, first) == ""
  expect broken_by_edit("two", 1, first) == rule and broken_by_edit("two", 3, first) == rule
  expect broken_by_edit("two", 2, none) == rule

  var before = forum()
  before.past_revisions.put(("a", 1), first)
  expect broken_from(before, "ann", state => state.past_revisions.remove(("a", 1))) == rule
  for other in [
    Revision { ..first, title: "How?" },
    Revision { ..first, body: "two" },
    Revision { ..first, at: Moment.epoch() },
  ] {
    expect broken_by_edit("two", 2, other) == rule
    expect broken_from(before, "ann", state => state.past_revisions.put(("a", 1), other)) == rule
    rewritten = Question {
      ..before.question("b"),
      title: other.title,
      body: other.body,
      edited_at: other.at,
    }

    expect broken_by(state => state.questions.put("b", rewritten)) == rule
  }
}

test "a review can only be moved by its holder, and to the current revision" {
  var before = reviewing("r1")
  expect before.questions.update("c", question => { question.revision = 3 })
  (member, revision) = (each("r1", "ann"), each(2, 3, 4))
  held = Review { id: "1", case: "1", is_check: false, revision }
  broken = broken_from(before, member, state => state.reviewers.put("r1", Reviewer { held }))
  rule = "a review is shown to its holder, on the current revision"
  expect broken == if member == "r1" and revision == 3 { "" } else { rule }
}
