import tasks
import server/scenarios
import ./fixtures { copy_of }
import ./scenes {
  adds, answers_it, asks, cases_of, dealt, deletes, edits, flags, log_in, panel, question_at,
  restart, reviewer, revisions_voted_on, settles, sign_up, status_of, votes, with_server, with_town,
}

test "three reviewers close a question, and their votes are then shown" with scenarios {
  with_server(() => {
    id = asks(sign_up("ann"))
    expect flags(reviewer("bo", 1), id, :unclear).status() == 204
    for member in panel(3) {
      expect status_of(id) == :open and not cases_of(id).contains("voter")
      review = dealt(member)
      expect votes(member, review, :unclear).status() == 204
      expect votes(member, review, :unclear).status() == 404
      expect member.post("/reviews", "").status() == 204
    }

    expect status_of(id) == :unclear and cases_of(id).int_at("items.0.votes.size") == 3
    expect not cases_of(id).contains("reasons_shown")
    expect flags(sign_up("cy"), id, :unclear).status() == 409
  })
}

test "a review shows each reason, and the question as it is now" with scenarios {
  with_server(() => {
    (ann, bo) = (sign_up("ann"), reviewer("bo"))
    id = asks(ann)
    expect flags(bo, id, :unclear).status() == 204
      and flags(reviewer("cy", 1), id, :off_topic).status() == 204
    expect adds(ann, id, "c").status() == 204

    review = bo.post("/reviews", "")
    expect review.json_at("reasons") == `[{"verdict":"unclear"},{"verdict":"off_topic"}]`
    expect review.text_at("purpose") == "close" and review.json_at("tags") == `["go","c"]`
    expect not review.contains("closed_text")
  })
}

test "asking for a review again moves the vote to the revision that's then shown" with scenarios {
  with_server(() => {
    (ann, judges) = (sign_up("ann"), panel(4))
    (id, cy) = (asks(ann, body: "one"), judges[1])
    expect flags(log_in("mod"), id, :unclear).status() == 204
    settles(judges[..1], :open)
    review = dealt(cy)
    expect edits(ann, id, "two").status() == 200
    again = cy.post("/reviews", "")
    expect "/reviews/{again.text_at("id")}" == review and again.text_at("body") == "two"
    expect not question_at(id).contains("closed_revision")

    restart()
    expect votes(cy, review, :unclear).status() == 204
    settles(judges[2..], :unclear)
    expect revisions_voted_on(id, 0) == [1, 2, 2, 2] and cases_of(id).int_at("items.size") == 1
    expect status_of(id) == :unclear and question_at(id).int_at("closed_revision") == 2
  })
}

test "repeating an idempotency key gets the first review again, and doesn't move the vote"
    with scenarios {
  with_town(0, town => {
    (a, bo) = (town.a, town.bo.with_header("idempotency-key", "first review"))
    expect flags(town.moderator, a, :unclear).status() == 204
    first = bo.post("/reviews", "")
    expect edits(town.ann, a, "Clearer.").status() == 200
    expect flags(town.cy, a, :off_topic).status() == 204
    repeat = bo.post("/reviews", "")
    expect repeat.body == first.body
    expect repeat.text_at("body") == "It fails." and repeat.int_at("reasons.size") == 1

    expect votes(town.bo, "/reviews/{first.text_at("id")}", :unclear).status() == 204
    settles([town.cy, town.di], :unclear)
    expect revisions_voted_on(a, 1) == [1, 2, 2]
    expect status_of(a) == :unclear and question_at(a).int_at("closed_revision") == 1
    expect cases_of(a).text_at("items.0.stage") == "pending"
    expect cases_of(a).text_at("items.0.purpose") == "reopen"
  })
}

test "a vote is on the text that was dealt, when the deal races with an edit" with scenarios {
  with_server(() => {
    (ann, bo, cy) = (sign_up("ann"), reviewer("bo", 10), reviewer("cy"))
    id = asks(ann, body: "one")
    expect flags(bo, id, :unclear).status() == 204
    if each(false, true) { _ = dealt(cy) }
    replies = simulate(only: [], () => tasks.map_index(2, i => {
      if i == 0 { cy.post("/reviews", "") } else { edits(ann, id, "two") }
    }))

    expect votes(cy, "/reviews/{replies[0].text_at("id")}", :open).status() == 204
    settles([bo], :open)
    expect revisions_voted_on(id, 0) == [if replies[0].text_at("body") == "one" { 1 } else { 2 }, 2]
  })
}

test "a flag that races with the last deal and vote is either shown or heard afresh"
    with scenarios {
  with_server(() => {
    (bo, cy) = (reviewer("bo", 10), reviewer("cy"))
    id = asks(sign_up("ann"))
    expect flags(log_in("mod"), id, :unclear).status() == 204
    settles([bo], :open)
    replies = simulate(only: [], () => tasks.map_index(2, i => {
      if i == 0 { return flags(bo, id, :off_topic) }

      review = cy.post("/reviews", "")
      expect votes(cy, "/reviews/{review.text_at("id")}", :open).status() == 204
      review
    }))

    expect replies[0].status() == 204
    was_shown = replies[1].contains("off_topic")
    expect cases_of(id).int_at("items.size") == if was_shown { 1 } else { 2 }
    expect was_shown or cases_of(id).json_at("items.0.reasons") == `[{"verdict":"off_topic"}]`
  })
}

test "cases are dealt oldest first, once each, and not to novices or authors" with scenarios {
  with_server(() => {
    (ann, bo, cy) = (reviewer("ann"), reviewer("bo", 4), reviewer("cy"))
    for title in ["First", "Second"] {
      expect flags(bo, asks(ann, title: title), :unclear).status() == 204
    }

    expect ann.post("/reviews", "").status() == 204
    expect bo.post("/reviews", "").status() == 403
    for title in ["First", "Second"] {
      review = dealt(cy)
      expect dealt(cy) == review and cy.post("/reviews", "").text_at("title") == title
      expect votes(ann, review, :open).status() == 404 and ann.delete(review).status() == 404
      expect cy.delete(review).status() == 204
    }

    expect cy.post("/reviews", "").status() == 204
  })
}

test "a chain of duplicates leads to its original, which can't be linked back" with scenarios {
  with_server(() => {
    (ann, bo, judges) = (sign_up("ann"), reviewer("bo", 1), panel(3))
    (a, b, c) = (asks(ann), asks(ann), asks(ann))
    for (id, original) in [(a, b), (b, c)] {
      answer = answers_it(bo, original)
      expect flags(bo, id, copy_of(original)).status() == 204
      settles(judges, copy_of(original))
      expect deletes(bo, answer).status() == 409
    }

    expect status_of(a) == copy_of(b) and ann.get("/questions/{a}").text_at("original") == c

    // A vote that's refused leaves the review in hand.
    expect flags(bo, c, :unclear).status() == 204
    review = dealt(judges[0])
    expect votes(judges[0], review, copy_of(a)).status() == 409
    expect votes(judges[0], review, :open).status() == 204
  })
}

test "when the last votes on two opposed duplicates race, only one link is made" with scenarios {
  set_time_limit(120s)
  with_server(() => {
    (ann, bo, judges) = (sign_up("ann"), reviewer("bo", 10), panel(2))
    ids = [asks(ann), asks(ann)]
    for id in ids { _ = answers_it(ann, id) }
    for i in 0..2 {
      expect flags(bo, ids[i], copy_of(ids[1 - i])).status() == 204
      settles([bo], copy_of(ids[1 - i]))
    }

    expect judges[1].delete(dealt(judges[1])).status() == 204
    held = judges.map(judge => dealt(judge))
    statuses = simulate(only: [], () => {
      tasks.map_index(2, i => votes(judges[i], held[i], copy_of(ids[1 - i])).status())
    })

    expect statuses.sorted() == [204, 409]
    expect ids.count(id => status_of(id) is :open) == 1
  })
}
