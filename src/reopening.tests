// The ways back for a closed question.
import server/scenarios { TestClient, day, wait }
import ./scenes {
  asks, cases_of, dealt, edits, flags, log_in, panel, question_at, restart, revisions_voted_on,
  settles, sign_up, status_of, time_at, votes, wait_until, with_server,
}

test "a question that votes on older text helped to close gets a second hearing" with scenarios {
  with_server(() => {
    (ann, judges) = (sign_up("ann"), panel(3))
    (id, bo, cy) = (asks(ann, body: "one"), judges[0], judges[1])
    expect flags(log_in("mod"), id, :unclear) == 204
    settles([bo], :unclear)
    review = dealt(cy)
    expect edits(ann, id, "two").status() == 200
    if each(false, true) { restart() }
    expect votes(cy, review, :unclear) == 204
    settles(judges[2..], :unclear)

    closed = question_at(id)
    expect closed.int_at("revision") == 2 and closed.int_at("closed_revision") == 1
    expect status_of(id) == :unclear and revisions_voted_on(id, 1) == [1, 1, 2]
    expect cases_of(id).text_at("items.0.stage") == "pending"
    hearing = bo.post("/reviews", "")
    expect hearing.text_at("purpose") == "reopen" and hearing.text_at("body") == "two"
    expect hearing.json_at("closed_text") == `{"title":"Why?","body":"one"}`

    settles(judges, :open)
    expect status_of(id) == :open and not question_at(id).contains("closed_revision")
  })
}

test "a failed vote to reopen is heard again too, at the back of the queue and for its new reason"
    with scenarios {
  with_server(() => {
    (ann, moderator, judges) = (sign_up("ann"), log_in("mod"), panel(3))
    id = asks(ann, body: "one")
    expect flags(moderator, id, :unclear) == 204
    settles(judges, :unclear)
    expect edits(ann, id, "two").status() == 200
    settles(judges[..1], :off_topic)
    expect edits(ann, id, "three").status() == 200
    expect flags(moderator, asks(ann, body: "waiting"), :unclear) == 204
    settles(judges[1..], :off_topic)

    expect judges[0].post("/reviews", "").text_at("body") == "waiting"
    settles(judges, :open)
    hearing = judges[0].post("/reviews", "")
    expect hearing.text_at("body") == "three" and hearing.text_at("closed_text.body") == "two"
    expect hearing.json_at("reasons") == `[{"verdict":"off_topic"}]`

    // This time everyone has read the present text, so that's the end of it.
    settles(judges, :off_topic)
    expect cases_of(id).int_at("items.size") == 3 and question_at(id).int_at("closed_revision") == 3
  })
}

fn is_pending(id: Str) -> Bool { cases_of(id).text_at("items.0.stage") == "pending" }

// Has Ann's question closed, and then turned down on each of the next two days. Returns its id.
fn uses_both_tries(ann: TestClient, judges: [TestClient]) -> Text {
  id = asks(ann, body: "one")
  expect flags(log_in("mod"), id, :unclear) == 204
  settles(judges, :unclear)
  wait(day)
  expect not edits(ann, id, "two").contains("next_reopen_at")
  settles(judges, :unclear)
  expect question_at(id).int_at("closed_revision") == 2
  wait(day)
  expect edits(ann, id, "three").contains("next_reopen_at")
  settles(judges[..1], :unclear)
  expect edits(ann, id, "four").status() == 200
  settles(judges[1..], :unclear)
  id
}

test "edits and second hearings start two votes to reopen in 30 days" with scenarios {
  with_server(() => {
    ann = sign_up("ann")
    id = uses_both_tries(ann, panel(3))
    closed = question_at(id)
    expect closed.int_at("closed_revision") == 3 and closed.int_at("revision") == 4
    expect not is_pending(id) and cases_of(id).int_at("items.size") == 3
    next_try = time_at(ann.get("/questions/{id}/revisions"), "items.2.at") + day * 30
    expect time_at(closed, "next_reopen_at") == next_try
    restart()
    expect time_at(question_at(id), "next_reopen_at") == next_try

    wait_until(next_try - 1h)
    (author, bo) = (log_in("ann"), log_in("judge0"))
    wait_until(next_try - 1s)
    expect edits(author, id, "five").text_at("body") == "five" and not is_pending(id)
    wait_until(next_try)
    expect not question_at(id).contains("next_reopen_at") and not is_pending(id)
    expect edits(author, id, "six").status() == 200 and is_pending(id)
    review = bo.post("/reviews", "")
    expect review.text_at("body") == "six" and review.text_at("closed_text.body") == "three"
  })
}

test "a second hearing uses a try, and replacing an overdue case doesn't need one" with scenarios {
  with_server(() => {
    (ann, judges) = (sign_up("ann"), panel(3))
    id = asks(ann)
    expect flags(log_in("mod"), id, :unclear) == 204
    for body in ["two", "three"] {
      settles(judges[..1], :unclear)
      expect edits(ann, id, body).status() == 200
      settles(judges[1..], :unclear)
    }

    next_try = time_at(question_at(id), "next_reopen_at")
    _ = dealt(judges[0])
    wait(day * 14 + 1s)
    expect time_at(edits(log_in("ann"), id, "four"), "next_reopen_at") == next_try
    expect is_pending(id) and cases_of(id).text_at("items.1.stage") == "expired"
  })
}
