// The ways back for a closed question.
import tasks
import server/scenarios { TestClient, day, wait }
import ./scenes {
  asks, cases_of, dealt, edits, flags, log_in, panel, question_at, refusal, restart, reviewer,
  revisions_voted_on, settles, sign_up, status_of, time_at, votes, wait_until, with_server,
}

test "a question that votes on older text helped to close gets a second hearing" with scenarios {
  with_server(() => {
    (ann, judges) = (sign_up("ann"), panel(3))
    (id, bo, cy) = (asks(ann, body: "one"), judges[0], judges[1])
    expect flags(log_in("mod"), id, :unclear).status() == 204
    settles([bo], :unclear)
    review = dealt(cy)
    expect edits(ann, id, "two").status() == 200
    if each(false, true) { restart() }
    expect votes(cy, review, :unclear).status() == 204
    settles(judges[2..], :unclear)

    closed = question_at(id)
    expect closed.int_at("revision") == 2 and closed.int_at("closed_revision") == 1
    expect status_of(id) == :unclear and revisions_voted_on(id, 1) == [1, 1, 2]
    expect cases_of(id).text_at("items.0.stage") == "pending"
    hearing = bo.post("/reviews", "")
    expect hearing.text_at("purpose") == "reopen" and hearing.text_at("body") == "two"
    expect hearing.json_at("closed_text") == `{"title":"Why?","body":"one"}`

    settles(judges, :open)
    expect status_of(id) == :open and not question_at(id).contains("closed_revision")
  })
}

test "a failed vote to reopen is heard again too, at the back of the queue and for its new reason"
    with scenarios {
  with_server(() => {
    (ann, moderator, judges) = (sign_up("ann"), log_in("mod"), panel(3))
    id = asks(ann, body: "one")
    expect flags(moderator, id, :unclear).status() == 204
    settles(judges, :unclear)
    expect edits(ann, id, "two").status() == 200
    settles(judges[..1], :off_topic)
    expect edits(ann, id, "three").status() == 200
    expect flags(moderator, asks(ann, body: "waiting"), :unclear).status() == 204
    settles(judges[1..], :off_topic)

    expect judges[0].post("/reviews", "").text_at("body") == "waiting"
    settles(judges, :open)
    hearing = judges[0].post("/reviews", "")
    expect hearing.text_at("body") == "three" and hearing.text_at("closed_text.body") == "two"
    expect hearing.json_at("reasons") == `[{"verdict":"off_topic"}]`

    // This time everyone has read the present text, so that's the end of it.
    settles(judges, :off_topic)
    expect cases_of(id).int_at("items.size") == 3 and question_at(id).int_at("closed_revision") == 3
  })
}

fn is_pending(id: Str) -> Bool { cases_of(id).text_at("items.0.stage") == "pending" }

// Has Ann's question closed, and then turned down on each of the next two days. Returns its id.
fn uses_both_tries(ann: TestClient, judges: [TestClient]) -> Text {
  id = asks(ann, body: "one")
  expect flags(log_in("mod"), id, :unclear).status() == 204
  settles(judges, :unclear)
  wait(day)
  expect not edits(ann, id, "two").contains("next_reopen_at")
  settles(judges, :unclear)
  expect question_at(id).int_at("closed_revision") == 2
  wait(day)
  expect edits(ann, id, "three").contains("next_reopen_at")
  settles(judges[..1], :unclear)
  expect edits(ann, id, "four").status() == 200
  settles(judges[1..], :unclear)
  id
}

test "edits and second hearings start two votes to reopen in 30 days" with scenarios {
  with_server(() => {
    ann = sign_up("ann")
    id = uses_both_tries(ann, panel(3))
    closed = question_at(id)
    expect closed.int_at("closed_revision") == 3 and closed.int_at("revision") == 4
    expect not is_pending(id) and cases_of(id).int_at("items.size") == 3
    next_try = time_at(ann.get("/questions/{id}/revisions"), "items.2.at") + day * 30
    expect time_at(closed, "next_reopen_at") == next_try
    restart()
    expect time_at(question_at(id), "next_reopen_at") == next_try

    wait_until(next_try - 1h)
    (author, bo) = (log_in("ann"), log_in("judge0"))
    wait_until(next_try - 1s)
    expect edits(author, id, "five").text_at("body") == "five" and not is_pending(id)
    wait_until(next_try)
    expect not question_at(id).contains("next_reopen_at") and not is_pending(id)
    expect edits(author, id, "six").status() == 200 and is_pending(id)
    review = bo.post("/reviews", "")
    expect review.text_at("body") == "six" and review.text_at("closed_text.body") == "three"
  })
}

test "a second hearing uses a try, and replacing an overdue case doesn't need one" with scenarios {
  with_server(() => {
    (ann, judges) = (sign_up("ann"), panel(3))
    id = asks(ann)
    expect flags(log_in("mod"), id, :unclear).status() == 204
    for body in ["two", "three"] {
      settles(judges[..1], :unclear)
      expect edits(ann, id, body).status() == 200
      settles(judges[1..], :unclear)
    }

    next_try = time_at(question_at(id), "next_reopen_at")
    _ = dealt(judges[0])
    wait(day * 14 + 1s)
    expect time_at(edits(log_in("ann"), id, "four"), "next_reopen_at") == next_try
    expect is_pending(id) and cases_of(id).text_at("items.1.stage") == "expired"
  })
}

test "others may flag a closed question as open, which needs no try" with scenarios {
  with_server(() => {
    (ann, judges, eve) = (sign_up("ann"), panel(3), reviewer("eve"))
    id = uses_both_tries(ann, judges)
    next_try = time_at(question_at(id), "next_reopen_at")
    expect refusal(flags(ann, id, :open)) == "403 own_post"
    expect refusal(flags(sign_up("flo"), id, :open)) == "403 no_reputation" and not is_pending(id)

    expect flags(eve, id, :open).status() == 204
    flagged = cases_of(id)
    expect is_pending(id) and flagged.text_at("items.0.purpose") == "reopen"
    expect flagged.json_at("items.0.reasons") == `[{"verdict":"unclear"}]`
    expect time_at(question_at(id), "next_reopen_at") == next_try
    expect refusal(flags(eve, id, :open)) == "409 already_flagged"
    expect flags(judges[0], id, :open).status() == 204 and cases_of(id).body == flagged.body
    expect refusal(flags(judges[1], id, :off_topic)) == "409 already_closed"

    settles(judges, :open)
    expect refusal(flags(judges[2], id, :open)) == "409 not_closed"
    expect not question_at(id).contains("next_reopen_at")
  })
}

test "a flag to reopen waits 14 days after one to close, and replaces an overdue case"
    with scenarios {
  with_server(() => {
    (id, judges) = (asks(sign_up("ann")), panel(3))
    expect flags(judges[0], id, :unclear).status() == 204
    settles(judges, :unclear)
    expect refusal(flags(judges[0], id, :open)) == "409 already_flagged"
    expect flags(judges[1], id, :open).status() == 204
    _ = dealt(judges[2])
    wait(day * 14 + 1s)
    expect flags(log_in("judge0"), id, :open).status() == 204
    expect is_pending(id) and cases_of(id).text_at("items.1.stage") == "expired"
    expect not question_at(id).contains("next_reopen_at")
  })
}

test "a last vote, an edit and a flag that race leave one vote to reopen" with scenarios {
  set_time_limit(120s)
  with_server(() => {
    (ann, bo, cy, di) = (sign_up("ann"), reviewer("bo", 10), reviewer("cy"), reviewer("di", 1))
    id = asks(ann)
    expect flags(bo, id, :unclear).status() == 204
    settles([bo], :unclear)
    review = dealt(cy)
    statuses = simulate(only: [], () => tasks.map_index(3, i => match i {
      0 => votes(cy, review, :unclear).status()
      1 => edits(ann, id, "two").status()
      else => flags(di, id, :open).status()
    }))

    expect statuses[..2] == [204, 200] and statuses[2] is 204 | 409
    expect is_pending(id) and cases_of(id).int_at("items.size") == 2
    expect not question_at(id).contains("next_reopen_at")
  })
}
