// The ways back for a closed question.
import server/scenarios
import ./scenes {
  asks, cases_of, dealt, edits, flags, log_in, panel, question_at, restart, revisions_voted_on,
  settles, sign_up, status_of, votes, with_server,
}

test "a question that votes on older text helped to close gets a second hearing" with scenarios {
  with_server(() => {
    (ann, judges) = (sign_up("ann"), panel(3))
    (id, bo, cy) = (asks(ann, body: "one"), judges[0], judges[1])
    expect flags(log_in("mod"), id, :unclear) == 204
    settles([bo], :unclear)
    review = dealt(cy)
    expect edits(ann, id, "two").status() == 200
    if each(false, true) { restart() }
    expect votes(cy, review, :unclear) == 204
    settles(judges[2..], :unclear)

    closed = question_at(id)
    expect closed.int_at("revision") == 2 and closed.int_at("closed_revision") == 1
    expect status_of(id) == :unclear and revisions_voted_on(id, 1) == [1, 1, 2]
    expect cases_of(id).text_at("items.0.stage") == "pending"
    hearing = bo.post("/reviews", "")
    expect hearing.text_at("purpose") == "reopen" and hearing.text_at("body") == "two"
    expect hearing.json_at("closed_text") == `{"title":"Why?","body":"one"}`

    settles(judges, :open)
    expect status_of(id) == :open and not question_at(id).contains("closed_revision")
  })
}

test "a failed vote to reopen is heard again too, at the back of the queue and for its new reason"
    with scenarios {
  with_server(() => {
    (ann, moderator, judges) = (sign_up("ann"), log_in("mod"), panel(3))
    id = asks(ann, body: "one")
    expect flags(moderator, id, :unclear) == 204
    settles(judges, :unclear)
    expect edits(ann, id, "two").status() == 200
    settles(judges[..1], :off_topic)
    expect edits(ann, id, "three").status() == 200
    expect flags(moderator, asks(ann, body: "waiting"), :unclear) == 204
    settles(judges[1..], :off_topic)

    expect judges[0].post("/reviews", "").text_at("body") == "waiting"
    settles(judges, :open)
    hearing = judges[0].post("/reviews", "")
    expect hearing.text_at("body") == "three" and hearing.text_at("closed_text.body") == "two"
    expect hearing.json_at("reasons") == `[{"verdict":"off_topic"}]`

    // This time everyone has read the present text, so that's the end of it.
    settles(judges, :off_topic)
    expect cases_of(id).int_at("items.size") == 3 and question_at(id).int_at("closed_revision") == 3
  })
}
