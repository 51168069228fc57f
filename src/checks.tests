import server/scenarios { TestClient, day, stored_rows, wait }
import ./scenes {
  asks, dealt, earns, edits, flags, log_in, panel, reviewer, settles, sign_up, votes, with_checks,
}

// Has a panel settle a question with these votes, and returns its id.
fn settled(author: TestClient, judges: [TestClient], verdicts: [Verdict]) -> Text {
  id = asks(author, title: "Settled")
  expect flags(judges[0], id, :unclear) == 204
  for i, verdict in verdicts { settles([judges[i]], verdict) }
  id
}

fn add_real_case() {
  expect flags(log_in("mod"), asks(sign_up("zed"), title: "Pending"), :unclear) == 204
}

fn title_dealt(member: TestClient) -> Text { member.post("/reviews", "").text_at("title") }

test "a check looks like a real case, and no vote on it changes a question or a case"
    with scenarios {
  with_checks(100, () => {
    eve = reviewer("eve", 10)
    outcome: Verdict = each(:open, :unclear)
    _ = settled(sign_up("ann"), panel(3), [outcome, outcome, outcome])

    // If checks were dealt from an empty queue, everything that came then would be one.
    expect eve.post("/reviews", "").status() == 204
    add_real_case()

    rows = (stored_rows("questions"), stored_rows("cases"))
    hidden = eve.post("/reviews", "")
    expect hidden.text_at("title") == "Settled"
    settles([eve], each(:open, :off_topic))
    expect (stored_rows("questions"), stored_rows("cases")) == rows

    real = eve.post("/reviews", "")
    expect real.body
      == hidden.body.replace("Settled", "Pending").replace(hidden.text_at("id"), real.text_at("id"))
    settles([eve], :unclear)
    expect stored_rows("cases") != rows.1
  })
}

test "two missed checks suspend a reviewer for a week" with scenarios {
  with_checks(100, () => {
    (ann, eve, moderator, judges) = (sign_up("ann"), sign_up("eve"), log_in("mod"), panel(3))
    record = "/members/{earns(eve, moderator, 5, "go")}/checks"
    for _ in 0..3 { _ = settled(ann, judges, [:unclear, :unclear, :unclear]) }
    add_real_case()
    settles([eve], :open)
    settles([eve], :off_topic)
    expect moderator.get(record).json_at("recent_passes") == "[false,true]"
    expect eve.get(record).status() == 403

    settles([eve], :open)
    wait(day * 6)
    refusal = eve.post("/reviews", "")
    expect refusal.status() == 403 and refusal.contains("suspended")
    wait(day)
    expect title_dealt(eve) == "Pending"
  })
}

test "a check isn't dealt to its author or to someone who has seen its case" with scenarios {
  with_checks(100, () => {
    (ann, eve, judges) = (reviewer("ann"), reviewer("eve"), panel(3))
    _ = settled(ann, judges, [:open, :open, :open])
    add_real_case()
    expect title_dealt(eve) == "Settled" and eve.delete(dealt(eve)).status() == 204
    for member in [ann, eve, judges[0]] { expect title_dealt(member) == "Pending" }
  })
}

test "a split vote isn't used as a check, and nor is one on text that changed" with scenarios {
  with_checks(100, () => {
    (ann, judges) = (sign_up("ann"), panel(3))
    _ = settled(ann, judges, [:unclear, :unclear, :off_topic])
    expect edits(ann, settled(ann, judges, [:open, :open, :open]), "After.").status() == 200
    expect edits(ann, settled(ann, judges, [:unclear, :unclear]), "During.").status() == 200
    settles(judges[2..], :unclear)
    add_real_case()
    expect title_dealt(reviewer("eve")) == "Pending"
  })
}

test "a held check neither counts nor is marked once its question has a new case" with scenarios {
  with_checks(100, () => {
    (eve, moderator) = (sign_up("eve"), log_in("mod"))
    record = "/members/{earns(eve, moderator, 5, "go")}/checks"
    id = settled(sign_up("ann"), panel(3), [:open, :open, :open])
    add_real_case()
    expect title_dealt(eve) == "Settled"
    expect flags(moderator, id, :unclear) == 204

    rows = stored_rows("cases")
    settles([eve], :unclear)
    expect stored_rows("cases") == rows and moderator.get(record).json_at("recent_passes") == "[]"
  })
}

test "a miss is forgotten once it isn't among the last five checks" {
  passes = each(0..6)
  var record = after_check(Reviewer {}, false, Moment.epoch())
  for _ in 0..passes { record = after_check(record, true, Moment.epoch()) }
  expect (after_check(record, false, Moment.epoch()).suspended_until is none) == (passes >= 4)
}
