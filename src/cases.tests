import json
import server/scenarios { day, wait }
import ./case_steps { add_reason, casts, flagged }
import ./fake_store { FakeStore }
import ./fixtures { copy_of, forum }
import ./flagging
import ./scenes {
  asks, cases_of, dealt, flags, log_in, restart, reviewer, settles, sign_up, status_of, votes,
  with_server, with_town,
}

test "flags on a question gather in one case" with scenarios {
  with_server(() => {
    id = asks(sign_up("ann"))
    expect flags(reviewer("bo", 1), id, :unclear).status() == 204
    expect flags(reviewer("cy", 1), id, :off_topic).status() == 204
    expect flags(reviewer("di", 1), id, :unclear).status() == 204
    expect cases_of(id).int_at("items.size") == 1
    expect cases_of(id).json_at("items.0.reasons")
      == `[{"verdict":"unclear"},{"verdict":"off_topic"}]`
  })
}

test "after 14 days a member may flag again, and an undecided case starts afresh" with scenarios {
  with_server(() => {
    (id, bo) = (asks(sign_up("ann")), reviewer("bo", 1))
    expect flags(bo, id, :unclear).status() == 204
    _ = dealt(reviewer("cy"))
    wait(day * 13)
    expect flags(bo, id, :off_topic).status() == 409
    wait(day)
    expect flags(bo, id, :off_topic).status() == 204
    expect cases_of(id).text_at("items.0.stage") == "pending"
    expect cases_of(id).text_at("items.1.stage") == "expired"
  })
}

test "a long-waiting case keeps its place until 14 days after it's first dealt" with scenarios {
  with_server(() => {
    (ann, moderator) = (sign_up("ann"), log_in("mod"))
    for name in ["bo", "cy", "di", "eve"] { _ = reviewer(name) }
    (a, b) = (asks(ann, title: "A"), asks(ann, title: "B"))
    expect flags(moderator, a, :unclear).status() == 204
    wait(day)
    expect flags(moderator, b, :unclear).status() == 204
    wait(day * 19)
    expect flags(log_in("bo"), a, :off_topic).status() == 204
      and cases_of(a).int_at("items.size") == 1
    expect cases_of(a).int_at("items.0.reasons.size") == 2

    cy = log_in("cy")
    expect cy.post("/reviews", "").text_at("title") == "A"
    dealt_at = Clock.now()
    settles([cy], :unclear)
    restart()
    wait(day * 13)
    (di, eve) = (log_in("di"), log_in("eve"))
    wait(dealt_at + day * 14 - 1s - Clock.now())
    expect flags(di, a, :unclear).status() == 204 and cases_of(a).int_at("items.size") == 1
    wait(1s)
    expect flags(eve, a, :unclear).status() == 204
      and cases_of(a).text_at("items.1.stage") == "expired"
    for title in ["B", "A"] {
      expect eve.post("/reviews", "").text_at("title") == title
      settles([eve], :unclear)
    }
  })
}

test "a reason that no voter was shown gets a case of its own" with scenarios {
  with_town(100, town => {
    (a, late) = (town.a, copy_of(town.b))
    expect flags(town.moderator, a, :unclear).status() == 204
    settles([town.bo, town.cy], :open)
    review = dealt(town.di)
    expect flags(town.bo, a, late).status() == 204 and votes(town.di, review, :open).status() == 204

    restart()
    listed = cases_of(a)
    expect status_of(a) == :open and listed.int_at("items.size") == 2
    expect listed.json_at("items.1.outcome") == `{"verdict":"open"}`
    expect listed.json_at("items.1.reasons") == json.encode([Verdict.unclear, late])
    expect listed.text_at("items.0.stage") == "pending"
    expect listed.json_at("items.0.reasons") == json.encode([late])

    for judge in [town.eve, town.bo, town.cy] {
      expect judge.post("/reviews", "").json_at("reasons") == json.encode([late])
      settles([judge], late)
    }

    expect status_of(a) == late and town.eves_passes() == "[]"
  })
}

test "unseen reasons wait at the back of the queue, unless the question is closed" with scenarios {
  with_town(0, town => {
    judges = town.judges()
    for id in [town.a, town.w] { expect flags(town.moderator, id, :unclear).status() == 204 }
    held = judges.map(judge => dealt(judge))
    expect flags(town.bo, town.a, :off_topic).status() == 204
    expect flags(town.cy, town.a, copy_of(town.b)).status() == 204
    verdict: Verdict = each(:open, :unclear)
    for i, judge in judges { expect votes(judge, held[i], verdict).status() == 204 }

    expect town.eve.post("/reviews", "").text_at("title") == "W"
    settles([town.eve], :open)
    next = town.eve.post("/reviews", "")
    if verdict is :open {
      expect next.text_at("title") == "A" and next.text_at("purpose") == "close"
      expect next.json_at("reasons") == json.encode([Verdict.off_topic, copy_of(town.b)])
    } else {
      expect next.status() == 204
    }
  })
}

test "a case that expires passes on a reason that no voter was shown" with scenarios {
  with_town(0, town => {
    expect flags(town.moderator, town.a, :unclear).status() == 204
    settles([town.di], :open)
    wait(day * 13)
    expect flags(log_in("bo"), town.a, copy_of(town.b)).status() == 204
    wait(day * 2)
    expect flags(log_in("cy"), town.a, :off_topic).status() == 204

    listed = cases_of(town.a)
    expect listed.text_at("items.1.stage") == "expired"
    expect listed.json_at("items.0.reasons") == json.encode([copy_of(town.b), :off_topic])
  })
}

test "a case holds 20 different reasons" {
  var store = FakeStore { state: forum() }
  for i in 0..=20 { add_reason(edit store, "a", copy_of("{i % 20}")) }
  expect add_reason(edit store, "a", :unclear) fails error.Error { status: 409, .. }
}

test "a flag can't push an unseen reason out of a full case by replacing it" {
  var store = FakeStore { state: forum() }
  id = flagged(edit store, "a")
  reasons = List.filled_by(19, i => copy_of("{i}")) + [:unclear]
  store.state.cases.put(id, Case { ..store.state.case(id), reasons })
  store.state.dealt.put(("r2", id), store.now)
  store.now += case_lifetime
  for (reason, code) in [(Verdict.off_topic, "too_many_reasons"), (:unclear, "")] {
    expect store.attempt("r1", (draft, tx) => flagging.flag(edit draft, edit tx, "a", reason)).code
      == code
  }

  expect store.state.cases.all().values().map(case => (case.outcome, case.reasons))
    == [(:expired, reasons), (:pending, reasons)]
}

test "a case from an older release passes on no reasons" {
  var store = FakeStore { state: forum() }
  id = flagged(edit store, "a")
  is_old = each(false, true)
  if is_old {
    store.state.cases.put(id, Case { ..store.state.case(id), number: none })
  }

  add_reason(edit store, "a", :off_topic)
  for voter in ["expert", "r1"] { casts(edit store, id, voter, :open, reasons_shown: 1) }
  expect store.state.case(id).outcome == :settled(:open)
    and store.state.is_under_review("a") != is_old
}
