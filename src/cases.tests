import server/scenarios { Reply, TestClient, anonymous, day, wait }
import server/two_worlds
import ./fake_store { FakeStore }
import ./fixtures { Burst, copy_of, first_answer, force_status, forum }
import ./scenes {
  answers_it, asks, cases_of, dealt, flags, log_in, refusal, restart, reviewer, settles, sign_up,
  status_of, votes, with_checks, with_server, with_town,
}

test "flags on a question gather in one case" with scenarios {
  with_server(() => {
    id = asks(sign_up("ann"))
    expect flags(reviewer("bo", 1), id, :unclear) == 204
    expect flags(reviewer("cy", 1), id, :off_topic) == 204
    expect flags(reviewer("di", 1), id, :unclear) == 204
    expect cases_of(id).int_at("items.size") == 1
    expect cases_of(id).json_at("items.0.reasons")
      == `[{"verdict":"unclear"},{"verdict":"off_topic"}]`
  })
}

test "a flag needs someone else's question, and a reason that could close it" with scenarios {
  with_server(() => {
    (ann, bo) = (sign_up("ann"), reviewer("bo", 1))
    (id, other) = (asks(ann), asks(ann))
    expect flags(ann, id, :unclear) == 403
    expect flags(bo, "missing", :unclear) == 404
    expect flags(bo, id, :open) == 409
    expect flags(bo, id, copy_of(other)) == 409
    _ = answers_it(bo, other)
    expect flags(bo, id, copy_of(other)) == 204
  })
}

test "after 14 days a member may flag again, and an undecided case starts afresh" with scenarios {
  with_server(() => {
    (id, bo) = (asks(sign_up("ann")), reviewer("bo", 1))
    expect flags(bo, id, :unclear) == 204
    _ = dealt(reviewer("cy"))
    wait(day * 13)
    expect flags(bo, id, :off_topic) == 409
    wait(day)
    expect flags(bo, id, :off_topic) == 204
    expect cases_of(id).text_at("items.0.stage") == "pending"
    expect cases_of(id).text_at("items.1.stage") == "expired"
  })
}

test "a long-waiting case keeps its place until 14 days after it's first dealt" with scenarios {
  with_server(() => {
    (ann, moderator) = (sign_up("ann"), log_in("mod"))
    for name in ["bo", "cy", "di", "eve"] { _ = reviewer(name) }
    (a, b) = (asks(ann, title: "A"), asks(ann, title: "B"))
    expect flags(moderator, a, :unclear) == 204
    wait(day)
    expect flags(moderator, b, :unclear) == 204
    wait(day * 19)
    expect flags(log_in("bo"), a, :off_topic) == 204 and cases_of(a).int_at("items.size") == 1
    expect cases_of(a).int_at("items.0.reasons.size") == 2

    cy = log_in("cy")
    expect cy.post("/reviews", "").text_at("title") == "A"
    dealt_at = Clock.now()
    settles([cy], :unclear)
    restart()
    wait(day * 13)
    (di, eve) = (log_in("di"), log_in("eve"))
    wait(dealt_at + day * 14 - 1s - Clock.now())
    expect flags(di, a, :unclear) == 204 and cases_of(a).int_at("items.size") == 1
    wait(1s)
    expect flags(eve, a, :unclear) == 204 and cases_of(a).text_at("items.1.stage") == "expired"
    for title in ["B", "A"] {
      expect eve.post("/reviews", "").text_at("title") == title
      settles([eve], :unclear)
    }
  })
}

test "a reason that no voter was shown gets a case of its own" with scenarios {
  with_town(100, town => {
    (a, late) = (town.a, copy_of(town.b))
    expect flags(town.moderator, a, :unclear) == 204
    settles([town.bo, town.cy], :open)
    review = dealt(town.di)
    expect flags(town.bo, a, late) == 204 and votes(town.di, review, :open) == 204

    restart()
    listed = cases_of(a)
    expect status_of(a) == :open and listed.int_at("items.size") == 2
    expect listed.json_at("items.1.outcome") == `{"verdict":"open"}`
    expect listed.json_at("items.1.reasons") == json.encode([Verdict.unclear, late])
    expect listed.text_at("items.0.stage") == "pending"
    expect listed.json_at("items.0.reasons") == json.encode([late])

    for judge in [town.eve, town.bo, town.cy] {
      expect judge.post("/reviews", "").json_at("reasons") == json.encode([late])
      settles([judge], late)
    }

    expect status_of(a) == late and town.eves_passes() == "[]"
  })
}

test "unseen reasons wait at the back of the queue, unless the question is closed" with scenarios {
  with_town(0, town => {
    judges = [town.bo, town.cy, town.di]
    for id in [town.a, town.w] { expect flags(town.moderator, id, :unclear) == 204 }
    held = judges.map(judge => dealt(judge))
    expect flags(town.bo, town.a, :off_topic) == 204
    expect flags(town.cy, town.a, copy_of(town.b)) == 204
    verdict: Verdict = each(:open, :unclear)
    for i, judge in judges { expect votes(judge, held[i], verdict) == 204 }

    expect town.eve.post("/reviews", "").text_at("title") == "W"
    settles([town.eve], :open)
    next = town.eve.post("/reviews", "")
    if verdict is :open {
      expect next.text_at("title") == "A" and next.text_at("purpose") == "close"
      expect next.json_at("reasons") == json.encode([Verdict.off_topic, copy_of(town.b)])
    } else {
      expect next.status() == 204
    }
  })
}

test "a case that expires passes on a reason that no voter was shown" with scenarios {
  with_town(0, town => {
    expect flags(town.moderator, town.a, :unclear) == 204
    settles([town.di], :open)
    wait(day * 13)
    expect flags(log_in("bo"), town.a, copy_of(town.b)) == 204
    wait(day * 2)
    expect flags(log_in("cy"), town.a, :off_topic) == 204

    listed = cases_of(town.a)
    expect listed.text_at("items.1.stage") == "expired"
    expect listed.json_at("items.0.reasons") == json.encode([copy_of(town.b), :off_topic])
  })
}

fn refusal_of_flag(member: TestClient, id: Str) -> Text {
  refusal(member.post("/questions/{id}/flags", `{"verdict":"unclear"}`))
}

test "flagging takes a point of reputation" with scenarios {
  with_server(() => {
    id = asks(log_in("mod"))
    refused = sign_up("bo").post("/questions/{id}/flags", `{"verdict":"unclear"}`)
    expect cases_of(id).int_at("items.size") == 0 and refusal(refused) == "403 no_reputation"
  })
}

test "flagging stops at 20 in 24 hours, except for a moderator" with scenarios {
  with_server(() => {
    (ann, bo, moderator) = (reviewer("ann"), reviewer("bo", 1), log_in("mod"))
    ids = List.filled_by(21, _ => asks(moderator))
    for id in ids[..20] { expect flags(bo, id, :unclear) == 204 }
    expect flags(bo, ids[20], :unclear) == 409
    restart()
    wait(23h)
    expect refusal_of_flag(bo, ids[20]) == "409 too_many_flags"
    expect cases_of(ids[20]).int_at("items.size") == 0
    expect refusal_of_flag(bo, ids[0]) == "409 already_flagged"
    wait(1h)
    expect flags(bo, ids[20], :unclear) == 204

    for _ in 0..21 { expect flags(moderator, asks(ann), :unclear) == 204 }
  })
}

fn with_every_check(scene: fn()) { with_checks(100, scene) }

// Has the member vote in these ways on their next reviews, or skip one for none.
fn works_through(member: TestClient, verdicts: List<Verdict?>) -> Reply {
  for verdict in verdicts {
    match verdict {
      some(chosen) => settles([member], chosen)
      none => expect member.delete(dealt(member)).status() == 204
    }
  }

  member.post("/reviews", "")
}

// The moderator is in on the secret, since they see whether Di passed her check.
test "no reply shows how a reviewer voted on a check, or on a case that's pending or expired"
    with scenarios {
  set_time_limit(10m)
  two_worlds.run(with_every_check, worlds => {
    (ann, bo, cy, di) = (sign_up("ann"), reviewer("bo", 10), reviewer("cy"), reviewer("di"))
    ids = [asks(ann), asks(ann), asks(ann), asks(ann)]
    answer = answers_it(ann, ids[0])
    for id in ids { expect flags(bo, id, :unclear) == 204 }
    settles([bo, cy], :open)

    // She's dealt the first case as a check, and then the other three.
    _ = worlds.secretly_either(
      owner: log_in("mod"),
      outsiders: [ann, cy, di, anonymous()],
      () => works_through(di, [:open, copy_of(ids[0]), :off_topic, :unclear]),
      () => works_through(di, [:unclear, :open, none, :open]),
    )

    settles([cy], :unclear)
    expect ann.post("/questions/{ids[1]}/tags", `{"tag":"c"}`).status() == 204
    expect cy.delete("/questions/{ids[1]}/tags/go").status() == 409
    expect ann.post("/questions/{ids[0]}/tags", `{"tag":"c"}`).status() == 204
    expect cy.delete("/questions/{ids[0]}/tags/go").status() == 204
    for member in [ann, cy, di] { expect member.post("{answer}/move", "").status() == 403 }
    wait(day * 14)
    expect flags(bo, ids[3], :unclear) == 204
    expect cases_of(ids[3]).text_at("items.1.stage") == "expired"
  })
}

fn pending_case(store: FakeStore, question: Str) -> Text {
  (id, _) = store.state.cases.find(it => it.pending_for, question) else panic("no case was opened")
  id
}

// Returns the new case's id.
fn flagged(edit store: FakeStore, question: Str) -> Text {
  store.change("r3", (state, tx) => flag(edit state, edit tx, question, :unclear))
  pending_case(store, question)
}

// Puts a review of the case in the voter's hand, and has them vote on it.
fn casts(
  edit store: FakeStore,
  id: Str,
  voter: Str,
  verdict: Verdict,
  revision: Int = 1,
  reasons_shown: Size = 1,
) {
  review = Review { id: "1", case: id, is_check: false, revision, reasons_shown }
  store.state.reviewers.put(voter, state.Reviewer { held: review })
  store.change(voter, (state, tx) => cast(edit state, edit tx, review, verdict))
}

fn status(store: FakeStore, question: Str) -> Verdict { store.state.question(question).status }

test "an expert needs one other vote, and a late vote changes nothing" {
  var store = FakeStore { state: forum() }
  id = flagged(edit store, "a")
  casts(edit store, id, "expert", :off_topic)
  expect status(store, "a") == :open
  casts(edit store, id, "r1", :unclear)
  expect status(store, "a") == :off_topic

  settled = store.state.cases.get(id)
  casts(edit store, id, "r2", :unclear)
  expect store.state.cases.get(id) == settled and status(store, "a") == :off_topic
}

test "of two questions that are voted duplicates of each other, one stays open" {
  var store = FakeStore { state: forum() }
  (on_a, on_b) = (flagged(edit store, "a"), flagged(edit store, "b"))
  casts(edit store, on_a, "expert", copy_of("b"))
  casts(edit store, on_b, "expert", copy_of("a"))
  casts(edit store, on_a, "r1", copy_of("b"))
  casts(edit store, on_b, "r1", :unclear)
  expect status(store, "a") == copy_of("b") and status(store, "b") == :open
}

test "a vote lapses if its original loses its answer" {
  var store = FakeStore { state: forum() }
  id = flagged(edit store, "a")
  casts(edit store, id, "expert", copy_of("b"))
  store.state.answers.remove(first_answer("b"))
  for voter in ["r1", "r2", "r3"] {
    expect status(store, "a") == :open
    casts(edit store, id, voter, :unclear)
  }

  expect status(store, "a") == :unclear
}

test "a vote that lapses has no say in the closed revision, and one that follows a link has" {
  var store = FakeStore { state: forum() }
  expect store.state.questions.update("a", question => { question.revision = 2 })
  id = flagged(edit store, "a")
  casts(edit store, id, "r1", copy_of("b"), 1)
  lapses = each(false, true)
  force_status(edit store.state, "b", copy_of(if lapses { "a" } else { "c" }))
  for voter in ["expert", "r2"] { casts(edit store, id, voter, :unclear, 2) }
  expect status(store, "a") == :unclear
  expect store.state.question("a").closed_revision == if lapses { 2 } else { 1 }
}

test "a vote follows its original to the end of a new chain" {
  var store = FakeStore { state: forum() }
  (on_a, on_b) = (flagged(edit store, "a"), flagged(edit store, "b"))
  casts(edit store, on_a, "expert", copy_of("b"))
  for voter in ["expert", "r1"] { casts(edit store, on_b, voter, copy_of("c")) }
  casts(edit store, on_a, "r1", :unclear)
  expect status(store, "a") == copy_of("c")
}

test "reopening the middle of a chain makes it the original" {
  var store = FakeStore { state: forum() }
  for (question, original) in [("a", "b"), ("b", "c")] {
    id = flagged(edit store, question)
    for voter in ["expert", "r1"] { casts(edit store, id, voter, copy_of(original)) }
  }

  store.change("ann", (draft, tx) => follow_edit(edit draft, edit tx, "b", draft.question("b")))
  reopening = pending_case(store, "b")
  for voter in ["expert", "r1"] { casts(edit store, reopening, voter, :open) }
  expect duplicates.end_of_chain(store.state, "a") == "b" and not store.state.has_duplicates("c")
}

test "a flag to reopen a duplicate keeps its link as the reason, however long the chain" {
  var store = FakeStore { state: forum() }
  force_status(edit store.state, "a", copy_of("b"))
  force_status(edit store.state, "b", copy_of("c"))
  store.change("r1", (draft, tx) => flag(edit draft, edit tx, "a", :open))
  expect store.state.cases.all().values().map(case => case.reasons) == [[copy_of("b")]]
}

// Unlike a flag's, this reason may name any original.
fn add_reason(edit store: FakeStore, id: Str, reason: Verdict) {
  store.change("r3", (draft, tx) => bring_case(edit draft, edit tx, id, draft.question(id), reason))
}

test "a case holds 20 different reasons" {
  var store = FakeStore { state: forum() }
  for i in 0..=20 { add_reason(edit store, "a", copy_of("{i % 20}")) }
  expect add_reason(edit store, "a", :unclear) fails error.Error { status: 409, .. }
}

test "a flag can't push an unseen reason out of a full case by replacing it" {
  var store = FakeStore { state: forum() }
  id = flagged(edit store, "a")
  reasons = List.filled_by(19, i => copy_of("{i}")) + [:unclear]
  store.state.cases.put(id, Case { ..store.state.case(id), reasons })
  store.state.dealt.put(("r2", id), store.now)
  store.now += case_lifetime
  for (reason, code) in [(Verdict.off_topic, "too_many_reasons"), (:unclear, "")] {
    expect store.attempt("r1", (draft, tx) => flag(edit draft, edit tx, "a", reason)).code == code
  }

  expect store.state.cases.all().values().map(case => (case.outcome, case.reasons))
    == [(:expired, reasons), (:pending, reasons)]
}

test "a case from an older release passes on no reasons" {
  var store = FakeStore { state: forum() }
  id = flagged(edit store, "a")
  is_old = each(false, true)
  if is_old {
    store.state.cases.put(id, Case { ..store.state.case(id), number: none })
  }

  add_reason(edit store, "a", :off_topic)
  for voter in ["expert", "r1"] { casts(edit store, id, voter, :open, reasons_shown: 1) }
  expect store.state.case(id).outcome == :settled(:open)
    and store.state.is_under_review("a") != is_old
}

test "any other refusal of a flag wins over those for reputation and for too many flags" {
  var store = FakeStore { state: forum() }
  store.state.reputations.put("mal", each(0, 1))
  for i in 0..20 {
    store.state.flags.put(("mal", "{i}"), Moment.epoch())
    add_reason(edit store, "a", copy_of("{i}"))
  }

  store.state.flags.put(("mal", "bare"), Moment.epoch())
  store.state.questions.insert("own", Question { ..store.state.question("a"), author: "mal" })
  force_status(edit store.state, "b", :unclear)
  refusals: List<(Text, Verdict, Text)> = [
    ("missing", :unclear, "404"),
    ("own", :unclear, "own_post"),
    ("b", :unclear, "already_closed"),
    ("c", :open, "not_closed"),
    ("bare", :unclear, "already_flagged"),
    ("c", copy_of("bare"), "bad_original"),
    ("a", :unclear, "too_many_reasons"),
  ]

  for (id, reason, code) in refusals {
    expect store.attempt("mal", (draft, tx) => flag(edit draft, edit tx, id, reason)).code == code
  }
}

test "any run of flags is accepted just while its sender has reputation and room" (
  reputation: u8,
  is_moderator: Bool,
  bursts: [(Burst, Bool); 12],
) {
  var store = FakeStore { state: forum() }, accepted = List<Moment>()
  if is_moderator { store.moderator = "mal" }
  store.state.reputations.put("mal", reputation)
  for (burst, is_closed) in bursts {
    store.now += burst.pause.length
    now = store.now
    for _ in 0..burst.size {
      id = "q{accepted.size}"
      store.state.questions.put(id, store.state.question("a"))
      if is_closed { force_status(edit store.state, id, :unclear) }
      reason: Verdict = if is_closed { :open } else { :unclear }
      code = store.attempt("mal", (draft, tx) => flag(edit draft, edit tx, id, reason)).code
      has_room = accepted.count(at => now - at < 24h) < 20
      expect code == match (is_moderator, reputation > 0, has_room) {
        (false, false, _) => "no_reputation"
        (false, true, false) => "too_many_flags"
        else => ""
      }

      if code == "" { accepted.push(now) }
    }
  }
}

// What can happen during a vote on "a", to it or to "b", which some reviewers name as its original.
type Event = open | unclear | same_as_b | b_loses_answer | b_gains_answer | b_links(to_a: Bool)

test "a case only becomes a check if everyone who voted on it agreed" (events: [Event; 10]) {
  var store = FakeStore { state: forum() }, sent = List<Verdict>()
  id = flagged(edit store, "a")
  for i, event in events {
    if store.state.case(id).outcome is not :pending { break }
    verdict: Verdict = match event {
      :open => :open
      :unclear => :unclear
      :same_as_b => copy_of("b")
      :b_loses_answer => {
        store.state.answers.remove(first_answer("b"))
        continue
      }
      :b_gains_answer => {
        store.state.answers.put(first_answer("b"), state.Answer { author: "bo", body: "So." })
        continue
      }
      :b_links(to_a) => {
        force_status(edit store.state, "b", copy_of(if to_a { "a" } else { "c" }))
        continue
      }
    }

    // Its route would refuse it.
    if duplicates.resolve(store.state, "a", verdict) is none { continue }
    store.state.reputations.put("voter {i}", 5)
    casts(edit store, id, "voter {i}", verdict)
    sent.push(verdict)
  }

  // Each vote weighs 1, so three that agree settle it, unless one lapses.
  is_unanimous = sent.size == 3 and sent.all(verdict => verdict == sent[0])
  expect store.state.checks.has("a")
    == (is_unanimous and store.state.case(id).outcome is :settled(_))
}
