import server/scenarios { TestClient, wait }
import ./case_steps { add_reason }
import ./fake_store { FakeStore }
import ./fixtures { Burst, copy_of, force_status, forum }
import ./scenes {
  answers_it, asks, cases_of, flags, log_in, refusal, restart, reviewer, sign_up, with_server,
}
import ./state { Question }

test "a flag needs someone else's question, and a reason that could close it" with scenarios {
  with_server(() => {
    (ann, bo) = (sign_up("ann"), reviewer("bo", 1))
    (id, other) = (asks(ann), asks(ann))
    expect flags(ann, id, :unclear).status() == 403
    expect flags(bo, "missing", :unclear).status() == 404
    expect flags(bo, id, :open).status() == 409
    expect flags(bo, id, copy_of(other)).status() == 409
    _ = answers_it(bo, other)
    expect flags(bo, id, copy_of(other)).status() == 204
  })
}

test "flagging takes a point of reputation" with scenarios {
  with_server(() => {
    id = asks(log_in("mod"))
    refused = flags(sign_up("bo"), id, :unclear)
    expect cases_of(id).int_at("items.size") == 0 and refusal(refused) == "403 no_reputation"
  })
}

test "flagging stops at 20 in 24 hours, except for a moderator" with scenarios {
  with_server(() => {
    (ann, bo, moderator) = (reviewer("ann"), reviewer("bo", 1), log_in("mod"))
    ids = List.filled_by(21, _ => asks(moderator))
    for id in ids[..20] { expect flags(bo, id, :unclear).status() == 204 }
    expect flags(bo, ids[20], :unclear).status() == 409
    restart()
    wait(23h)
    expect refusal(flags(bo, ids[20], :unclear)) == "409 too_many_flags"
    expect cases_of(ids[20]).int_at("items.size") == 0
    expect refusal(flags(bo, ids[0], :unclear)) == "409 already_flagged"
    wait(1h)
    expect flags(bo, ids[20], :unclear).status() == 204

    for _ in 0..21 { expect flags(moderator, asks(ann), :unclear).status() == 204 }
  })
}

test "a flag to reopen a duplicate keeps its link as the reason, however long the chain" {
  var store = FakeStore { state: forum() }
  force_status(edit store.state, "a", copy_of("b"))
  force_status(edit store.state, "b", copy_of("c"))
  store.change("r1", (draft, tx) => flag(edit draft, edit tx, "a", :open))
  expect store.state.cases.all().values().map(case => case.reasons) == [[copy_of("b")]]
}

test "any other refusal of a flag wins over those for reputation and for too many flags" {
  var store = FakeStore { state: forum() }
  store.state.reputations.put("mal", each(0, 1))
  for i in 0..20 {
    store.state.flags.put(("mal", "{i}"), Moment.epoch())
    add_reason(edit store, "a", copy_of("{i}"))
  }

  store.state.flags.put(("mal", "bare"), Moment.epoch())
  store.state.questions.insert("own", Question { ..store.state.question("a"), author: "mal" })
  force_status(edit store.state, "b", :unclear)
  refusals: List<(Text, Verdict, Text)> = [
    ("missing", :unclear, "404"),
    ("own", :unclear, "own_post"),
    ("b", :unclear, "already_closed"),
    ("c", :open, "not_closed"),
    ("bare", :unclear, "already_flagged"),
    ("c", copy_of("bare"), "bad_original"),
    ("a", :unclear, "too_many_reasons"),
  ]

  for (id, reason, code) in refusals {
    expect store.attempt("mal", (draft, tx) => flag(edit draft, edit tx, id, reason)).code == code
  }
}

test "any run of flags is accepted just while its sender has reputation and room" (
  reputation: u8,
  is_moderator: Bool,
  bursts: [(Burst, Bool); 12],
) {
  var store = FakeStore { state: forum() }, accepted = List<Moment>()
  if is_moderator { store.moderator = "mal" }
  store.state.reputations.put("mal", reputation)
  for (burst, is_closed) in bursts {
    store.now += burst.pause.length
    now = store.now
    for _ in 0..burst.size {
      id = "q{accepted.size}"
      store.state.questions.put(id, store.state.question("a"))
      if is_closed { force_status(edit store.state, id, :unclear) }
      reason: Verdict = if is_closed { :open } else { :unclear }
      code = store.attempt("mal", (draft, tx) => flag(edit draft, edit tx, id, reason)).code
      has_room = accepted.count(at => now - at < 24h) < 20
      expect code == match (is_moderator, reputation > 0, has_room) {
        (false, false, _) => "no_reputation"
        (false, true, false) => "too_many_flags"
        else => ""
      }

      if code == "" { accepted.push(now) }
    }
  }
}
