import server/scenarios { Reply, TestClient, day, stored_rows, wait }
import ./fixtures { copy_of }
import ./scenes {
  adds, answers_it, asks, cases_of, dealt, deletes, earns, edits, flags, log_in, panel, question_at,
  refusal, restart, reviewer, settles, sign_up, status_of, upvotes, votes, with_checks,
  with_settings, with_town,
}

// Has a panel settle a question with these votes, and returns its id.
fn settled(author: TestClient, judges: [TestClient], verdicts: [Verdict]) -> Text {
  id = asks(author, title: "Settled")
  expect flags(judges[0], id, :unclear).status() == 204
  for i, verdict in verdicts { settles([judges[i]], verdict) }
  id
}

fn add_real_case() {
  expect flags(log_in("mod"), asks(sign_up("zed"), title: "Pending"), :unclear).status() == 204
}

fn title_dealt(member: TestClient) -> Text { member.post("/reviews", "").text_at("title") }

test "a check looks like a real case, and no vote on it changes a question or a case"
    with scenarios {
  with_checks(100, () => {
    eve = reviewer("eve", 10)
    outcome: Verdict = each(:open, :unclear)
    _ = settled(sign_up("ann"), panel(3), [outcome, outcome, outcome])

    // If checks were dealt from an empty queue, everything that came then would be one.
    expect eve.post("/reviews", "").status() == 204
    add_real_case()

    rows = (stored_rows("questions"), stored_rows("cases"))
    hidden = eve.post("/reviews", "")
    expect hidden.text_at("title") == "Settled"
    settles([eve], each(:open, :off_topic))
    expect (stored_rows("questions"), stored_rows("cases")) == rows

    real = eve.post("/reviews", "")
    expect real.body
      == hidden.body.replace("Settled", "Pending").replace(hidden.text_at("id"), real.text_at("id"))
    settles([eve], :unclear)
    expect stored_rows("cases") != rows.1
  })
}

// An answered question, and another that's closed as its duplicate.
data Subject { id: Text, follower: Text }

// Leaves a new subject with a pending case. The judges are two experts.
fn bring(
  ann: TestClient,
  judges: [TestClient],
  purpose: state.Purpose,
  reason: Verdict,
) -> Subject {
  (id, follower) = (asks(ann), asks(ann))
  _ = answers_it(ann, id)
  expect flags(judges[0], follower, :unclear).status() == 204
  settles(judges[..1], copy_of(id))
  settles(judges[1..], :unclear)  // The split keeps this case out of the pool.

  expect flags(judges[0], id, reason).status() == 204
  if purpose is :reopen {
    settles(judges, reason)
    expect edits(ann, id, "Clearer.").status() == 200
  }

  Subject { id, follower }
}

// Has the member take a review, send each kind of vote that's refused, and then vote or skip twice.
// Returns all that they're sent, apart from the review's own id and the time.
fn transcript(member: TestClient, subject: Subject, unanswered: Str, last: Verdict?) -> List<Text> {
  var replies: List<Reply> = [member.post("/reviews", "")]
  id = replies[0].text_at("id")
  for original in ["missing", unanswered, subject.id, subject.follower] {
    replies.push(votes(member, "/reviews/{id}", copy_of(original)))
  }

  replies.push(member.post("/reviews/{id}/vote", `{"verdict":"spam"}`))
  replies.push(member.post("/reviews/other/vote", `{"verdict":"open"}`))
  replies.push(member.delete("/reviews/other"))
  replies.push(member.post("/reviews", ""))
  for _ in 0..2 {
    replies.push(match last {
      some(verdict) => votes(member, "/reviews/{id}", verdict)
      none => member.delete("/reviews/{id}")
    })
  }

  expect replies.map(reply => reply.status())
    == [200, 409, 409, 409, 409, 400, 404, 404, 200, 204, 404]
  replies.map(reply => {
    "{reply.header_text}{reply.body}".replace(id, "ID").replace(reply.header("date"), "DATE")
  })
}

fn holds_check(member: TestClient) -> Bool {
  _ = dealt(member)
  stored_rows("reviewers").any(row => row.value.contains(`"is_check":true`))
}

test "every reply to a check is the same as to a real case like it" with scenarios {
  set_time_limit(120s)
  with_checks(100, () => {
    (ann, judges) = (sign_up("ann"), [reviewer("bo", 10), reviewer("cy", 10)])
    (original, unanswered) = (asks(ann), asks(ann))
    _ = answers_it(ann, original)
    purpose: state.Purpose = each(:close, :reopen)
    reason = each(copy_of(original), :unclear)
    hidden = bring(ann, judges, purpose, reason)
    settles(judges, each(copy_of(original), :open, :unclear))
    real = bring(ann, judges, purpose, reason)

    // The first of these is a skip, and the last settles the real case.
    endings: List<Verdict?> = [none, :open, :unclear, :off_topic, copy_of(original)]
    for i, member in panel(endings.size) {
      expect holds_check(member)
      on_check = transcript(member, hidden, unanswered, endings[i])
      expect not holds_check(member)
      expect transcript(member, real, unanswered, endings[i]) == on_check
    }
  })
}

test "a reopening isn't dealt as a check once a vote for its reason would be refused"
    with scenarios {
  with_checks(100, () => {
    (ann, judges) = (sign_up("ann"), [reviewer("bo", 10), reviewer("cy", 10)])
    original = asks(ann)
    answer = answers_it(ann, original)
    reopened = bring(ann, judges, :reopen, copy_of(original)).id
    settles(judges, :open)

    // Neither of these can happen while a real case waits to reopen the question.
    if each(true, false) {
      expect deletes(ann, answer).status() == 204
    } else {
      expect flags(judges[0], original, :unclear).status() == 204
      settles(judges[..1], copy_of(reopened))
      settles(judges[1..], :unclear)
    }

    add_real_case()
    expect title_dealt(reviewer("eve")) == "Pending"
  })
}

test "a check to reopen shows the text that was closed when its case opened" with scenarios {
  with_checks(100, () => {
    (ann, eve, judges) = (sign_up("ann"), reviewer("eve"), panel(3))
    id = asks(ann, title: "Closed", body: "one")
    expect flags(log_in("mod"), id, :unclear).status() == 204
    settles(judges, :unclear)
    expect edits(ann, id, "two").status() == 200
    settles(judges, :unclear)
    expect question_at(id).int_at("closed_revision") == 2
    add_real_case()

    before = (question_at(id).body, cases_of(id).body)
    hidden = eve.post("/reviews", "")
    expect hidden.text_at("purpose") == "reopen" and hidden.text_at("body") == "two"
    expect hidden.json_at("closed_text") == `{"title":"Closed","body":"one"}`
    settles([eve], :open)
    expect (question_at(id).body, cases_of(id).body) == before
  })
}

test "a member can't label a check by tagging its question" with scenarios {
  with_checks(100, () => {
    judges = panel(3)
    id = settled(sign_up("ann"), judges, [:unclear, :unclear, :unclear])
    expect adds(judges[0], id, "a-check.vote-to-close").status() == 204
    add_real_case()

    hidden = reviewer("eve").post("/reviews", "")
    expect hidden.text_at("title") == "Settled" and hidden.json_at("tags") == `["go"]`
  })
}

test "two missed checks suspend a reviewer for a week" with scenarios {
  with_checks(100, () => {
    (ann, eve, moderator, judges) = (sign_up("ann"), sign_up("eve"), log_in("mod"), panel(3))
    record = "/members/{earns(eve, moderator, 5, "go")}/checks"
    for _ in 0..3 { _ = settled(ann, judges, [:unclear, :unclear, :unclear]) }
    add_real_case()
    settles([eve], :open)
    settles([eve], :off_topic)
    expect moderator.get(record).json_at("recent_passes") == "[false,true]"
    expect eve.get(record).status() == 403

    settles([eve], :open)
    wait(day * 6)
    expect refusal(eve.post("/reviews", "")) == "403 suspended"
    wait(day)
    expect title_dealt(eve) == "Pending"
  })
}

test "a suspension clears a reviewer's record, and only stops them from reviewing" with scenarios {
  with_town(100, town => {
    (a, eve) = (town.a, town.eve)
    for id in [a, town.w] { town.close(id, :unclear) }
    expect flags(town.moderator, town.b, :unclear).status() == 204
    var titles = List<Text>()
    for _ in 0..2 {
      titles.push(title_dealt(eve))
      settles([eve], :open)
    }

    expect titles.sorted() == ["A", "W"]
    expect refusal(eve.post("/reviews", "")) == "403 suspended" and town.eves_passes() == "[]"

    expect eve.get("/questions/{a}/revisions").status() == 200
    expect adds(eve, a, "rust").status() == 204
    expect flags(eve, a, :open).status() == 204
    expect upvotes(eve, town.x).status() == 204
    expect scenes.record(question_at(a).text_at("author")) == "1"
  })
}

test "a check isn't dealt to its author or to someone who has seen its case" with scenarios {
  with_checks(100, () => {
    (ann, eve, judges) = (reviewer("ann"), reviewer("eve"), panel(3))
    _ = settled(ann, judges, [:open, :open, :open])
    add_real_case()
    expect title_dealt(eve) == "Settled" and eve.delete(dealt(eve)).status() == 204
    for member in [ann, eve, judges[0]] { expect title_dealt(member) == "Pending" }
  })
}

test "a split vote isn't used as a check, and nor is one on text that changed" with scenarios {
  with_checks(100, () => {
    (ann, judges) = (sign_up("ann"), panel(3))
    _ = settled(ann, judges, [:unclear, :unclear, :off_topic])
    expect edits(ann, settled(ann, judges, [:open, :open, :open]), "After.").status() == 200

    // Neither of these gets a second hearing, which would keep it out of the pool by itself.
    expect edits(ann, settled(ann, judges, [:open, :open]), "During.").status() == 200
    settles(judges[2..], :open)
    expect edits(ann, settled(ann, judges, []), "During.").status() == 200
    settles(judges, :unclear)
    add_real_case()
    expect title_dealt(reviewer("eve")) == "Pending"
  })
}

test "a split vote isn't used as a check after the dissenting vote has lapsed" with scenarios {
  with_checks(100, () => {
    (ann, bo, judges) = (sign_up("ann"), reviewer("bo", 10), panel(3))
    (id, original) = (asks(ann, title: "Settled"), asks(ann))
    answer = answers_it(ann, original)
    expect flags(bo, id, copy_of(original)).status() == 204
    settles([bo], copy_of(original))

    // The original has no answer for just long enough to lose Bo's vote.
    expect deletes(ann, answer).status() == 204
    settles(judges[..1], :open)
    _ = answers_it(ann, original)
    settles(judges[1..], :open)

    add_real_case()
    expect title_dealt(reviewer("eve")) == "Pending"
  })
}

test "a duplicate isn't used or marked as a check once its original is rewritten" with scenarios {
  with_checks(100, () => {
    (ann, eve, moderator) = (sign_up("ann"), sign_up("eve"), log_in("mod"))
    record = "/members/{earns(eve, moderator, 5, "go")}/checks"
    original = asks(ann)
    _ = answers_it(ann, original)
    _ = settled(ann, panel(3), List.filled(3, copy_of(original)))
    add_real_case()
    expect title_dealt(eve) == "Settled"

    expect edits(ann, original, "Something else entirely.").status() == 200
    settles([eve], :open)
    expect moderator.get(record).json_at("recent_passes") == "[]"
    expect title_dealt(reviewer("flo")) == "Pending"
  })
}

test "a held check neither counts nor is marked once its question has a new case" with scenarios {
  with_checks(100, () => {
    (eve, moderator) = (sign_up("eve"), log_in("mod"))
    record = "/members/{earns(eve, moderator, 5, "go")}/checks"
    id = settled(sign_up("ann"), panel(3), [:open, :open, :open])
    add_real_case()
    expect title_dealt(eve) == "Settled"
    expect flags(moderator, id, :unclear).status() == 204

    rows = stored_rows("cases")
    settles([eve], :unclear)
    expect stored_rows("cases") == rows and moderator.get(record).json_at("recent_passes") == "[]"
  })
}

test "a held check isn't marked against a later verdict on its question" with scenarios {
  with_checks(100, () => {
    (eve, moderator, judges) = (sign_up("eve"), log_in("mod"), panel(3))
    record = "/members/{earns(eve, moderator, 5, "go")}/checks"
    id = settled(sign_up("ann"), judges, [:open, :open, :open])
    add_real_case()
    expect title_dealt(eve) == "Settled"
    expect flags(moderator, id, :unclear).status() == 204
    for _ in 0..2 { settles(judges, :unclear) }
    expect status_of(id) == :unclear

    settles([eve], :open)
    expect moderator.get(record).json_at("recent_passes") == "[]"
  })
}

test "a case isn't a check if only its last voter was shown its second reason" with scenarios {
  with_town(100, town => {
    expect flags(town.moderator, town.a, :unclear).status() == 204
    settles([town.bo, town.cy], :open)
    review = dealt(town.di)
    expect flags(town.bo, town.a, copy_of(town.b)).status() == 204
    expect dealt(town.di) == review and votes(town.di, review, :open).status() == 204
    expect cases_of(town.a).int_at("items.size") == 1

    expect flags(town.moderator, town.w, :unclear).status() == 204
    expect title_dealt(town.eve) == "W"
  })
}

test "a case is a check if each voter was shown both its reasons" with scenarios {
  with_town(100, town => {
    expect flags(town.moderator, town.a, :unclear).status() == 204
    if each(false, true) { _ = dealt(town.di) }  // Then she's shown the second by asking again.
    expect flags(town.bo, town.a, copy_of(town.b)).status() == 204
    settles(town.judges(), :open)
    expect cases_of(town.a).int_at("items.size") == 1

    expect flags(town.moderator, town.w, :unclear).status() == 204
    hidden = town.eve.post("/reviews", "")
    expect hidden.text_at("title") == "A"
    expect hidden.json_at("reasons") == json.encode([Verdict.unclear, copy_of(town.b)])
    settles([town.eve], :open)
    expect town.eves_passes() == "[true]"
  })
}

test "a case isn't a check if a vote for its reason was refused" with scenarios {
  with_town(100, town => {
    judges = town.judges()
    expect flags(town.moderator, town.a, copy_of(town.b)).status() == 204
    expect deletes(town.ann, town.x).status() == 204
    is_answered_early = each(false, true)
    for judge in judges[..if is_answered_early { 1 } else { 3 }] {
      reply = votes(judge, dealt(judge), copy_of(town.b))
      expect refusal(reply) == "409 bad_original"
    }

    if is_answered_early { _ = answers_it(town.ann, town.b) }
    settles(judges, :open)
    if not is_answered_early { _ = answers_it(town.ann, town.b) }
    expect flags(town.moderator, town.w, :unclear).status() == 204
    expect title_dealt(town.eve) == "W"
  })
}

test "a case isn't a check if its original was a duplicate of its question for a while"
    with scenarios {
  with_town(100, town => {
    judges = town.judges()
    _ = answers_it(town.ann, town.a)
    expect flags(town.moderator, town.a, copy_of(town.b)).status() == 204
    for judge in judges { expect judge.delete(dealt(judge)).status() == 204 }

    expect flags(town.moderator, town.b, copy_of(town.a)).status() == 204
    settles(judges, copy_of(town.a))
    expect flags(town.bo, town.b, :open).status() == 204
    latecomer = reviewer("flo")
    settles([latecomer], :open)     // This is on A.
    settles([latecomer], :unclear)  // The split keeps B's case out of the pool.
    settles(judges, :open)

    settles(panel(2), :open)
    expect status_of(town.b) == :open and cases_of(town.a).text_at("items.0.stage") == "settled"
    expect flags(town.moderator, town.w, :unclear).status() == 204
    expect title_dealt(town.eve) == "W"
  })
}

test "a case isn't a check if its original was answered, or asked, only after it opened"
    with scenarios {
  with_town(100, town => {
    expect flags(town.moderator, town.a, :unclear).status() == 204
    original = if each(false, true) { town.w } else { asks(town.ann) }
    _ = answers_it(town.ann, original)
    expect flags(town.bo, town.a, copy_of(original)).status() == 204
    restart()
    settles(town.judges(), :open)
    expect flags(town.moderator, town.w, :unclear).status() == 204
    expect title_dealt(town.eve) == "W"
  })
}

test "a case is a check if its original had some answer throughout" with scenarios {
  with_town(100, town => {
    expect flags(town.moderator, town.a, copy_of(town.b)).status() == 204
    _ = answers_it(town.bo, town.b)
    expect deletes(town.ann, town.x).status() == 204
    settles(town.judges(), :open)
    expect flags(town.moderator, town.w, :unclear).status() == 204
    expect title_dealt(town.eve) == "A"
  })
}

// README.md gives this as a limit.
test "a check is still marked if its original loses its last answer after it's settled"
    with scenarios {
  with_town(100, town => {
    expect flags(town.moderator, town.a, copy_of(town.b)).status() == 204
    settles(town.judges(), :open)
    expect deletes(town.ann, town.x).status() == 204
    expect flags(town.moderator, town.w, :unclear).status() == 204

    expect title_dealt(town.eve) == "A"
    expect votes(town.eve, dealt(town.eve), copy_of(town.b)).status() == 409
    settles([town.eve], :unclear)
    expect town.eves_passes() == "[false]"
  })
}

test "a miss is forgotten once it isn't among the last five checks" {
  passes = each(0..6)
  var record = after_check(Reviewer {}, false, Moment.epoch())
  for _ in 0..passes { record = after_check(record, true, Moment.epoch()) }
  expect (after_check(record, false, Moment.epoch()).suspended_until is none) == (passes >= 4)
}

test "by default, about one deal in five is a check" with scenarios {
  set_time_limit(120s)
  with_settings([], () => {
    (ann, judges) = (reviewer("ann"), [reviewer("bo", 10), reviewer("cy", 10)])
    moderator = log_in("mod")
    for _ in 0..40 {
      expect flags(moderator, asks(ann, title: "Settled"), :unclear).status() == 204
      settles(judges, :unclear)
    }

    for _ in 0..100 {
      expect flags(moderator, asks(ann, title: "Pending"), :unclear).status() == 204
    }

    var checks = 0
    for member in panel(10) {
      for _ in 0..100 {
        review = member.post("/reviews", "")
        if review.text_at("title") == "Settled" { checks += 1 }
        expect member.delete("/reviews/{review.text_at("id")}").status() == 204
      }
    }

    expect 150 <= checks <= 250  // That's four standard deviations either way.
  })
}
