import server/scenarios { TestClient, anonymous, stored_rows }
import ./fake_store { FakeStore }
import ./fixtures { copy_of, first_answer, force_status, forum }
import ./scenes {
  answers_it, answers_to, asks, cases_of, deletes, edits, flags, log_in, moves, panel, posts_answer,
  question_at, record, refusal, replaces, restart, settles, sign_up, upvotes, with_server,
  with_town,
}

test "an answer is listed until its author deletes it" with scenarios {
  with_server(() => {
    (ann, bo) = (sign_up("ann"), sign_up("bo"))
    id = asks(ann)
    answer = answers_it(bo, id)
    expect deletes(ann, answer).status() == 403
    expect answers_to(id).text_at("items.0.body") == "Try this."
    expect anonymous().get("/questions").int_at("items.0.answers") == 1
    expect deletes(bo, answer).status() == 204
    expect deletes(bo, answer).status() == 404
    expect answers_to(id).int_at("items.size") == 0
  })
}

test "an answer needs a question" with scenarios {
  with_server(() => {
    expect posts_answer(sign_up("bo"), "missing").status() == 404
    expect answers_to("missing").status() == 404
  })
}

test "a question takes no answer from when it's closed until it's reopened" with scenarios {
  with_server(() => {
    (ann, moderator, judges) = (sign_up("ann"), log_in("mod"), panel(3))
    (bo, cy, di) = (judges[0], judges[1], judges[2])
    id = asks(ann)
    bos = answers_it(bo, id)
    expect flags(moderator, id, :unclear).status() == 204
    cys = answers_it(cy, id)
    settles(judges, :unclear)
    for member in [di, ann, moderator] { expect refusal(posts_answer(member, id)) == "409 closed" }

    bos_id = answers_to(id).text_at("items.0.author")
    expect upvotes(moderator, bos).status() == 204
    expect anonymous().get("/members/{bos_id}").int_at("reputation") == 6
    expect deletes(cy, cys).status() == 204

    expect edits(ann, id, "two").status() == 200
    expect refusal(posts_answer(di, id)) == "409 closed"
    settles(judges, :open)
    expect posts_answer(di, id).status() == 201
  })
}

test "being closed for any reason wins over the daily limit on posts" {
  var store = FakeStore { state: forum() }
  store.state.activity.put("ann", state.Activity { posts: List.filled(10, store.now) })
  force_status(edit store.state, "a", each(copy_of("b"), :unclear, :off_topic))
  outcome = store.attempt("ann", (draft, tx) => { _ = add(edit draft, edit tx, "a", "So.") })
  expect outcome.code == "closed"
}

test "a closed question keeps its last answer while duplicates rely on it" {
  var store = FakeStore { state: forum() }
  force_status(edit store.state, "a", copy_of("b"))
  force_status(edit store.state, "b", :unclear)
  outcome = store.attempt("bo", (draft, _) => remove(edit draft, "bo", "b", first_answer("b").1))
  expect outcome.code == "last_answer"
}

test "the last answer to a closed original can have its text replaced" with scenarios {
  with_town(0, town => {
    expect upvotes(town.moderator, town.x).status() == 204
    town.close(town.a, copy_of(town.b))
    town.close(town.b, :off_topic)
    anns_id = question_at(town.b).text_at("author")

    reply = replaces(town.ann, town.x, "Removed.")
    expect reply.status() == 200 and reply.text_at("id") == town.x.id
    expect reply.text_at("author") == anns_id and reply.text_at("body") == "Removed."
    expect reply.int_at("upvotes") == 1

    restart()
    expect answers_to(town.b).json_at("items") == "[{reply.body}]"
    expect scenes.status_of(town.b) == :off_topic and question_at(town.b).int_at("revision") == 1
    expect cases_of(town.b).int_at("items.size") == 1 and record(anns_id) == "1"
    expect refusal(deletes(town.ann, town.x)) == "409 last_answer"
  })
}

test "only its author replaces an answer's text, as one of 30 edits in a day" with scenarios {
  with_town(0, town => {
    expect replaces(anonymous(), town.x, "Mine.").status() == 401
    for other in [town.bo, town.moderator] {
      expect refusal(replaces(other, town.x, "Mine.")) == "403 not_author"
    }

    expect replaces(town.ann, town.x.on(town.a), "Mine.").status() == 404
    expect replaces(town.ann, town.x, " ").status() == 400
    for i in 0..29 { expect edits(town.ann, town.w, "Edit {i}.").status() == 200 }

    thirtieth = each("Removed.", "Try this.")  // The second leaves it unchanged.
    expect replaces(town.ann, town.x, thirtieth).status() == 200
    expect refusal(replaces(town.ann, town.x, "Again.")) == "409 too_many_edits"
    expect refusal(edits(town.ann, town.w, "Again.")) == "409 too_many_edits"
    expect answers_to(town.b).text_at("items.0.body") == thirtieth

    // She has made four posts, and the edit wasn't a fifth.
    for _ in 0..6 { expect posts_answer(town.ann, town.w).status() == 201 }
  })
}

type Fate = open | closed | duplicate | moved

test "wherever an answer ends up, its author can take its text down, and nothing else changes"
    with scenarios {
  set_time_limit(120s)
  with_town(0, town => {
    (fate, is_original, is_pending) = (each(Fate.all), each(false, true), each(false, true))
    var home = town.a
    answer = answers_it(town.eve, home, "Use hunter2.")
    expect upvotes(town.moderator, answer).status() == 204
    if fate is :closed { town.close(home, :off_topic) }
    if fate is :duplicate | :moved { town.close(home, copy_of(town.b)) }
    if fate is :moved {
      expect moves(town.moderator, answer).status() == 200
      home = town.b
    }

    if is_original { town.close(town.w, copy_of(home)) }
    if is_pending {
      expect flags(town.bo, home, if fate is :open | :moved { :unclear } else { :open }).status()
        == 204
    }

    (listed, rest) = (answers_to(home).body, rows_besides_answers())
    expect replaces(town.eve, answer.on(home), "Removed.").status() == 200
    expect answers_to(home).body == listed.replace("Use hunter2.", "Removed.")
    expect rows_besides_answers() == rest
    expect not stored_rows("answers").any(row => row.value.contains("hunter2"))
  })
}

fn rows_besides_answers() -> List<Text> {
  tables = ["questions", "cases", "checks", "fit_since", "upvotes", "reputations", "topic_scores"]
  tables.flat_map(name => stored_rows(name).map(row => row.value))
}

test "a body of 30,001 bytes is refused as a new answer, and as an answer's new text"
    with scenarios {
  with_town(0, town => {
    too_long = "a".repeat(30_001)
    expect posts_answer(town.bo, town.w, too_long).status() == 400
    expect replaces(town.ann, town.x, too_long).status() == 400
  })
}

test "a page has 50 answers, unless a limit from 1 to 200 is given" with scenarios {
  with_town(0, town => {
    for _ in 0..51 { _ = answers_it(town.bo, town.w) }
    path = "/questions/{town.w}/answers"
    first = anonymous().get(path)
    rest = anonymous().get("{path}?from={first.text_at("next")}")
    expect first.int_at("items.size") == 50
    expect rest.int_at("items.size") == 1 and rest.json_at("next") == "null"
    expect anonymous().get("{path}?limit=200").int_at("items.size") == 51
    for limit in [0, 201] {
      expect anonymous().get("{path}?limit={limit}").status() == 400
    }
  })
}
