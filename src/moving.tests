// Moving a duplicate's answer to its original.
import tasks
import server/scenarios { Reply, TestClient, anonymous }
import ./fixtures { copy_of }
import ./scenes {
  adds, answers_it, answers_to, asks, cases_of, deletes, edits, flags, moves, Posted, question_at,
  question_json, record, refusal, removes, replaces, restart, settles, sign_up, status_of, Town,
  upvotes, with_town,
}
import ./tally { Verdict }

// In the town, Ann changes W's tag to rust. Flo, who is new, answers A with Y, which the moderator
// upvotes, and Bo answers W with Z. Then A is closed as a duplicate of W.
fn with_duplicate(play: fn(Town, TestClient, Posted, Posted)) {
  with_town(0, town => {
    Town { ann, a, w, .. } = town
    expect adds(ann, w, "rust").status() == 204 and removes(ann, w, "go").status() == 204
    flo = sign_up("flo")
    (y, z) = (answers_it(flo, a), answers_it(town.bo, w))
    expect upvotes(town.moderator, y).status() == 204
    town.close(a, copy_of(w))
    play(town, flo, y, z)
  })
}

// The ids of a question's answers, in the order that they're listed.
fn listed(question: Str) -> List<Text> {
  page = answers_to(question)
  List.filled_by(page.int_at("items.size"), i => page.text_at("items.{i}.id"))
}

test "a moved answer is listed on the original as it was, and nothing else changes" with scenarios {
  with_duplicate((town, _, y, z) => {
    Town { moderator, a, w, .. } = town
    answer = answers_to(a).json_at("items.0")
    questions = [a, w].map(id => (question_at(id).body, cases_of(id).body))
    moved = moves(moderator, y)
    expect moved.status() == 200 and moved.body == "\{\"question\":\"{w}\"}"

    restart()
    expect listed(a) == [] and listed(w) == [y.id, z.id]
    expect answers_to(w).json_at("items.0") == answer
    expect answers_to(w).int_at("items.0.upvotes") == 1
    newest_first = anonymous().get("/questions")
    expect newest_first.text_at("items.0.id") == w and newest_first.int_at("items.0.answers") == 2
    expect newest_first.text_at("items.2.id") == a and newest_first.int_at("items.2.answers") == 0
    expect record(answers_to(w).text_at("items.0.author")) == "1 go=1"
    expect [a, w].map(id => (question_at(id).body, cases_of(id).body)) == questions
    expect status_of(a) == copy_of(w) and question_at(a).int_at("revision") == 1
    expect cases_of(a).int_at("items.size") == 1
  })
}

test "a moved answer is upvoted and deleted on the original, and not at its old address"
    with scenarios {
  with_duplicate((town, flo, y, _) => {
    Town { moderator, cy, di, w, .. } = town
    expect moves(moderator, y).status() == 200
    expect refusal(upvotes(moderator, y.on(w))) == "409 already_upvoted"
    expect upvotes(cy, y.on(w)).status() == 204
    expect answers_to(w).int_at("items.0.upvotes") == 2
    expect record(answers_to(w).text_at("items.0.author")) == "2 go=1 rust=1"

    expect upvotes(di, y).status() == 404
    expect moves(moderator, y).status() == 404
    expect deletes(flo, y).status() == 404
    expect deletes(flo, y.on(w)).status() == 204
  })
}

test "only a moderator moves an answer, and only from the duplicate that it's on" with scenarios {
  with_duplicate((town, flo, y, z) => {
    Town { moderator, ann, bo, a, w, .. } = town
    expect moves(anonymous(), y).status() == 401
    for member in [flo, ann, bo] { expect moves(member, y).status() == 403 }
    for misplaced in [z.on(a), y.on(w), y.on("missing")] {
      expect moves(moderator, misplaced).status() == 404
    }

    expect refusal(moves(moderator, z)) == "409 not_duplicate"
    town.close(w, :unclear)
    expect refusal(moves(moderator, z)) == "409 not_duplicate"
    expect listed(a) == [y.id] and listed(w) == [z.id]
  })
}

test "an answer moves to the end of the chain" with scenarios {
  with_duplicate((town, _, y, z) => {
    end = asks(town.ann)
    cys = answers_it(town.cy, end)
    town.close(town.w, copy_of(end))
    expect moves(town.moderator, y).text_at("question") == end
    expect listed(end) == [y.id, cys.id] and listed(town.w) == [z.id]
  })
}

test "a move waits for the duplicate's case, and isn't undone by a reopening" with scenarios {
  with_duplicate((town, _, y, z) => {
    Town { moderator, ann, a, w, .. } = town
    expect edits(ann, a, "two").status() == 200
    expect refusal(moves(moderator, y)) == "409 under_review"
    settles(town.judges(), copy_of(w))
    expect moves(moderator, y).status() == 200

    expect edits(ann, a, "three").status() == 200
    settles(town.judges(), :open)
    expect status_of(a) == :open and listed(a) == [] and listed(w) == [y.id, z.id]
  })
}

test "a move doesn't count as its author's post" with scenarios {
  with_duplicate((town, flo, y, _) => {
    for _ in 0..8 { _ = asks(flo) }
    expect moves(town.moderator, y).status() == 200
    question = question_json("Why?", ["go"])
    expect flo.post("/questions", question).status() == 201
    expect refusal(flo.post("/questions", question)) == "409 too_many_posts"
  })
}

test "a closed original takes no moved answer, but one that's only flagged does" with scenarios {
  with_duplicate((town, _, y, z) => {
    Town { moderator, ann, bo, a, w, .. } = town
    town.close(w, each(Verdict.unclear, :off_topic))
    expect refusal(moves(moderator, y)) == "409 closed"
    expect edits(ann, w, "two").status() == 200
    expect refusal(moves(moderator, y)) == "409 closed"
    expect listed(a) == [y.id] and listed(w) == [z.id]

    settles(town.judges(), :open)
    expect flags(bo, w, :unclear).status() == 204
    expect moves(moderator, y).status() == 200
  })
}

test "a question in the middle of a chain keeps its last answer, in case it's reopened"
    with scenarios {
  with_duplicate((town, _, _, z) => {
    Town { moderator, ann, cy, a, w, .. } = town
    end = asks(ann)
    (cys, later) = (answers_it(cy, end), answers_it(moderator, w))
    town.close(w, copy_of(end))
    expect moves(moderator, later).status() == 200
    expect refusal(moves(moderator, z)) == "409 last_answer"
    expect listed(end) == [cys.id, later.id]

    expect edits(ann, w, "two").status() == 200
    settles(town.judges(), :open)
    expect question_at(a).text_at("original") == w and listed(w) == [z.id]
  })
}

test "a move is refused for a pending case, then a closed original, and then a last answer"
    with scenarios {
  with_town(0, town => {
    (a, b) = (town.a, town.b)
    y = answers_it(town.bo, a)
    town.close(town.w, copy_of(a))
    town.close(a, copy_of(b))
    town.close(b, :off_topic)
    expect edits(town.ann, a, "two").status() == 200
    expect refusal(moves(town.moderator, y)) == "409 under_review"

    settles(town.judges(), copy_of(b))
    expect refusal(moves(town.moderator, y)) == "409 closed"

    expect edits(town.ann, b, "two").status() == 200
    settles(town.judges(), :open)
    expect refusal(moves(town.moderator, y)) == "409 last_answer"
  })
}

// Races these requests, and returns their statuses. A scene this long is only run in a few orders,
// so they're started both from the first and from the last.
fn race(count: Size, send: concurrent fn(Int) -> Reply) -> List<Int> {
  is_reversed = each(false, true)
  statuses = simulate(only: [], () => tasks.map_index(count, i => {
    send(if is_reversed { count - 1 - i } else { i }).status()
  }))

  if is_reversed { statuses.reversed() } else { statuses }
}

test "two moves and an upvote that race leave one answer, with each upvote that was accepted"
    with scenarios {
  set_time_limit(120s)
  with_duplicate((town, _, y, z) => {
    Town { moderator, cy, a, w, .. } = town
    statuses = race(4, i => match i {
      0 => upvotes(cy, y)
      1 => upvotes(cy, y.on(w))
      else => moves(moderator, y)
    })

    expect statuses[2..].sorted() == [200, 404]
    expect statuses[..2] is [204, 404] | [204, 409] | [404, 204] | [404, 404]
    expect listed(a) == [] and listed(w) == [y.id, z.id]
    count = 1 + statuses.count(status => status == 204)
    expect answers_to(w).int_at("items.0.upvotes") == count
    expect record(answers_to(w).text_at("items.0.author")) == match statuses[..2] {
      [204, _] => "2 go=2"
      [_, 204] => "2 go=1 rust=1"
      else => "1 go=1"
    }
  })
}

test "whatever fails, an answer is on just one question, and an acknowledged move is kept"
    with scenarios {
  set_time_limit(5m)
  with_duplicate((town, _, y, z) => {
    Town { moderator, a, w, .. } = town
    reply = simulate(() => moves(moderator, y))
    is_moved = listed(a) == []
    expect if is_moved {
      listed(w) == [y.id, z.id]
    } else {
      listed(a) == [y.id] and listed(w) == [z.id]
    }

    if reply.end is :status(200) { expect is_moved }

    expect moves(moderator, y).status() == if is_moved { 404 } else { 200 }
    expect listed(w) == [y.id, z.id] and answers_to(w).int_at("items.0.upvotes") == 1
  })
}

test "an edit that races with a move is either refused or moved with its answer" with scenarios {
  with_duplicate((town, flo, y, z) => {
    statuses =
      race(2, i => if i == 0 { replaces(flo, y, "New.") } else { moves(town.moderator, y) })
    expect statuses[0] is 200 | 404 and statuses[1] == 200
    expect listed(town.a).is_empty() and listed(town.w) == [y.id, z.id]
    expect answers_to(town.w).text_at("items.0.body")
      == if statuses[0] == 200 { "New." } else { "Try this." }
  })
}
