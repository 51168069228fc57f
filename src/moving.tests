// Moving a duplicate's answer to its original.
import tasks
import server/scenarios { Reply, TestClient, anonymous }
import ./fixtures { copy_of }
import ./scenes {
  answers_it, answers_to, asks, cases_of, edits, flags, log_in, panel, question_at, question_json,
  record, refusal, restart, settles, sign_up, status_of, upvotes, with_server, with_town,
}
import ./tally { Verdict }

// Ann's question A, tagged go, is a duplicate of her B, tagged rust. Eve, who is new, has answered
// A with X, which the moderator has upvoted. Then the first judge has answered B with Y.
data Scene {
  moderator: TestClient,
  judges: List<TestClient>,
  ann: TestClient,
  eve: TestClient,
  a: Text,
  b: Text,
  x: Text,
  y: Text,
}

fn with_duplicate(play: fn(Scene)) {
  with_server(() => {
    (moderator, judges, ann, eve) = (log_in("mod"), panel(3), sign_up("ann"), sign_up("eve"))
    (a, b) = (asks(ann, "go"), asks(ann, "rust"))
    (x, y) = (new_answer(eve, a), new_answer(judges[0], b))
    expect upvotes(moderator, path(a, x)).status() == 204
    scene = Scene { moderator, judges, ann, eve, a, b, x, y }
    scene.close(a, copy_of(b))
    play(scene)
  })
}

fn Scene.close(self, question: Str, reason: Verdict) {
  expect flags(@moderator, question, reason).status() == 204
  settles(@judges, reason)
}

fn Scene.move_x(self) -> Reply { moves(@moderator, @a, @x) }

// Returns the new answer's id.
fn new_answer(author: TestClient, question: Str) -> Text {
  answers_it(author, question).trim_prefix(path(question, ""))
}

fn path(question: Str, answer: Str) -> Text { "/questions/{question}/answers/{answer}" }

fn moves(member: TestClient, question: Str, answer: Str) -> Reply {
  member.post("{path(question, answer)}/move", "")
}

// The ids of a question's answers, in the order that they're listed.
fn listed(question: Str) -> List<Text> {
  page = answers_to(question)
  List.filled_by(page.int_at("items.size"), i => page.text_at("items.{i}.id"))
}

test "a moved answer is listed on the original as it was, and nothing else changes" with scenarios {
  with_duplicate(scene => {
    Scene { a, b, x, y, .. } = scene
    answer = answers_to(a).json_at("items.0")
    questions = [a, b].map(id => (question_at(id).body, cases_of(id).body))
    moved = scene.move_x()
    expect moved.status() == 200 and moved.body == "\{\"question\":\"{b}\"}"

    restart()
    expect listed(a) == [] and listed(b) == [x, y]
    expect answers_to(b).json_at("items.0") == answer
    expect answers_to(b).int_at("items.0.upvotes") == 1
    newest_first = anonymous().get("/questions")
    expect newest_first.int_at("items.0.answers") == 2
    expect newest_first.int_at("items.1.answers") == 0
    expect record(answers_to(b).text_at("items.0.author")) == "1 go=1"
    expect [a, b].map(id => (question_at(id).body, cases_of(id).body)) == questions
    expect status_of(a) == copy_of(b) and question_at(a).int_at("revision") == 1
    expect cases_of(a).int_at("items.size") == 1
  })
}

test "a moved answer is upvoted and deleted on the original, and not at its old address"
    with scenarios {
  with_duplicate(scene => {
    Scene { moderator, judges, eve, a, b, x, .. } = scene
    expect scene.move_x().status() == 200
    expect refusal(upvotes(moderator, path(b, x))) == "409 already_upvoted"
    expect upvotes(judges[1], path(b, x)).status() == 204
    expect answers_to(b).int_at("items.0.upvotes") == 2
    expect record(answers_to(b).text_at("items.0.author")) == "2 go=1 rust=1"

    expect upvotes(judges[2], path(a, x)).status() == 404
    expect scene.move_x().status() == 404
    expect eve.delete(path(a, x)).status() == 404
    expect eve.delete(path(b, x)).status() == 204
  })
}

test "only a moderator moves an answer, and only from the duplicate that it's on" with scenarios {
  with_duplicate(scene => {
    Scene { moderator, judges, ann, eve, a, b, x, y } = scene
    expect moves(anonymous(), a, x).status() == 401
    for member in [eve, ann, judges[0]] { expect moves(member, a, x).status() == 403 }
    for (question, answer) in [(a, y), (b, x), ("missing", x)] {
      expect moves(moderator, question, answer).status() == 404
    }

    expect refusal(moves(moderator, b, y)) == "409 not_duplicate"
    scene.close(b, :unclear)
    expect refusal(moves(moderator, b, y)) == "409 not_duplicate"
    expect listed(a) == [x] and listed(b) == [y]
  })
}

test "an answer moves to the end of the chain" with scenarios {
  with_duplicate(scene => {
    c = asks(scene.ann)
    z = new_answer(scene.judges[1], c)
    scene.close(scene.b, copy_of(c))
    expect scene.move_x().text_at("question") == c
    expect listed(c) == [scene.x, z] and listed(scene.b) == [scene.y]
  })
}

test "a move waits for the duplicate's case, and isn't undone by a reopening" with scenarios {
  with_duplicate(scene => {
    Scene { judges, ann, a, b, x, y, .. } = scene
    expect edits(ann, a, "two").status() == 200
    expect refusal(scene.move_x()) == "409 under_review"
    settles(judges, copy_of(b))
    expect scene.move_x().status() == 200

    expect edits(ann, a, "three").status() == 200
    settles(judges, :open)
    expect status_of(a) == :open and listed(a) == [] and listed(b) == [x, y]
  })
}

test "a move doesn't count as its author's post" with scenarios {
  with_duplicate(scene => {
    for _ in 0..8 { _ = asks(scene.eve) }
    expect scene.move_x().status() == 200
    question = question_json("Why?", ["go"])
    expect scene.eve.post("/questions", question).status() == 201
    expect refusal(scene.eve.post("/questions", question)) == "409 too_many_posts"
  })
}

test "a closed original takes no moved answer, but one that's only flagged does" with scenarios {
  with_duplicate(scene => {
    Scene { judges, ann, a, b, x, y, .. } = scene
    scene.close(b, each(Verdict.unclear, :off_topic))
    expect refusal(scene.move_x()) == "409 closed"
    expect edits(ann, b, "two").status() == 200
    expect refusal(scene.move_x()) == "409 closed"
    expect listed(a) == [x] and listed(b) == [y]

    settles(judges, :open)
    expect flags(judges[0], b, :unclear).status() == 204
    expect scene.move_x().status() == 200
  })
}

test "a question in the middle of a chain keeps its last answer, in case it's reopened"
    with scenarios {
  with_duplicate(scene => {
    Scene { moderator, judges, ann, a, b, y, .. } = scene
    c = asks(ann)
    (z, later) = (new_answer(judges[1], c), new_answer(moderator, b))
    scene.close(b, copy_of(c))
    expect moves(moderator, b, later).status() == 200
    expect refusal(moves(moderator, b, y)) == "409 last_answer"
    expect listed(c) == [z, later]

    expect edits(ann, b, "two").status() == 200
    settles(judges, :open)
    expect question_at(a).text_at("original") == b and listed(b) == [y]
  })
}

test "a move is refused for a pending case, then a closed original, and then a last answer"
    with scenarios {
  with_town(0, town => {
    (a, b) = (town.a, town.b)
    y = new_answer(town.bo, a)
    town.close(town.w, copy_of(a))
    town.close(a, copy_of(b))
    town.close(b, :off_topic)
    expect edits(town.ann, a, "two").status() == 200
    expect refusal(moves(town.moderator, a, y)) == "409 under_review"

    settles(town.judges(), copy_of(b))
    expect refusal(moves(town.moderator, a, y)) == "409 closed"

    expect edits(town.ann, b, "two").status() == 200
    settles(town.judges(), :open)
    expect refusal(moves(town.moderator, a, y)) == "409 last_answer"
  })
}

test "two moves and an upvote that race leave one answer, with each upvote that was accepted"
    with scenarios {
  set_time_limit(120s)
  with_duplicate(scene => {
    Scene { judges, a, b, x, y, .. } = scene
    statuses = simulate(only: [], () => tasks.map_index(4, i => match i {
      0 => upvotes(judges[1], path(a, x)).status()
      1 => upvotes(judges[1], path(b, x)).status()
      else => scene.move_x().status()
    }))

    expect statuses[2..].sorted() == [200, 404]
    expect statuses[..2] is [204, 404] | [204, 409] | [404, 204] | [404, 404]
    expect listed(a) == [] and listed(b) == [x, y]
    count = 1 + statuses.count(status => status == 204)
    expect answers_to(b).int_at("items.0.upvotes") == count
    expect record(answers_to(b).text_at("items.0.author")) == match statuses[..2] {
      [204, _] => "2 go=2"
      [_, 204] => "2 go=1 rust=1"
      else => "1 go=1"
    }
  })
}

test "whatever fails, an answer is on just one question, and an acknowledged move is kept"
    with scenarios {
  set_time_limit(5m)
  with_duplicate(scene => {
    Scene { a, b, x, y, .. } = scene
    reply = simulate(() => scene.move_x())
    is_moved = listed(a) == []
    expect if is_moved { listed(b) == [x, y] } else { listed(a) == [x] and listed(b) == [y] }
    if reply.end is :status(200) { expect is_moved }

    expect scene.move_x().status() == if is_moved { 404 } else { 200 }
    expect listed(b) == [x, y] and answers_to(b).int_at("items.0.upvotes") == 1
  })
}

test "an edit that races with a move is either refused or moved with its answer" with scenarios {
  with_duplicate(scene => {
    replies = simulate(only: [], () => tasks.map_index(2, i => {
      if i == 0 { scene.eve.put(path(scene.a, scene.x), `{"body":"New."}`) } else { scene.move_x() }
    }))

    expect replies[0].status() is 200 | 404 and replies[1].status() == 200
    expect listed(scene.a).is_empty() and listed(scene.b) == [scene.x, scene.y]
    expect answers_to(scene.b).text_at("items.0.body")
      == if replies[0].status() == 200 { "New." } else { "Try this." }
  })
}
