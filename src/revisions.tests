import tasks
import server/saved_state
import server/scenarios { Reply, anonymous, wait }
import ./fixtures { forum }
import ./questions { NewText }
import ./scenes {
  adds, asks, edits, log_in, question_at, refusal, restart, reviewer, sign_up, time_at, with_server,
}

// A page's numbers and bodies, as in "2 two".
fn listed(page: Reply) -> List<Text> {
  List.filled_by(page.int_at("items.size"), i => {
    "{page.int_at("items.{i}.revision")} {page.text_at("items.{i}.body")}"
  })
}

test "each changed text is a revision, which its author, reviewers and moderators may list"
    with scenarios {
  with_server(() => {
    (ann, bo) = (sign_up("ann"), reviewer("bo"))
    id = asks(ann, body: "one")
    expect question_at(id).int_at("revision") == 1
    for _ in 0..2 { expect edits(ann, id, "two").int_at("revision") == 2 }
    expect adds(ann, id, "rust").status() == 204 and edits(ann, id, "three").status() == 200
    restart()
    expect question_at(id).int_at("revision") == 3

    path = "/questions/{id}/revisions"
    for member in [ann, bo, log_in("mod")] {
      expect listed(member.get(path)) == ["3 three", "2 two", "1 one"]
    }

    for member in [sign_up("cy"), reviewer("di", 4)] {
      expect refusal(member.get(path)) == "403 not_experienced"
      expect member.get("/questions/missing/revisions").status() == 404
    }

    expect anonymous().get(path).status() == 401
  })
}

// The server's times are in whole milliseconds.
fn is_since(start: Moment, reply: Reply, field: Str) -> Bool {
  start.ms() <= time_at(reply, field).ms() <= Clock.now().ms()
}

test "a new title is a revision too, and each keeps its title and its time" with scenarios {
  with_server(() => {
    ann = sign_up("ann")
    began = Clock.now()
    id = asks(ann, title: "First", body: "one")
    path = "/questions/{id}/revisions"
    first = ann.get(path)
    expect first.text_at("items.0.title") == "First" and is_since(began, first, "items.0.at")

    wait(1h)
    edit_began = Clock.now()
    expect edits(ann, id, "one").int_at("revision") == 2
    page = ann.get(path)
    expect page.text_at("items.0.title") == "Why?" and is_since(edit_began, page, "items.0.at")
    expect page.json_at("items.1") == first.json_at("items.0")
  })
}

test "revisions are paged, and an edit between pages repeats or skips none" with scenarios {
  with_server(() => {
    ann = sign_up("ann")
    (_, id, _) = (asks(ann), asks(ann, body: "one"), asks(ann))
    for body in ["two", "three"] { expect edits(ann, id, body).status() == 200 }
    path = "/questions/{id}/revisions"
    first = ann.get("{path}?limit=1")
    expect listed(first) == ["3 three"]
    if each(false, true) { expect edits(ann, id, "four").status() == 200 }
    rest = ann.get("{path}?limit=2&from={first.text_at("next")}")
    expect listed(rest) == ["2 two", "1 one"] and rest.json_at("next") == "null"
  })
}

test "edits that race each make a revision of their own" with scenarios {
  with_server(() => {
    ann = sign_up("ann")
    id = asks(ann, body: "one")
    made = simulate(only: [], () => tasks.map_index(3, i => {
      "{edits(ann, id, "edit {i}").int_at("revision")} edit {i}"
    }))

    expect listed(ann.get("/questions/{id}/revisions")) == made.sorted().reversed() + ["1 one"]
  })
}

test "a question that was stored before there were revisions has its text as the first" {
  var state = forum(), tx = saved_state.fake_tx("ann", Moment.epoch())
  questions.revise(edit state, edit tx, "a", NewText { title: "Why?", body: "two" })
  expect state.question("a").revision == 2
  expect state.past_revisions.get(("a", 1))
    == state.Revision { title: "Why?", body: "Hm.", at: none }
}
