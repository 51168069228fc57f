import tasks
import server/scenarios { wait }
import ./answers
import ./fake_store { FakeStore }
import ./fixtures { Burst, forum }
import ./questions
import ./scenes {
  adds, answers_it, asks, deletes, edits, flags, log_in, posts_answer, question_at, question_json,
  refusal, removes, restart, reviewer, sign_up, time_at, wait_until, with_server,
}
import ./tags

test "a newcomer makes 10 posts in 24 hours, deleted or not, and may still edit" with scenarios {
  with_server(() => {
    (ann, body) = (sign_up("ann"), question_json("Why?", ["go"]))
    ids = List.filled_by(6, _ => asks(ann))
    posted = List.filled_by(4, i => answers_it(ann, ids[i]))
    expect deletes(ann, posted[0]).status() == 204
    expect ann.post("/questions", body).status() == 409
    restart()
    wait(23h)
    expect refusal(ann.post("/questions", body)) == "409 too_many_posts"
    expect refusal(posts_answer(ann, ids[0])) == "409 too_many_posts"
    expect posts_answer(ann, "missing").status() == 404
    expect edits(ann, ids[0], "Clearer.").status() == 200
    expect ann.get("/questions").int_at("items.size") == 6
    wait(1h)
    expect ann.post("/questions", body).status() == 201

    for member in [reviewer("bo"), log_in("mod")] {
      for _ in 0..11 { expect member.post("/questions", body).status() == 201 }
    }
  })
}

test "a newcomer adds 100 tags in 24 hours, with those that their questions start with"
    with scenarios {
  with_server(() => {
    ann = sign_up("ann")
    id = asks(ann)
    for i in 0..99 {
      expect adds(ann, id, "t{i}").status() == 204 and removes(ann, id, "t{i}").status() == 204
    }

    expect adds(ann, id, "more").status() == 409
    restart()
    expect refusal(adds(ann, id, "more")) == "409 too_many_added_tags"
    expect refusal(ann.post("/questions", question_json("Why?", ["go"])))
      == "409 too_many_added_tags"
    expect adds(ann, id, "go").status() == 204
      and ann.get("/questions/{id}").json_at("tags") == `["go"]`
  })
}

test "a newcomer sends 30 edits in 24 hours, even of unchanged text" with scenarios {
  with_server(() => {
    (ann, moderator) = (sign_up("ann"), log_in("mod"))
    id = asks(ann)
    for i in 0..30 {
      expect edits(ann, id, "text {min(i, 19)}").status() == 200
      wait(1s)
    }

    before = question_at(id)
    expect before.int_at("revision") == 21
    expect refusal(edits(ann, id, "more")) == "409 too_many_edits"
    restart()
    expect refusal(edits(ann, id, "more")) == "409 too_many_edits"
    expect question_at(id).body == before.body
    expect edits(ann, "missing", "more").status() == 404
    expect refusal(edits(ann, asks(moderator), "more")) == "403 not_author"

    first_at = time_at(ann.get("/questions/{id}/revisions"), "items.19.at")
    wait_until(first_at + 24h)
    expect edits(ann, id, "more").status() == 200
    expect refusal(edits(ann, id, "more")) == "409 too_many_edits"

    for member in [reviewer("bo"), moderator] {
      own = asks(member)
      for i in 0..31 { expect edits(member, own, "text {i}").status() == 200 }
    }
  })
}

type TagCount = Int where 1 <= it <= 5

type Id = a | b

// `ask` always sends five tags, of which this many differ. `retag` adds one tag again and again.
type Action = answer | ask(TagCount) | retag | revise(Id, is_unchanged: Bool)

fn Action.perform(self, edit state: State, edit tx: Tx) {
  match self {
    :answer => { _ = answers.add(edit state, edit tx, "a", "So.") }
    :ask(different) => {
      var sent = List<state.Tag>()
      for i in 0..5 { sent.push("t{i % different}") }
      new = questions.NewQuestion { title: "Why?", body: "Hm.", tags: sent }
      _ = questions.ask(edit state, edit tx, new)
    }
    :retag => {
      tags.add(edit state, tx, "a", "c")
      tags.remove(edit state, tx.user_id, "a", "c")
    }
    :revise(id, is_unchanged) => {
      question = state.question(id.name)
      body: state.Body = if is_unchanged { question.body } else { "after {question.revision}" }
      questions.revise(edit state, edit tx, id.name, questions.NewText { title: "Why?", body })
    }
  }
}

type Standing = novice | suspended_reviewer | moderator

test "any run of posts, tags and edits is accepted just while its sender has room" (
  standing: Standing,
  bursts: [(Burst, Action); 12],
) {
  set_time_limit(120s)
  var store = FakeStore { state: forum() }
  var posted = List<Moment>(), tagged = List<Moment>(), edited = List<Moment>()
  store.state.reputations.put("ann", if standing is :suspended_reviewer { 5 } else { 4 })
  store.state.reviewers.put("ann", state.Reviewer { suspended_until: store.now + 24h * 7 })
  if standing is :moderator { store.moderator = "ann" }
  for (burst, action) in bursts {
    store.now += burst.pause.length
    now = store.now
    posted.retain(at => now - at < 24h)
    tagged.retain(at => now - at < 24h)
    edited.retain(at => now - at < 24h)
    (new_posts, new_tags, new_edits, requests) = match action {
      :answer => (1, 0, 0, Int(burst.size))
      :ask(different) => (1, Int(different), 0, Int(burst.size))
      :retag => (0, 1, 0, burst.size * 3)
      :revise(_, _) => (0, 0, 1, Int(burst.size))
    }

    for _ in 0..requests {
      code = store.attempt("ann", (draft, tx) => action.perform(edit draft, edit tx)).code
      expect code == match (standing, posted.size + new_posts > 10, tagged.size + new_tags > 100) {
        (:novice, true, _) => "too_many_posts"
        (:novice, false, true) => "too_many_added_tags"
        (:novice, false, false) if edited.size + new_edits > 30 => "too_many_edits"
        else => ""
      }

      if code == "" {
        posted.grow_by(new_posts, now)
        tagged.grow_by(new_tags, now)
        edited.grow_by(new_edits, now)
      }
    }
  }
}

test "a quota's refusal wins over a daily limit's" {
  set_time_limit(120s)
  now = Moment.epoch()
  var state = forum()
  state.activity.put("ann", Activity { posts: List.filled(10, now), tags: List.filled(100, now) })
  action: Action = each(:answer, :ask(1), :retag)
  message = match action {
    :answer => {
      answer = state.Answer { author: "ann", body: "So." }
      for i in 0..10_000 { state.answers.insert(("b", "x{i}"), answer) }
      "You have too many answers."
    }
    :ask(_) => {
      for i in state.questions.size()..10_000 { state.questions.insert("{i}", state.question("a")) }
      "You have too many questions."
    }
    :retag => {
      for i in 0..100_000 { state.added_tags.put(("ann", "b", "t{i}"), now) }
      "You have added too many tags."
    }
    :revise(_, _) => panic("edits have no quota")
  }

  var store = FakeStore { state, now }
  expect store.rule_broken_by("ann", (draft, tx) => action.perform(edit draft, edit tx)) == message
}

test "of requests that race for the day's last post or flag, one is accepted" with scenarios {
  set_time_limit(120s)
  with_server(() => {
    (bo, moderator) = (reviewer("bo", 1), log_in("mod"))
    ids = List.filled_by(21, _ => asks(moderator))
    for id in ids[2..] { expect flags(bo, id, :unclear).status() == 204 }
    for _ in 0..8 { _ = asks(bo) }
    statuses = simulate(only: [], () => tasks.map_index(4, i => {
      if i < 2 { return flags(bo, ids[i], :unclear).status() }
      posts_answer(bo, ids[i]).status()
    }))

    expect statuses.sorted() == [201, 204, 409, 409]
  })
}

test "of edits that race for the day's last, one is saved" with scenarios {
  with_server(() => {
    ann = sign_up("ann")
    id = asks(ann, body: "one")
    for _ in 0..29 { expect edits(ann, id, "one").status() == 200 }
    statuses = simulate(only: [], () => tasks.map_index(3, i => edits(ann, id, "{i}").status()))
    expect statuses.sorted() == [200, 409, 409] and question_at(id).int_at("revision") == 2
  })
}
