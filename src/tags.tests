import server/scenarios { TestClient }
import ./fake_store { FakeStore }
import ./fixtures { force_status, forum }
import ./flagging
import ./scenes {
  adds, answers_it, asks, cases_of, dealt, earns, edits, flags, log_in, question_at, refusal,
  removes, restart, reviewer, settles, sign_up, status_of, upvotes, with_server, with_town,
}

fn weight(member: TestClient, id: Str) -> Int {
  member.get("/questions/{id}/voting-power").int_at("weight")
}

test "a vote's weight depends on the voter's record in the question's topics" with scenarios {
  with_server(() => {
    expert = reviewer("eve", 10)
    id = asks(sign_up("ann"))
    expect weight(reviewer("bo", 4), id) == 0
    expect weight(reviewer("cy", 9), id) == 1
    expect weight(expert, id) == 2
    expect weight(expert, asks(expert)) == 0
  })
}

test "a tag never counts for a member who has added it" with scenarios {
  with_server(() => {
    (ann, eve, flo) = (sign_up("ann"), reviewer("eve", 10), reviewer("flo", 10))
    id = asks(ann, "rust")
    expect adds(eve, id, "go").status() == 204
    expect weight(eve, id) == 1 and weight(flo, id) == 2

    // Asking for a tag that's already there isn't adding it.
    expect adds(flo, id, "go").status() == 204 and weight(flo, id) == 2

    // Nor does it help to have someone else add it again.
    expect removes(eve, id, "go").status() == 204 and adds(ann, id, "go").status() == 204
    expect weight(eve, id) == 1
  })
}

test "a member who adds their own topic and then votes has a weight of 1" with scenarios {
  with_server(() => {
    (bo, eve, flo) = (reviewer("bo"), reviewer("eve", 10), reviewer("flo", 10))
    id = asks(sign_up("ann"), "rust")
    expect flags(bo, id, :unclear).status() == 204
    if each(true, false) { _ = dealt(eve) }  // She may already hold the review.
    expect adds(eve, id, "go").status() == 204

    // With a weight of 2, she and Bo would have closed it.
    settles([eve, bo], :unclear)
    expect status_of(id) == :open
    settles([flo], :unclear)
    expect status_of(id) == :unclear
    for i, due in [1, 1, 2] {
      expect cases_of(id).int_at("items.0.votes.{i}.weight") == due
    }
  })
}

test "an answer earns nothing in a topic that its own author added" with scenarios {
  with_server(() => {
    (eve, moderator) = (sign_up("eve"), log_in("mod"))
    topics = "/members/{earns(eve, moderator, 5, "go")}/topics"
    (retagged, own) = (asks(moderator), asks(eve, "zig"))
    expect adds(eve, retagged, "rust").status() == 204
    for id in [retagged, own] {
      expect upvotes(moderator, answers_it(eve, id)).status() == 204
    }

    expect eve.get(topics).json_at("items") == `[{"tag":"go","score":6,"has_authority":false}]`
  })
}

test "its author or an experienced member keeps a question at one to five tags" with scenarios {
  with_server(() => {
    (ann, bo) = (sign_up("ann"), reviewer("bo", 4))
    id = asks(ann)
    expect adds(bo, id, "a").status() == 403 and removes(bo, id, "go").status() == 403
    expect removes(ann, id, "go").status() == 409 and removes(ann, id, "a").status() == 404
    expect removes(ann, id, "NotATag").status() == 404
    for tag in ["a", "b", "c", "c#"] { expect adds(ann, id, tag).status() == 204 }
    expect adds(ann, id, "e").status() == 409
    expect removes(ann, id, "c%23").status() == 204
  })
}

test "no tag is removed during a vote, to close or to reopen" with scenarios {
  with_server(() => {
    (ann, bo, cy) = (sign_up("ann"), reviewer("bo", 10), reviewer("cy"))
    id = asks(ann)
    expect flags(log_in("mod"), id, :unclear).status() == 204
    if each(false, true) {
      settles([bo, cy], :unclear)
      expect edits(ann, id, "Clearer.").status() == 200
    }

    expect refusal(removes(ann, id, "go")) == "409 last_tag"
    expect adds(ann, id, "rust").status() == 204
    for editor in [ann, cy] {
      reply = removes(editor, id, "go")
      expect weight(bo, id) == 2 and refusal(reply) == "409 under_review"
    }

    expect removes(sign_up("di"), id, "go").status() == 403
      and removes(ann, id, "zig").status() == 404
    settles([bo, cy], :open)
    expect removes(ann, id, "go").status() == 204 and weight(bo, id) == 1
  })
}

test "during a vote its author can add a sixth tag, to bring the experts back" with scenarios {
  with_town(100, town => {
    (a, ann, eve, flo) = (town.a, town.ann, town.eve, reviewer("flo", 10))
    expect adds(eve, a, "a").status() == 204 and removes(eve, a, "go").status() == 204
    for tag in ["b", "c", "d", "e"] { expect adds(eve, a, tag).status() == 204 }
    expect refusal(adds(ann, a, "go")) == "409 too_many_tags"

    expect flags(eve, a, :unclear).status() == 204 and weight(flo, a) == 1
    expect refusal(adds(town.bo, a, "go")) == "409 too_many_tags"
    expect adds(ann, a, "go").status() == 204 and weight(flo, a) == 2
    expect refusal(adds(ann, a, "http")) == "409 too_many_tags"

    settles([flo, town.bo], :open)
    restart()
    expect cases_of(a).text_at("items.0.stage") == "settled"
    expect question_at(a).json_at("tags") == `["a","b","c","d","e","go"]`
  })
}

test "a second case gives no seventh tag, and a sixth that's removed can't come back"
    with scenarios {
  with_town(0, town => {
    (a, ann) = (town.a, town.ann)
    for tag in ["a", "b", "c", "d"] { expect adds(ann, a, tag).status() == 204 }
    expect flags(town.moderator, a, :unclear).status() == 204
    expect adds(ann, a, "e").status() == 204
    settles(town.judges(), :open)

    expect flags(town.bo, a, :unclear).status() == 204
    expect refusal(adds(ann, a, "f")) == "409 too_many_tags"
    settles(town.judges(), :open)
    expect removes(ann, a, "e").status() == 204
    expect refusal(adds(ann, a, "e")) == "409 too_many_tags"
  })
}

type Spare = go | a | b | c | d | e | f
type Meddling = add(Spare) | add_all | remove(Spare) | flag

test "whatever a reviewer does to its tags, an author can restore her topic during the vote" (
  is_closed: Bool,
  meddling: [Meddling; 12],
) {
  var store = FakeStore { state: forum() }
  if is_closed { force_status(edit store.state, "a", :unclear) }
  for step in meddling[..] + [Meddling.flag] {
    added: List<Spare> = match step {
      :add(tag) => [tag]
      :add_all => Spare.all.filter(tag => tag is not :go)
      else => []
    }

    for tag in added {
      _ = store.attempt("r1", (draft, tx) => add(edit draft, tx, "a", tag.name))
    }

    _ = store.attempt("r1", (draft, tx) => {
      if step is :remove(tag) { remove(edit draft, "r1", "a", tag.name) }
      if step is :flag {
        flagging.flag(edit draft, edit tx, "a", if is_closed { :open } else { :unclear })
      }
    })

    expect store.state.question("a").tags.size <= 5
  }

  store.change("ann", (draft, tx) => add(edit draft, tx, "a", "go"))
  expect voting_power(store.state, "expert", "a") == 2
}
