import server/scenarios { anonymous }
import ./fixtures { copy_of }
import ./scenes {
  answers_it, asks, cases_of, edits, flags, panel, question_json, settles, sign_up, status_of,
  with_server, with_town,
}

test "a member asks a question, and a guest can't" with scenarios {
  with_server(() => {
    body = question_json("Why?", ["c++", "c#", "c++"])
    asked = sign_up("ann").post("/questions", body)
    expect asked.status() == 201 and asked.json_at("tags") == `["c++","c#"]`
    expect anonymous().post("/questions", body).status() == 401
  })
}

test "a question needs a title, and one to five well-formed tags" with scenarios {
  with_server(() => {
    ann = sign_up("ann")
    expect ann.post("/questions", question_json(" ", ["go"])).status() == 400
    bad: List<List<Text>> = [[], [""], ["Go"], ["a b"], [".."], ["a", "b", "c", "d", "e", "f"]]
    for tags in bad {
      expect ann.post("/questions", question_json("Why?", tags)).status() == 400
    }
  })
}

test "a title has up to 300 bytes, a body 30,000 and a tag 35" with scenarios {
  with_town(0, town => {
    for (extra, status) in [("", 201), ("a", 400)] {
      for question in [
        question_json("é".repeat(150) + extra, ["go"]),
        question_json("Why?", ["go"], "a".repeat(30_000) + extra),
        question_json("Why?", ["a".repeat(35) + extra]),
      ] {
        expect town.bo.post("/questions", question).status() == status
      }
    }
  })
}

test "only its author edits a question" with scenarios {
  with_server(() => {
    ann = sign_up("ann")
    id = asks(ann)
    expect edits(ann, id, "Clearer.").status() == 200
    expect edits(sign_up("bo"), id, "Spam.").status() == 403
    expect edits(ann, "missing", "Clearer.").status() == 404
    expect anonymous().get("/questions/{id}").text_at("body") == "Clearer."
  })
}

test "questions are listed in pages, newest first" with scenarios {
  with_server(() => {
    ann = sign_up("ann")
    (older, newer) = (asks(ann), asks(ann))
    first = anonymous().get("/questions?limit=1")
    second = anonymous().get("/questions?limit=1&from={first.text_at("next")}")
    expect first.text_at("items.0.id") == newer and second.text_at("items.0.id") == older
    expect second.json_at("next") == "null"
  })
}

test "editing a closed question starts one vote, which decides its new state" with scenarios {
  with_server(() => {
    (ann, judges) = (sign_up("ann"), panel(3))
    (id, other) = (asks(ann), asks(ann))
    _ = answers_it(ann, other)
    expect flags(judges[0], id, :unclear).status() == 204
    settles(judges, :unclear)

    // Sending the same text again isn't an edit.
    expect edits(ann, id, "It fails.").status() == 200 and cases_of(id).int_at("items.size") == 1

    for body in ["Clearer.", "Clearest."] { expect edits(ann, id, body).status() == 200 }
    expect cases_of(id).int_at("items.size") == 2 and status_of(id) == :unclear
    review = judges[0].post("/reviews", "")
    expect review.text_at("purpose") == "reopen" and review.text_at("body") == "Clearest."

    verdict = each(copy_of(other), :open, :unclear)
    settles(judges, verdict)
    expect status_of(id) == verdict
  })
}

test "editing an open question starts no vote, and escapes none" with scenarios {
  with_server(() => {
    (ann, judges) = (sign_up("ann"), panel(3))
    id = asks(ann)
    expect edits(ann, id, "Clearer.").status() == 200 and cases_of(id).int_at("items.size") == 0
    expect flags(judges[0], id, :off_topic).status() == 204
    settles(judges[..2], :off_topic)
    expect edits(ann, id, "Clearest.").status() == 200
    settles(judges[2..], :off_topic)
    expect status_of(id) == :off_topic
  })
}
