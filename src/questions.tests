import server/scenarios { anonymous }
import ./scenes { asks, edits, question_json, sign_up, with_server }

test "a member asks a question, and a guest can't" with scenarios {
  with_server(() => {
    body = question_json("Why?", ["c++", "c#", "c++"])
    asked = sign_up("ann").post("/questions", body)
    expect asked.status() == 201 and asked.json_at("tags") == `["c++","c#"]`
    expect anonymous().post("/questions", body).status() == 401
  })
}

test "a question needs a title, and one to five well-formed tags" with scenarios {
  with_server(() => {
    ann = sign_up("ann")
    expect ann.post("/questions", question_json(" ", ["go"])).status() == 400
    bad: List<List<Text>> = [[], [""], ["Go"], ["a b"], [".."], ["a", "b", "c", "d", "e", "f"]]
    for tags in bad {
      expect ann.post("/questions", question_json("Why?", tags)).status() == 400
    }
  })
}

test "only its author edits a question" with scenarios {
  with_server(() => {
    ann = sign_up("ann")
    id = asks(ann)
    expect edits(ann, id, "Clearer.").status() == 200
    expect edits(sign_up("bo"), id, "Spam.").status() == 403
    expect edits(ann, "missing", "Clearer.").status() == 404
    expect anonymous().get("/questions/{id}").text_at("body") == "Clearer."
  })
}

test "questions are listed in pages, newest first" with scenarios {
  with_server(() => {
    ann = sign_up("ann")
    (older, newer) = (asks(ann), asks(ann))
    first = anonymous().get("/questions?limit=1")
    second = anonymous().get("/questions?limit=1&from={first.text_at("next")}")
    expect first.text_at("items.0.id") == newer and second.text_at("items.0.id") == older
    expect second.json_at("next") == "null"
  })
}
