import server/scenarios { anonymous }
import ./scenes { question_json, sign_up, with_server }

test "a member asks a question, and a guest can't" with scenarios {
  with_server(() => {
    body = question_json("Why?", ["c++", "c#", "c++"])
    asked = sign_up("ann").post("/questions", body)
    expect asked.status() == 201 and asked.json_at("tags") == `["c++","c#"]`
    expect anonymous().post("/questions", body).status() == 401
  })
}

test "a question needs a title, and one to five well-formed tags" with scenarios {
  with_server(() => {
    ann = sign_up("ann")
    expect ann.post("/questions", question_json(" ", ["go"])).status() == 400
    bad: List<List<Text>> = [[], [""], ["Go"], ["a b"], [".."], ["a", "b", "c", "d", "e", "f"]]
    for tags in bad {
      expect ann.post("/questions", question_json("Why?", tags)).status() == 400
    }
  })
}
