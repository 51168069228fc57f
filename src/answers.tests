import server/scenarios { anonymous }
import ./scenes { answers_it, asks, sign_up, with_server }

test "an answer is listed until its author deletes it" with scenarios {
  with_server(() => {
    (ann, bo) = (sign_up("ann"), sign_up("bo"))
    id = asks(ann)
    answer = answers_it(bo, id)
    expect ann.delete(answer).status() == 403
    expect anonymous().get("/questions/{id}/answers").text_at("items.0.body") == "Try this."
    expect anonymous().get("/questions").int_at("items.0.answers") == 1
    expect bo.delete(answer).status() == 204
    expect bo.delete(answer).status() == 404
    expect anonymous().get("/questions/{id}/answers").int_at("items.size") == 0
  })
}

test "an answer needs a question" with scenarios {
  with_server(() => {
    expect sign_up("bo").post("/questions/missing/answers", `{"body":"a"}`).status() == 404
    expect anonymous().get("/questions/missing/answers").status() == 404
  })
}
