import server/scenarios { wait }
import ./scenes {
  adds, answers_it, asks, edits, log_in, question_json, refusal, removes, restart, reviewer,
  sign_up, with_server,
}

test "a newcomer makes 10 posts in 24 hours, deleted or not, and may still edit" with scenarios {
  with_server(() => {
    (ann, body) = (sign_up("ann"), question_json("Why?", ["go"]))
    ids = List.filled_by(6, _ => asks(ann))
    posted = List.filled_by(4, i => answers_it(ann, ids[i]))
    expect ann.delete(posted[0]).status() == 204
    expect ann.post("/questions", body).status() == 409
    restart()
    wait(23h)
    expect refusal(ann.post("/questions", body)) == "409 too_many_posts"
    expect refusal(ann.post("/questions/{ids[0]}/answers", `{"body":"a"}`)) == "409 too_many_posts"
    expect ann.post("/questions/missing/answers", `{"body":"a"}`).status() == 404
    expect edits(ann, ids[0], "Clearer.").status() == 200
    expect ann.get("/questions").int_at("items.size") == 6
    wait(1h)
    expect ann.post("/questions", body).status() == 201

    for member in [reviewer("bo"), log_in("mod")] {
      for _ in 0..11 { expect member.post("/questions", body).status() == 201 }
    }
  })
}

test "a newcomer adds 100 tags in 24 hours, with those that their questions start with"
    with scenarios {
  with_server(() => {
    ann = sign_up("ann")
    id = asks(ann)
    for i in 0..99 {
      expect adds(ann, id, "t{i}") == 204 and removes(ann, id, "t{i}") == 204
    }

    expect adds(ann, id, "more") == 409
    restart()
    expect refusal(ann.post("/questions/{id}/tags", `{"tag":"more"}`)) == "409 too_many_added_tags"
    expect refusal(ann.post("/questions", question_json("Why?", ["go"])))
      == "409 too_many_added_tags"
    expect adds(ann, id, "go") == 204 and ann.get("/questions/{id}").json_at("tags") == `["go"]`
  })
}
