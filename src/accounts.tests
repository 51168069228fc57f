import server/scenarios { anonymous }
import ./scenes { question_json, restart, with_town }

test "logging out ends that session for good, and no other" with scenarios {
  with_town(0, town => {
    (first, second) = (town.ann, scenes.log_in("ann"))
    expect first.post("/logout", "").status() == 204
    if each(false, true) { restart() }
    question = question_json("Why?", ["go"])
    expect first.post("/questions", question).status() == 401
    expect second.post("/questions", question).status() == 201
    expect anonymous().get("/healthz").status() == 200
  })
}
