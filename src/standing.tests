import server/scenarios { anonymous }
import ./scenes { answers_it, asks, earns, log_in, sign_up, upvotes, with_server }

test "five upvotes make a member experienced, and ten in a topic give authority" with scenarios {
  with_server(() => {
    (ann, moderator) = (sign_up("ann"), log_in("mod"))
    for points in 1..=10 {
      profile = "/members/{earns(ann, moderator, 1, "go")}"
      member = anonymous().get(profile)
      expect member.int_at("reputation") == points
      expect member.json_at("is_experienced") == "{points >= 5}"
      expect anonymous().get("{profile}/topics").json_at("items.0.has_authority")
        == "{points >= 10}"
    }

    topics = anonymous().get("/members/{earns(ann, moderator, 1, "rust")}/topics")
    expect topics.json_at("items.1") == `{"tag":"rust","score":1,"has_authority":false}`
  })
}

test "an upvote is given once, by someone else who has a record" with scenarios {
  with_server(() => {
    (ann, bo, moderator) = (sign_up("ann"), sign_up("bo"), log_in("mod"))
    question = asks(ann)
    (anns, bos) = (answers_it(ann, question), answers_it(bo, question))
    expect upvotes(bo, anns) == 403
    expect upvotes(moderator, bos) == 204
    expect upvotes(bo, bos) == 403
    expect upvotes(bo, anns) == 204
    expect upvotes(bo, anns) == 409
    expect anonymous().get("/questions/{question}/answers").int_at("items.0.upvotes") == 1
  })
}
