import server/scenarios { anonymous }
import ./fixtures { forum }
import ./scenes {
  answers_it, answers_to, asks, earns, log_in, record, refusal, restart, reviewer, sign_up, upvotes,
  with_server,
}

test "five upvotes make a member experienced, and ten in a topic give authority" with scenarios {
  with_server(() => {
    (ann, moderator) = (sign_up("ann"), log_in("mod"))
    for points in 1..=10 {
      profile = "/members/{earns(ann, moderator, 1, "go")}"
      member = anonymous().get(profile)
      expect member.int_at("reputation") == points
      expect member.json_at("is_experienced") == "{points >= 5}"
      expect anonymous().get("{profile}/topics").json_at("items.0.has_authority")
        == "{points >= 10}"
    }

    topics = anonymous().get("/members/{earns(ann, moderator, 1, "rust")}/topics")
    expect topics.json_at("items.1") == `{"tag":"rust","score":1,"has_authority":false}`
  })
}

test "an upvote is given once, by someone else who has a record" with scenarios {
  with_server(() => {
    (ann, bo, moderator) = (sign_up("ann"), sign_up("bo"), log_in("mod"))
    question = asks(ann)
    (anns, bos) = (answers_it(ann, question), answers_it(bo, question))
    expect upvotes(bo, anns).status() == 403
    expect upvotes(moderator, bos).status() == 204
    expect upvotes(bo, bos).status() == 403
    expect upvotes(bo, anns).status() == 204
    expect upvotes(bo, anns).status() == 409
    expect answers_to(question).int_at("items.0.upvotes") == 1
  })
}

test "an upvote from someone who isn't yet a reviewer shows, and never earns anything"
    with scenarios {
  with_server(() => {
    (mal, pup, moderator) = (reviewer("mal", 1), sign_up("pup"), log_in("mod"))
    question = asks(moderator)
    for _ in 0..10 {
      expect upvotes(mal, answers_it(pup, question)).status() == 204
    }

    listed = answers_to(question)
    for i in 0..10 { expect listed.int_at("items.{i}.upvotes") == 1 }
    pups_id = listed.text_at("items.0.author")
    expect record(pups_id) == "0"
    expect refusal(upvotes(pup, answers_it(mal, question))) == "403 no_reputation"

    expect record(earns(mal, moderator, 4, "go")) == "5 go=5"
    expect record(pups_id) == "0"
  })
}

test "one reviewer's upvotes earn a member 2 reputation at most, and 2 points in each tag"
    with scenarios {
  with_server(() => {
    (bo, cy, di) = (reviewer("bo"), reviewer("cy"), reviewer("di"))
    (ann, moderator) = (sign_up("ann"), log_in("mod"))
    (go, rust) = (asks(moderator), asks(moderator, "rust"))
    anns = [go, go, go, rust].map(question => answers_it(ann, question))
    id = answers_to(go).text_at("items.0.author")
    for answer in anns { expect upvotes(bo, answer).status() == 204 }
    expect record(id) == "2 go=2 rust=1"
    for answer in anns { expect upvotes(cy, answer).status() == 204 }
    expect record(id) == "4 go=4 rust=2" and ann.post("/reviews", "").status() == 403

    restart()
    expect upvotes(bo, answers_it(ann, go)).status() == 204 and record(id) == "4 go=4 rust=2"
    expect upvotes(di, anns[0]).status() == 204
    expect record(id) == "5 go=5 rust=2" and ann.post("/reviews", "").status() == 204
    for answer in anns[..3] { expect upvotes(moderator, answer).status() == 204 }
    expect record(id) == "8 go=8 rust=2"
  })
}

type Giver = r1 | r2 | r3 | r4 | suspended | novice
type Topics = go | rust | both

test "without a moderator, it takes three reviewers to make one, and five to give authority" (
  gifts: [(Giver, Topics); 40],
) {
  var state = forum(), backers = Set<Giver>()
  for (member, reputation) in [("r4", 5), ("suspended", 5), ("novice", 4)] {
    state.reputations.put(member, reputation)
  }

  state.reviewers.put("suspended", state.Reviewer { suspended_until: Moment.epoch() + 24h })
  for topics in Topics.all {
    tags: List<state.Tag> = if topics is :both { ["go", "rust"] } else { [topics.name] }
    state.questions.insert(topics.name, state.Question { ..state.question("a"), tags })
  }

  for i, (giver, topics) in gifts {
    state.answers.insert((topics.name, "{i}"), state.Answer { author: "pup", body: "So." })
    upvote(edit state, saved_state.fake_tx(giver.name, Moment.epoch()), topics.name, "{i}")
    if giver is not :novice { backers.add(giver) }
    expect backers.size >= 3 or not access.is_experienced(state, "pup")
    expect backers.size >= 5
      or not ["go", "rust"].any(tag => access.has_authority(state, "pup", tag))
    expect state.reputation("pup") >= backers.size
  }
}
