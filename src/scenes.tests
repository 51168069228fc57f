// Helpers for the tests that run the real server on a simulated network, disk and clock.
import json
import server/scenarios { Reply, TestClient, anonymous, as_user, kill, start, wait }
import ./main
import ./tally { Verdict }

// This server deals no checks, so a test knows which case comes next.
pub fn with_server(scene: fn()) { with_checks(0, scene) }

pub fn with_checks(percent: Int, scene: fn()) { with_settings(["CHECK_PERCENT={percent}"], scene) }

pub fn with_settings(settings: List<Text>, scene: fn()) {
  moderator: List<Text> = ["MODERATOR_NAME=mod", "MODERATOR_PASSWORD=mod password"]
  scenarios.run(main.main, settings: moderator + settings, scene)
}

pub fn restart() {
  kill()
  start([])
}

// A long wait moves the clock in jumps, and can end just short.
pub fn wait_until(moment: Moment) {
  while Clock.now() < moment { wait(moment - Clock.now()) }
}

// A refusal's status and code, as in "409 last_tag".
pub fn refusal(reply: Reply) -> Text { "{reply.status()} {reply.text_at("error")}" }

pub fn time_at(reply: Reply, field: Str) -> Moment { json.decode<Moment>(reply.json_at(field)) }

pub fn sign_up(name: Str) -> TestClient {
  as_user(name).with_login(anonymous().post("/join", "name={name}&password={name}+password", :form))
}

pub fn log_in(name: Str) -> TestClient {
  as_user(name)
    .with_login(anonymous().post("/login", "name={name}&password={name}+password", :form))
}

pub fn question_json(title: Str, tags: List<Text>, body: Str = "It fails.") -> Text {
  json.object().put("title", title).put("body", body).put("tags", tags).finish()
}

// Returns the new question's id.
pub fn asks(
  author: TestClient,
  tag: Str = "go",
  title: Str = "Why?",
  body: Str = "It fails.",
) -> Text {
  author.post("/questions", question_json(title, [tag], body)).text_at("id")
}

pub fn edits(author: TestClient, question: Str, body: Str) -> Reply {
  author.put("/questions/{question}", json.object().put("title", "Why?").put("body", body).finish())
}

pub fn adds(editor: TestClient, id: Str, tag: Str) -> Reply {
  editor.post("/questions/{id}/tags", json.object().put("tag", tag).finish())
}

pub fn removes(editor: TestClient, id: Str, tag: Str) -> Reply {
  editor.delete("/questions/{id}/tags/{tag}")
}

pub fn posts_answer(author: TestClient, question: Str, body: Str = "Try this.") -> Reply {
  author.post("/questions/{question}/answers", json.object().put("body", body).finish())
}

// Where an answer is to be found.
pub data Posted { question: Text, id: Text }

fn Posted.path(self) -> Text { "/questions/{@question}/answers/{@id}" }

// The same answer's address on another question.
pub fn Posted.on(self, question: Str) -> Posted { Posted { question, id: @id } }

pub fn answers_it(author: TestClient, question: Str, body: Str = "Try this.") -> Posted {
  Posted { question, id: posts_answer(author, question, body).text_at("id") }
}

pub fn answers_to(question: Str) -> Reply { anonymous().get("/questions/{question}/answers") }

pub fn replaces(member: TestClient, answer: Posted, body: Str) -> Reply {
  member.put(answer.path(), json.object().put("body", body).finish())
}

pub fn deletes(member: TestClient, answer: Posted) -> Reply { member.delete(answer.path()) }

pub fn moves(member: TestClient, answer: Posted) -> Reply {
  member.post("{answer.path()}/move", "")
}

pub fn upvotes(voter: TestClient, answer: Posted) -> Reply {
  voter.post("{answer.path()}/upvotes", "")
}

// Earns a member some points in a topic, and returns their id.
pub fn earns(member: TestClient, moderator: TestClient, points: Int, tag: Str) -> Text {
  question = asks(moderator, tag)
  for _ in 0..points {
    expect upvotes(moderator, answers_it(member, question)).status() == 204
  }

  answers_to(question).text_at("items.0.author")
}

// A member's reputation, and then their points in each topic, as in "2 go=2 rust=1".
pub fn record(id: Str) -> Text {
  var text = anonymous().get("/members/{id}").json_at("reputation")
  topics = anonymous().get("/members/{id}/topics")
  for i in 0..topics.int_at("items.size") {
    text.add(" {topics.text_at("items.{i}.tag")}={topics.int_at("items.{i}.score")}")
  }

  text
}

// Signs up a member who has this many points in "go".
pub fn reviewer(name: Str, points: Int = 5) -> TestClient {
  member = sign_up(name)
  _ = earns(member, log_in("mod"), points, "go")
  member
}

pub fn flags(member: TestClient, question: Str, reason: Verdict) -> Reply {
  member.post("/questions/{question}/flags", json.encode(reason))
}

pub fn question_at(id: Str) -> Reply { anonymous().get("/questions/{id}") }

pub fn cases_of(question: Str) -> Reply { anonymous().get("/questions/{question}/cases") }

// The revisions that were voted on in one of a question's cases, counting from its newest.
pub fn revisions_voted_on(question: Str, case: Int) -> List<Int> {
  (cases, path) = (cases_of(question), "items.{case}.votes")
  List.filled_by(cases.int_at("{path}.size"), i => cases.int_at("{path}.{i}.revision"))
}

pub fn status_of(question: Str) -> Verdict {
  json.decode<Verdict>(question_at(question).json_at("status"))
}

// Signs up reviewers whose votes each weigh 1.
pub fn panel(size: Int) -> List<TestClient> { List.filled_by(size, i => reviewer("judge{i}")) }

// Returns the path of the review that the member is dealt.
pub fn dealt(member: TestClient) -> Text { "/reviews/{member.post("/reviews", "").text_at("id")}" }

pub fn votes(member: TestClient, review: Str, verdict: Verdict) -> Reply {
  member.post("{review}/vote", json.encode(verdict))
}

// Has each member vote this way on their next case.
pub fn settles(judges: [TestClient], verdict: Verdict) {
  for judge in judges { expect votes(judge, dealt(judge), verdict).status() == 204 }
}

// Bo, Cy, Di and Eve are reviewers of weight 1. Ann, who is new, has asked A, B and W, each tagged
// go, and has answered B with X.
pub data Town {
  moderator: TestClient,
  ann: TestClient,
  bo: TestClient,
  cy: TestClient,
  di: TestClient,
  eve: TestClient,
  eves_id: Text,
  a: Text,
  b: Text,
  w: Text,
  x: Posted,
}

pub fn with_town(check_percent: Int, play: fn(Town)) {
  with_checks(check_percent, () => {
    (moderator, ann, eve) = (log_in("mod"), sign_up("ann"), sign_up("eve"))
    (bo, cy, di) = (reviewer("bo"), reviewer("cy"), reviewer("di"))
    eves_id = earns(eve, moderator, 5, "go")
    (a, b, w) = (asks(ann, title: "A"), asks(ann, title: "B"), asks(ann, title: "W"))
    play(Town { moderator, ann, bo, cy, di, eve, eves_id, a, b, w, x: answers_it(ann, b) })
  })
}

// The three reviewers who settle the town's cases.
pub fn Town.judges(self) -> List<TestClient> { [@bo, @cy, @di] }

// The moderator flags the question, and the judges vote for that reason.
pub fn Town.close(self, question: Str, reason: Verdict) {
  expect flags(@moderator, question, reason).status() == 204
  settles(@judges(), reason)
}

pub fn Town.eves_passes(self) -> Text {
  @moderator.get("/members/{@eves_id}/checks").json_at("recent_passes")
}
