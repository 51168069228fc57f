// These tests break each rule in `State.rules` on purpose. The routes never do, so nothing else
// would notice if a rule were weakened or removed.
import error
import ./fixtures { copy_of, force_status, forum }
import ./tags

// Returns the name or message of the rule that Ann would break by this edit, or "" if there's none.
// It starts from a forum in which "a" is a duplicate of "b".
fn broken_by(make_edit: fn(edit State)) -> Text {
  var before = forum()
  force_status(edit before, "a", copy_of("b"))
  broken_from(before, "ann", make_edit)
}

fn broken_from(before: State, member: Str, make_edit: fn(edit State) fails error.Error) -> Text {
  var after = copy before, tx = saved_state.fake_tx(member, Moment.epoch())
  make_edit(edit after)
  saved_state.run_rules(before, after, edit tx)
  tx.broken_rule?.text() else ""
}

test "a link can't make a loop, or end without an answer" {
  for (id, original) in [("b", "a"), ("c", "c"), ("c", "bare"), ("c", "missing")] {
    expect broken_by(state => force_status(edit state, id, copy_of(original)))
      == "a new link goes to an answered question that isn't a duplicate"
  }

  expect broken_by(state => state.answers.remove(("b", "1"))) == "an original keeps an answer"
  expect broken_by(state => state.answers.remove(("a", "1"))) == ""
}

test "a tag can't be added without a record" {
  expect broken_by(state => { _ = state.questions.update("a", row => row.tags.push("c")) })
    == "whoever adds a tag is recorded"
}

test "the record of an added tag can't be removed" {
  var before = State {}, tx = saved_state.fake_tx("ann", Moment.epoch())
  before.added_tags.put(("ann", "a", "go"), Moment.epoch())
  saved_state.run_rules(before, State {}, edit tx)
  expect tx.broken_rule?.text() == "who added a tag is never forgotten"
}

fn add_answers(edit state: State, count: Int) {
  for i in 0..count {
    state.answers.insert(("c", "x{i}"), Answer { author: "ann", body: "So." })
  }
}

test "a closed question can lose an answer, but not gain one" {
  answer = Answer { author: "ann", body: "So." }
  expect broken_by(state => state.answers.insert(("a", "2"), answer))
    == "a closed question gains no answer"
  expect broken_by(state => state.answers.insert(("b", "2"), answer)) == ""
  expect broken_by(state => state.answers.remove(("a", "1"))) == ""
}

test "an answer can't be edited by someone else, change hands, or take a score with it" {
  rule = "only its author edits an answer, and no score changes"
  (editor, author) = (each("bo", "ann"), each("bo", "ann"))
  is_upvoted = each(false, true)
  broken = broken_from(forum(), editor, state => {
    state.answers.put(("a", "1"), Answer { author, body: "New." })
    if is_upvoted { state.upvotes.put(("1", "r1"), Moment.epoch()) }
  })

  expect broken == if editor == "bo" and author == "bo" and not is_upvoted { "" } else { rule }
}

test "a member has at most 10,000 answers" {
  expect broken_by(state => add_answers(edit state, 10_000)) == ""
  expect broken_by(state => add_answers(edit state, 10_001)) == "You have too many answers."
}

fn add_questions(edit state: State, author: Str, count: Int) {
  for i in 0..count {
    state.questions.insert("{author} {i}", Question {
      author,
      title: "Why?",
      body: "Hm.",
      tags: [],
    })
  }
}

test "a member has at most 10,000 questions, however many others have" {
  var before = State {}
  add_questions(edit before, "bo", 10_000)
  expect broken_from(before, "ann", state => add_questions(edit state, "ann", 10_000)) == ""
  expect broken_from(before, "ann", state => add_questions(edit state, "ann", 10_001))
    == "You have too many questions."
}

test "a member adds at most 100,000 tags, counting those that were removed" {
  set_time_limit(120s)
  var state = forum(), tx = saved_state.fake_tx("r1", Moment.epoch())
  for i in 0..99_999 { state.added_tags.put(("r1", "b", "t{i}"), Moment.epoch()) }
  expect broken_from(state, "r1", draft => tags.add(edit draft, tx, "a", "last")) == ""

  tags.add(edit state, tx, "a", "last")
  tags.remove(edit state, "r1", "a", "last")
  expect broken_from(state, "r1", draft => tags.add(edit draft, tx, "a", "more"))
    == "You have added too many tags."

  // A tag that they've added there before takes no more room, and others have their own quota.
  expect broken_from(state, "r1", draft => tags.add(edit draft, tx, "a", "last")) == ""
  other = saved_state.fake_tx("r2", Moment.epoch())
  expect broken_from(state, "r2", draft => tags.add(edit draft, other, "a", "more")) == ""
}

test "a question can't be closed or reopened without votes" {
  rule = "only the votes on a case change a question's state"
  expect broken_by(state => force_status(edit state, "c", :unclear)) == rule
  expect broken_by(state => force_status(edit state, "a", :open)) == rule
  expect broken_by(state => state.questions.remove("b")) == rule
}

fn vote(voter: Str, weight: tally.Weight = 1, verdict: Verdict = :unclear) -> Vote {
  Vote { voter, weight, verdict }
}

// Adds case "1", on question "c".
fn add_case(edit state: State, votes: List<Vote>) {
  case = Case {
    question: "c",
    author: "ann",
    purpose: :close,
    opened_at: Moment.epoch(),
    reasons: [],
    votes,
    number: 0,
  }

  state.cases.insert("1", case)
}

// A forum in which case "1" has these votes, and this member holds a review of it.
fn reviewing(member: Str, votes: List<Vote> = []) -> State {
  var state = forum()
  add_case(edit state, votes)
  state.reviewers.put(member, Reviewer { held: Review { id: "1", case: "1", is_check: false } })
  state
}

fn edit_case(edit state: State, make_edit: fn(edit Case)) {
  expect state.cases.update("1", make_edit)
}

fn broken_by_vote(before: State, member: Str, new: Vote) -> Text {
  broken_from(before, member, state => edit_case(edit state, case => case.votes.push(new)))
}

test "a case can't hold two votes by one member, or one by the author" {
  rule = "nobody votes twice, or on their own question"
  expect broken_by_vote(reviewing("r2", [vote("r1")]), "r2", vote("r2")) == ""
  expect broken_by_vote(reviewing("r1", [vote("r1")]), "r1", vote("r1")) == rule
  expect broken_by_vote(reviewing("ann"), "ann", vote("ann")) == rule
}

const genuine = "a vote is cast by its reviewer, at their weight"

test "a vote can't be stored with more or less weight than its voter has" {
  (member, due) = each(("novice", 0), ("r1", 1), ("expert", 2), ("tagger", 1))
  var before = reviewing(member)
  before.reputations.put("novice", 4)
  before.topic_scores.put(("r1", "go"), 9)
  before.reputations.put("tagger", 10)
  before.topic_scores.put(("tagger", "go"), 10)
  before.added_tags.put(("tagger", "c", "go"), Moment.epoch())

  weight: tally.Weight = each(1, 2)
  expect broken_by_vote(before, member, vote(member, weight))
    == if weight == due { "" } else { genuine }
}

test "a vote can't be cast for someone else, or without a real review of its case" {
  expect broken_by_vote(reviewing("r1"), "r1", vote("r2")) == genuine
  expect broken_by_vote(reviewing("r1"), "r2", vote("r1")) == genuine
  expect broken_by_vote(reviewing("r1"), "r2", vote("r2")) == genuine
  expect broken_from(forum(), "r1", state => add_case(edit state, [vote("r1")])) == genuine
  for (case, is_check) in [("2", false), ("1", true)] {
    var before = reviewing("r1")
    before.reviewers.put("r1", Reviewer { held: Review { id: "1", case, is_check } })
    expect broken_by_vote(before, "r1", vote("r1")) == genuine
  }
}

test "a vote can't be stored on any revision but its review's, or moved to another" {
  expect broken_by_vote(reviewing("r1"), "r1", Vote { ..vote("r1"), revision: 2 }) == genuine
  expect broken_by_recount(vote("r1"), [Vote { ..vote("r1"), revision: 2 }]) == genuine
}

test "a review can only be moved by its holder, and to the current revision" {
  var before = reviewing("r1")
  expect before.questions.update("c", question => { question.revision = 3 })
  (member, revision) = (each("r1", "ann"), each(2, 3, 4))
  held = Review { id: "1", case: "1", is_check: false, revision }
  broken = broken_from(before, member, state => state.reviewers.put("r1", Reviewer { held }))
  rule = "a review is shown to its holder, on the current revision"
  expect broken == if member == "r1" and revision == 3 { "" } else { rule }
}

test "a vote or a review can't be recorded as shown more reasons than it was" {
  inflated = Vote { ..vote("r1"), reasons_shown: 1 }
  expect broken_by_vote(reviewing("r1"), "r1", inflated) == genuine
  expect broken_by_recount(vote("r1"), [inflated]) == genuine

  held = Review { id: "1", case: "1", is_check: false, reasons_shown: 1 }
  expect broken_from(reviewing("r1"), "r1", state => state.reviewers.put("r1", Reviewer { held }))
    == "a review is shown to its holder, on the current revision"
}

// Here "a" has been closed as a duplicate of "b" since the earlier vote was cast.
fn broken_by_recount(earlier: Vote, later: List<Vote>) -> Text {
  var before = reviewing("r2", [earlier])
  force_status(edit before, "a", copy_of("b"))
  broken_from(before, "r2", state => edit_case(edit state, case => { case.votes = later }))
}

const kept = "a case keeps its votes, and is final once it ends"

test "a vote can't be changed or dropped, unless its original is a duplicate or unanswered" {
  expect broken_by_recount(vote("r1"), [vote("r1", 2)]) == genuine
  expect broken_by_recount(vote("r1"), [vote("r1", 1, :open)]) == genuine
  expect broken_by_recount(vote("r1"), []) == kept

  for_a = vote("r1", 1, copy_of("a"))
  expect broken_by_recount(for_a, [vote("r1")]) == genuine
  expect broken_by_recount(for_a, [vote("r1", 1, copy_of("b"))]) == ""
  expect broken_by_recount(for_a, []) == ""
  expect broken_by_recount(vote("r1", 1, copy_of("bare")), []) == ""

  for_b = vote("r1", 1, copy_of("b"))
  expect broken_by_recount(for_b, [for_a]) == kept
  expect broken_by_recount(for_b, []) == kept
}

test "a case can't be removed, moved or taken up again" {
  var before = reviewing("r1")
  expect broken_from(before, "r1", state => state.cases.remove("1")) == kept
  expect broken_from(before, "r1", state => edit_case(edit state, case => { case.question = "a" }))
    == kept

  edit_case(edit before, case => { case.outcome = each(Outcome.expired, :settled(:open)) })
  expect broken_by_vote(before, "r1", vote("r1")) == kept
}

fn broken_by_expiry(before: State) -> Text {
  broken_from(before, "ann", state => edit_case(edit state, case => { case.outcome = :expired }))
}

test "a case can't expire until 14 days after it's first dealt, or be backdated" {
  rule = "a case only expires 14 days after a deal"
  age = each(0s, 24h * 14 - 1ms, 24h * 14)
  opened_at = Moment.epoch() - age
  var before = reviewing("r1", [vote("r2")])
  edit_case(edit before, case => { case.opened_at = opened_at })
  before.dealt.put(("r2", "another case"), opened_at)
  expect broken_by_expiry(before) == rule

  before.dealt.put(("r1", "1"), Moment.epoch())
  before.dealt.put(("r2", "1"), opened_at)
  expect broken_by_expiry(before) == if age == 24h * 14 { "" } else { rule }

  for start in [forum(), reviewing("r1")] {
    broken = broken_from(start, "ann", state => {
      state.cases.put("1", Case { ..before.case("1"), votes: [] })
    })

    expect broken == if age == 0s { "" } else { rule }
  }
}

test "a deal can't be backdated or removed" {
  rule = "a deal is never backdated or removed"
  now = Moment.epoch()
  var before = forum()
  before.dealt.put(("r2", "1"), now)
  expect broken_from(before, "r1", state => state.dealt.put(("r1", "1"), now)) == ""
  expect broken_from(before, "r1", state => state.dealt.put(("r1", "1"), now - 1ms)) == rule
  expect broken_from(before, "r2", state => state.dealt.remove(("r2", "1"))) == rule
}

// Has r3 add the last of these votes, and gives the case and its question this outcome and status.
fn broken_by_count(votes: List<Vote>, outcome: Outcome, status: Verdict) -> Text {
  broken_from(reviewing("r3", votes.filter(cast => cast.voter != "r3")), "r3", state => {
    edit_case(edit state, case => { case = Case { ..case, votes, outcome } })
    force_status(edit state, "c", status)
  })
}

const counted = "a case is settled as its votes decide"

test "a case can't be settled for any verdict but the one that its votes decide" {
  (a, b) = (copy_of("a"), copy_of("b"))
  counts: List<(List<Vote>, Verdict?)> = [
    ([vote("r3")], none),
    ([vote("expert", 2, :open), vote("r1"), vote("r3")], none),
    ([vote("expert", 2, :open), vote("r1"), vote("r3", 1, :open)], :open),
    ([vote("expert", 2, :off_topic), vote("r3")], :off_topic),
    ([vote("r1", 1, :off_topic), vote("r2"), vote("r3", 1, b)], b),
    ([vote("r1", 1, b), vote("expert", 2), vote("r3", 1, a)], a),
    ([vote("r1", 1, :off_topic), vote("expert", 2), vote("r3", 1, :off_topic)], :unclear),
    ([vote("expert", 2, b), vote("r3", 1, a)], b),
  ]

  for (votes, decided) in counts {
    expect broken_by_count(votes, :pending, :open) == if decided is none { "" } else { counted }
    for verdict in [Verdict.open, :unclear, :off_topic, a, b] {
      expect broken_by_count(votes, :settled(verdict), verdict)
        == if decided == some(verdict) { "" } else { counted }
    }
  }
}

test "a question has the status that its case was settled for" {
  votes: List<Vote> = [vote("expert", 2), vote("r3")]
  rule = "only the votes on a case change a question's state"
  expect broken_by_count(votes, :settled(:unclear), :open) == counted
  expect broken_by_count(votes, :settled(:unclear), :off_topic) == rule
  expect broken_by_count(votes, :pending, :unclear) == rule
}

// Has r3 close "c" on its second revision, after an expert's vote on its first.
fn broken_by_closing(before: State, closed_revision: Int, next_case: Purpose?) -> Text {
  broken_from(before, "r3", state => {
    edit_case(edit state, case => {
      case.votes.push(Vote { ..vote("r3"), revision: 2 })
      case.outcome = :settled(:unclear)
    })

    state.questions.put("c", Question { ..state.question("c"), status: :unclear, closed_revision })
    if next_case is some(purpose) {
      state.cases.insert("2", Case { ..before.case("1"), purpose, votes: [], number: 1 })
    }
  })
}

test "a vote on older text can't close a question unnoticed, or without a second hearing" {
  rule = "a vote against older text earns a second hearing"
  var before = reviewing("r3", [vote("expert", 2)])
  expect before.questions.update("c", question => { question.revision = 2 })
  held = Review { id: "1", case: "1", is_check: false, revision: 2 }
  before.reviewers.put("r3", Reviewer { held })
  expect broken_by_closing(before, 1, :reopen) == ""
  expect broken_by_closing(before, 1, none) == rule and broken_by_closing(before, 1, :close) == rule
  for wrong in [0, 2] { expect broken_by_closing(before, wrong, :reopen) == rule }

  age = each(24h * 30 - 1ms, 24h * 30)
  tries: List<Moment> = [Moment.epoch() - age, Moment.epoch()]
  expect before.questions.update("c", question => { question.tries = tries })
  expect broken_by_closing(before, 1, none) == if age < 24h * 30 { "" } else { rule }
}

test "a case's reasons can't be dropped or reordered, and its number can't be changed or skipped" {
  var before = reviewing("r1")
  edit_case(edit before, case => { case.reasons = [:unclear, :off_topic] })
  (pending, rule) = (before.case("1"), "a case keeps its number and its reasons")
  attempts: List<(Text, Case, Text)> = [
    ("1", Case { ..pending, reasons: [:unclear, :off_topic, copy_of("a")] }, ""),
    ("1", Case { ..pending, reasons: [:unclear] }, rule),
    ("1", Case { ..pending, reasons: [:off_topic, :unclear] }, rule),
    ("1", Case { ..pending, number: none }, rule),
    ("2", Case { ..pending, question: "a", number: 1 }, ""),
    ("2", Case { ..pending, question: "a", number: each<Int?>(none, 2) }, rule),
  ]

  for (id, case, broken) in attempts {
    expect broken_from(before, "ann", state => state.cases.put(id, case)) == broken
  }
}

test "a case can't expire or be settled as open without passing on an unseen reason" {
  (outcome, reasons_shown) = (each(Outcome.expired, :settled(:open)), each(1, 2))
  var before = reviewing("r3", [Vote { ..vote("expert", 2, :open), reasons_shown }])
  edit_case(edit before, case => { case.reasons = [:unclear, :off_topic] })
  before.dealt.put(("expert", "1"), Moment.epoch() - 24h * 14)
  next: (Text, Verdict)? = each(none, ("c", :off_topic), ("c", :unclear), ("a", :off_topic))
  broken = broken_from(before, "r3", state => {
    edit_case(edit state, case => {
      if outcome is not :expired { case.votes.push(vote("r3", 1, :open)) }
      case.outcome = outcome
    })

    if next is some((question, reason)) {
      fresh = Case { ..before.case("1"), question, reasons: [reason], votes: [], number: 1 }
      state.cases.insert("2", fresh)
    }
  })

  rule = "an unseen reason goes on to a fresh case"
  expect broken == if reasons_shown == 2 or next == ("c", :off_topic) { "" } else { rule }
}

test "a reviewer's record only changes as they hand in a check that's in the pool" {
  (member, is_check, is_vetted) = (each("r1", "ann"), each(true, false), each(true, false))
  case = each("1", "2")
  var before = reviewing("r1")
  before.reviewers.put("r1", Reviewer { held: Review { id: "1", case: "1", is_check } })
  before.checks.put("c", Check { case, verdict: :open, lot: 0, is_vetted })
  marked = each(Reviewer { recent_passes: [false] }, Reviewer { suspended_until: Moment.epoch() })
  is_due = member == "r1" and is_check and is_vetted and case == "1"
  expect broken_from(before, member, state => state.reviewers.put("r1", marked))
    == if is_due { "" } else { "only a check from the pool is marked" }
}

type Flaw = no_flaw | pending | too_old | unseen_reason | unanswered | duplicate | answered_late

test "a case can't join the pool unless its voters saw each reason, and could vote for it" {
  var before = reviewing("r1", [Vote { ..vote("r2"), reasons_shown: 1 }])
  edit_case(edit before, case => {
    case = Case { ..case, reasons: [copy_of("b")], outcome: :settled(:open) }
  })

  flaw = each(Flaw.all)
  match flaw {
    :no_flaw => before.fit_since.put("b", 0)
    :pending => edit_case(edit before, case => { case.outcome = :pending })
    :too_old => edit_case(edit before, case => { case.number = none })
    :unseen_reason => edit_case(edit before, case => case.reasons.push(:unclear))
    :unanswered => before.answers.remove(("b", "1"))
    :duplicate => force_status(edit before, "b", copy_of("c"))
    :answered_late => before.fit_since.put("b", 1)
  }

  pooled = Check { case: "1", verdict: :open, lot: 0, is_vetted: true }
  expect broken_from(before, "r1", state => state.checks.put("c", pooled))
    == if flaw is :no_flaw { "" } else { "a check's voters saw each reason, and could vote for it" }
}

test "a question can't become fit to be an original unrecorded, or be backdated" {
  rule = "it's recorded when a question becomes fit to be an original"
  var before = reviewing("r3", [vote("expert", 2, :open)])
  force_status(edit before, "c", copy_of("a"))
  before.fit_since.put("b", 1)
  (id, since) = (each("bare", "c"), each<Int?>(none, 0, 1))
  broken = broken_from(before, "r3", state => {
    if since is some(count) { state.fit_since.put(id, count) }
    if id == "bare" {
      state.answers.insert((id, "1"), Answer { author: "r3", body: "So." })
    } else {
      force_status(edit state, id, :open)
      edit_case(edit state, case => {
        case.votes.push(vote("r3", 1, :open))
        case.outcome = :settled(:open)
      })
    }
  })

  expect broken == if since == 1 { "" } else { rule }
  expect broken_from(before, "r3", state => state.fit_since.remove("b")) == rule
}

fn broken_by_try(earlier: List<Moment>, later: List<Moment>, starts_vote: Bool) -> Text {
  var before = forum()
  expect before.questions.update("c", question => { question.tries = earlier })
  broken_from(before, "ann", state => {
    expect state.questions.update("c", question => { question.tries = later })
    if starts_vote {
      add_case(edit state, [])
      edit_case(edit state, case => { case.purpose = :reopen })
    }
  })
}

test "a try can't be used without a vote, backdated, forgotten early or be the third" {
  rule = "a try starts a vote, and is one of two in 30 days"
  now = Moment.epoch()
  (spent, recent) = (now - 24h * 30, now - 24h * 30 + 1ms)
  expect broken_by_try([spent, recent], [recent, now], true) == ""
  expect broken_by_try([], [now], false) == rule
  expect broken_by_try([], [recent], true) == rule
  expect broken_by_try([recent], [now], true) == rule
  expect broken_by_try([recent, recent], [recent, recent, now], true) == rule
}

test "a change that handles a check can't touch a case" {
  is_check = each(true, false)
  broken = broken_by(state => {
    state.reviewers.put("ann", Reviewer { held: Review { id: "1", case: "1", is_check } })
    add_case(edit state, [])
  })

  expect broken == if is_check { "a check changes no question or case" } else { "" }
}

// Has r1 change Pup's reputation, or else points, from 1, and a count of what Pup was given.
fn broken_by_gift(r1_has: Int, in_topic: Bool, score: Int, giver: Str, given: Int) -> Text {
  var before = forum()
  before.reputations.put("r1", r1_has)
  set_gift(edit before, in_topic, 1, giver, 1)
  broken_from(before, "r1", state => set_gift(edit state, in_topic, score, giver, given))
}

fn set_gift(edit state: State, in_topic: Bool, score: Int, giver: Str, given: Int) {
  if in_topic {
    state.topic_scores.put(("pup", "go"), score)
    state.points_given.put((giver, "pup", "go"), given)
  } else {
    state.reputations.put("pup", score)
    state.reputation_given.put((giver, "pup"), given)
  }
}

test "a point can't be given by a novice, past a cap or uncounted, and a count can't be reset" {
  rule = "points come from reviewers, two from each at most"
  in_topic = each(false, true)
  expect broken_by_gift(5, in_topic, 2, "r1", 2) == ""
  expect broken_by_gift(4, in_topic, 2, "r1", 2) == rule
  expect broken_by_gift(5, in_topic, 3, "r1", 3) == rule
  expect broken_by_gift(5, in_topic, 2, "r1", 1) == rule
  expect broken_by_gift(5, in_topic, 1, "r1", 0) == rule
  expect broken_by_gift(5, in_topic, 1, "r2", 2) == rule
}

test "a flag can't be stored without reputation, as the day's 21st, or so as to escape the count" {
  rule = "a flag takes reputation, and is one of 20 a day"
  now = Moment.epoch()
  var before = forum()
  for i in 0..20 {
    before.flags.put(("r1", "{i}"), now - 24h + 1ms)
    before.flags.put(("r2", "{i}"), now - 24h + 1ms * i)
  }

  expect broken_from(before, "r2", state => state.flags.put(("r2", "a"), now)) == ""
  expect broken_from(before, "r1", state => state.flags.put(("r1", "a"), now)) == rule
  expect broken_from(before, "bo", state => state.flags.put(("bo", "a"), now)) == rule
  expect broken_from(before, "r1", state => state.flags.put(("r2", "a"), now)) == rule
  expect broken_from(before, "r3", state => state.flags.put(("r3", "a"), now - 24h)) == rule
  expect broken_from(before, "r1", state => state.flags.put(("r1", "0"), now)) == rule
  expect broken_from(before, "r1", state => state.flags.remove(("r1", "0"))) == rule
}

// Has Ann give "a" this body and number, and save this as its first revision.
fn broken_by_edit(body: Body, revision: Int, saved: Revision?) -> Text {
  broken_by(state => {
    state.questions.put("a", Question { ..state.question("a"), body, revision })
    if saved is some(text) { state.past_revisions.put(("a", 1), text) }
  })
}

test "a revision can't be changed, lost or skipped" {
  rule = "a revision never changes"
  first = Revision { title: "Why?", body: "Hm.", at: none }
  expect broken_by_edit("two", 2, first) == ""
  expect broken_by_edit("two", 1, first) == rule and broken_by_edit("two", 3, first) == rule
  expect broken_by_edit("two", 2, none) == rule

  var before = forum()
  before.past_revisions.put(("a", 1), first)
  expect broken_from(before, "ann", state => state.past_revisions.remove(("a", 1))) == rule
  for other in [
    Revision { ..first, title: "How?" },
    Revision { ..first, body: "two" },
    Revision { ..first, at: Moment.epoch() },
  ] {
    expect broken_by_edit("two", 2, other) == rule
    expect broken_from(before, "ann", state => state.past_revisions.put(("a", 1), other)) == rule
    rewritten = Question {
      ..before.question("b"),
      title: other.title,
      body: other.body,
      edited_at: other.at,
    }

    expect broken_by(state => state.questions.put("b", rewritten)) == rule
  }
}
