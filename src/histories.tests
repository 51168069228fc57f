// Takes generated histories through both the service's functions and the model, and compares them.
import error
import json
import server/saved_state { Tx }
import ./access
import ./answers
import ./fake_store { FakeStore }
import ./fixtures { copy_of, first_answer }
import ./flagging
import ./model { Forum, Hand, moderator, Person, Post, Reply }
import ./questions
import ./reopening
import ./reviews
import ./standing
import ./state { Answer, Question, Reviewer, State }
import ./tags
import ./tally { Verdict }

type Id = a | b | c | d
type Member = r1 | r2 | r3 | r4 | expert | ann | mod
type Topic = go | rust
type Opinion = unclear | open | off_topic | same_as(Id)

type Step =
  | flag(Member, Id, Opinion)
  | flag_all(Member)
  | revise(Id)
  | resend(Id)
  | answer(Member, Id)
  | delete_answer(Id)
  | revise_answer(Id, other_than_author: Member?)
  | move_answer(Id)
  | upvote(Member, Id)
  | promote(giver: Member, receiver: Member, [Id; 3])
  | add_tag(Member, Id, Topic)
  | fill_tags(Member, Id)
  | remove_tag(Member, Id, Topic)
  | deal(Member, wants_check: Bool)
  | skip(Member)
  | vote(Member, Opinion)
  | review(Member, Opinion, wants_check: Bool)
  | three_review([Member; 3], Opinion)
  | wait_a_week

fn Opinion.verdict(self) -> Verdict {
  match self {
    :open => :open
    :unclear => :unclear
    :off_topic => :off_topic
    :same_as(id) => copy_of(id.name)
  }
}

data Pair { store: FakeStore, model: Forum }

// Some members are one upvote short of reviewing or of authority, and each has missed a check.
fn new_pair() -> Pair {
  var saved = State {}, model = Forum { posts: Map(), people: Map() }
  members = [
    ("r1", 9, 0),
    ("r2", 0, 9),
    ("r3", 5, 0),
    ("r4", 4, 0),
    ("expert", 10, 10),
    ("ann", 0, 0),
    (moderator, 0, 0),
  ]
  for (name, go, rust) in members {
    points = Map<Text, Int>.of_pairs([("go", go), ("rust", rust)])
    model.people[name] = Person { reputation: go + rust, points, passes: [false] }
    saved.reviewers.put(name, Reviewer { recent_passes: [false] })
    saved.reputations.put(name, go + rust)
    for tag, score in points { saved.topic_scores.put((name, tag), score) }
  }

  posts = [
    ("a", "ann", "go", "r1"),
    ("b", "ann", "rust", "r2"),
    ("c", "r3", "go", "r4"),
    ("d", "ann", "go", ""),
  ]
  for i, (id, author, tag, answerer) in posts {
    model.posts[id] = Post { author, tags: [tag], additions: [(author, tag)] }
    saved.questions.insert(id, Question { author, title: "Why?", body: "Hm.", tags: [tag] })
    saved.added_tags.put((author, id, tag), Moment.epoch())
    if answerer != "" {
      edit post = model.posts.get(id) else panic("it was just added")
      post.replies.push(Reply { author: answerer, posted_at: Moment.epoch() + 1ms * i })
      saved.answers.insert(first_answer(id), Answer { author: answerer, body: "So." })
    }
  }

  Pair { store: FakeStore { state: saved, moderator }, model }
}

// Makes the service's side of a step, and returns its status.
fn Pair.change(edit self, member: Str, make: fn(edit State, edit Tx) fails error.Error) -> Int {
  @model.watch_posts()
  @model.now += 1s  // The model has no ids, and tells by the time which answer came first.
  @store.now = @model.now
  @store.attempt(member, make).status
}

fn Pair.newest_answer(self, id: Id) -> (Text, Text) {
  (_, answer_id) =
    @store.state.answers.all().under(id.name).keys().last() else return ("missing", "ann")
  (answer_id, @store.state.answers.get((id.name, answer_id))?.author else "")
}

fn Pair.review_id(self, member: Member) -> Text {
  @store.state.reviewer(member.name).held?.id else "none"
}

fn Pair.hand(self, member: Member) -> Hand? {
  held = try @store.state.reviewer(member.name).held
  Hand { round: try @store.state.cases.all().keys().find(held.case), is_check: held.is_check }
}

data ClosedText { body: Text }
data SentReview is json.Json { body: Text, closed_text: ClosedText? }

fn Pair.deal(edit self, member: Member, wants_check: Bool) {
  was_free = @hand(member) is none
  rate = reviews.CheckRate { percent: if wants_check { 100 } else { 0 } }
  var reading: (Text, Text?)? = none
  status = @change(member.name, (draft, tx) => {
    reply = reviews.reply_to_deal(edit draft, edit tx, rate)
    if reply.status == 200 {
      review = json.decode<SentReview>(reply.bytes() else []) catch _ { panic("it isn't a review") }
      reading = (review.body, review.closed_text?.body)
    }
  })

  var drawn: Int? = none
  if was_free and wants_check and @hand(member) is some(hand) {
    if hand.is_check { drawn = hand.round }
    expect @model.draws(member.name).has(drawn)
  }

  expect status == @model.deal(member.name, drawn)
  expect status != 204 or reading == @model.reading(member.name)
}

fn Pair.revise(edit self, id: Id, body: state.Body) {
  status = @change(@store.state.question(id.name).author, (draft, tx) => {
    questions.revise(edit draft, edit tx, id.name, questions.NewText { title: "Why?", body })
  })

  expect status == @model.revise(id.name, body)
}

fn Pair.add_tag(edit self, member: Member, id: Id, tag: state.Tag) {
  status = @change(member.name, (draft, tx) => tags.add(edit draft, tx, id.name, tag))
  expect status == @model.add_tag(member.name, id.name, tag)
}

fn Pair.perform(edit self, step: Step) {
  match step {
    :flag(member, id, opinion) => {
      status = @change(
        member.name,
        (draft, tx) => flagging.flag(edit draft, edit tx, id.name, opinion.verdict()),
      )
      expect status == @model.flag(member.name, id.name, opinion.verdict())
    }
    :flag_all(member) => for id in Id.all { @perform(:flag(member, id, :unclear)) }
    :revise(id) => @revise(id, "Edited at {@model.now}.")
    :resend(id) => @revise(id, @store.state.question(id.name).body)
    :answer(member, id) => {
      status = @change(member.name, (draft, tx) => {
        _ = answers.add(edit draft, edit tx, id.name, "So.")
      })

      expect status == @model.answer(member.name, id.name)
    }
    :delete_answer(id) => {
      (answer, author) = @newest_answer(id)
      status = @change(author, (draft, _) => answers.remove(edit draft, author, id.name, answer))
      expect status == @model.delete_answer(id.name)
    }
    :revise_answer(id, other) => {
      (answer, author) = @newest_answer(id)
      member: Text = other?.name else author
      body: state.Body = "Edited at {@model.now}."
      status = @change(member, (draft, tx) => {
        _ = answers.revise(edit draft, tx, id.name, answer, body)
      })

      expect status == @model.revise_answer(member, id.name, body)
    }
    :move_answer(id) => {
      (answer, _) = @newest_answer(id)
      status = @change(moderator, (draft, _) => { _ = answers.move(edit draft, id.name, answer) })
      expect status == @model.move_answer(id.name)
    }
    :upvote(member, id) => {
      (answer, _) = @newest_answer(id)
      status = @change(member.name, (draft, tx) => standing.upvote(edit draft, tx, id.name, answer))
      expect status == @model.upvote(member.name, id.name)
    }
    :promote(giver, receiver, ids) => for id in ids {
      @perform(:answer(receiver, id))
      @perform(:upvote(giver, id))
    }
    :add_tag(member, id, topic) => @add_tag(member, id, topic.name)
    :fill_tags(member, id) => for i in 0..6 { @add_tag(member, id, "filler{i}") }
    :remove_tag(member, id, topic) => {
      status = @change(
        member.name,
        (draft, _) => tags.remove(edit draft, member.name, id.name, topic.name),
      )
      expect status == @model.remove_tag(member.name, id.name, topic.name)
    }
    :deal(member, wants_check) => @deal(member, wants_check)
    :skip(member) => {
      review = @review_id(member)
      status =
        @change(member.name, (draft, _) => { _ = reviews.hand_in(edit draft, member.name, review) })
      expect status == @model.skip(member.name)
    }
    :vote(member, opinion) => {
      review = @review_id(member)
      status = @change(
        member.name,
        (draft, tx) => reviews.vote(edit draft, edit tx, review, opinion.verdict()),
      )
      expect status == @model.vote(member.name, opinion.verdict())
    }
    :review(member, opinion, wants_check) => {
      @deal(member, wants_check)
      @perform(:vote(member, opinion))
    }
    :three_review(members, opinion) => for member in members {
      @perform(:review(member, opinion, false))
    }
    :wait_a_week => @model.now += 24h * 7
  }
}

fn Pair.expect_agreement(self) {
  expect @store.state.cases.all()
      .values()
      .map(it => (it.question, it.purpose, it.reasons, it.votes, it.outcome))
    == @model.rounds.map(it => (it.post, it.purpose, it.reasons, it.votes, it.outcome))

  for id, post in @model.posts {
    question = @store.state.question(id)
    expect question.status == post.status and question.tags.join(" ") == post.tags.join(" ")
    listed = @store.state.answers.all().under(id).to_list().map(((key, answer)) => {
      (answer.author, "{answer.body}", @store.state.upvotes.count_under(key.1))
    })

    expect listed == post.replies.map(reply => (reply.author, reply.body, reply.upvoters.size))
    past = @store.state.past_revisions.all().under(id).values().map(it => "{it.body}")
    expect past + [question.body] == post.bodies and question.revision == post.bodies.size
    expect post.status is :open or question.closed_revision == post.closed_revision
    expect reopening.next_reopen_at(question, @model.now) == @model.next_reopen_at(id)
  }

  for member in Member.all {
    person = @model.people.get(member.name) else panic("every member is in the model")
    reviewer = @store.state.reviewer(member.name)
    expect @hand(member) == person.hand
    expect reviewer.recent_passes == person.passes
      and reviewer.suspended_until == person.suspended_until
    expect @store.state.reputation(member.name) == person.reputation
    for tag, score in person.points { expect @store.state.topic_score(member.name, tag) == score }
    for id in Id.all {
      expect access.voting_power(@store.state, member.name, id.name)
        == @model.weight(member.name, id.name)
    }
  }
}

test "after any history, the service agrees with a plain model" (steps: [Step; 120]) {
  set_time_limit(120s)
  var pair = new_pair()
  for step in steps {
    pair.perform(step)
    pair.expect_agreement()
  }
}

// The steps above seldom take one question through several cases, so these are all about "a".
type Judge = r1 | r2 | r3 | expert
type Wait = day | fortnight | until_just_before_a_try | until_a_try

type Appeal =
  | revise
  | flag(Judge, Opinion)
  | deal(Judge, wants_check: Bool)
  | vote(Judge, Opinion)
  | all_reject
  | wait(Wait)

fn Judge.member(self) -> Member {
  Member.from_name(@name) else panic("every judge is a member")
}

fn Pair.appeal(edit self, step: Appeal) {
  match step {
    :revise => @perform(:revise(:a))
    :flag(judge, opinion) => @perform(:flag(judge.member(), :a, opinion))
    :deal(judge, wants_check) => @perform(:deal(judge.member(), wants_check))
    :vote(judge, opinion) => @perform(:vote(judge.member(), opinion))
    :all_reject => for judge in Judge.all {
      if @hand(judge.member()) is none { @deal(judge.member(), false) }
      @perform(:vote(judge.member(), :unclear))
    }
    :wait(length) => {
      // The next change comes a second after this.
      next_try = @model.next_reopen_at("a") else @model.now + 2s
      @model.now = match length {
        :day => @model.now + 24h
        :fortnight => @model.now + 24h * 14
        :until_just_before_a_try => max(@model.now, next_try - 1s - 1ms)
        :until_a_try => max(@model.now, next_try - 1s)
      }
    }
  }
}

test "after any fight over one question, the service agrees with the model" (steps: [Appeal; 60]) {
  set_time_limit(120s)
  var pair = new_pair()
  pair.perform(:flag(:mod, :a, :unclear))
  for step in steps {
    pair.appeal(step)
    pair.expect_agreement()
  }
}

// Nor do they often build chains, and so have answers to move.
type Tidying =
  | decide(Id, Opinion)
  | link(Id, to: Id)
  | revise(Id)
  | answer(Member, Id)
  | delete_answer(Id)
  | revise_answer(Id)
  | move_answer(Id)
  | move_from_each
  | upvote(Member, Id)

fn Pair.tidy(edit self, step: Tidying) {
  match step {
    :decide(id, opinion) => {
      @model.now += 24h * 14
      is_open = @store.state.question(id.name).status is :open
      @perform(:flag(:mod, id, if is_open { :unclear } else { :open }))
      @perform(:three_review([:r1, :r2, :expert], opinion))
    }
    :link(id, to) => @tidy(:decide(id, :same_as(to)))
    :revise(id) => @perform(:revise(id))
    :answer(member, id) => @perform(:answer(member, id))
    :delete_answer(id) => @perform(:delete_answer(id))
    :revise_answer(id) => @perform(:revise_answer(id, none))
    :move_answer(id) => @perform(:move_answer(id))
    :move_from_each => for id in Id.all { @perform(:move_answer(id)) }
    :upvote(member, id) => @perform(:upvote(member, id))
  }
}

test "however answers are moved, the service agrees with the model" (
  starts_with_chain: Bool,
  steps: [Tidying; 40],
) {
  set_time_limit(120s)
  var pair = new_pair()
  if starts_with_chain {
    pair.tidy(:link(:a, :b))
    pair.tidy(:link(:b, :c))
  }

  for step in steps {
    pair.tidy(step)
    pair.expect_agreement()
  }
}

// Those settle one case at a time. These leave several pending, so that an original often changes
// while votes for it are being cast.
type Crossing =
  | flag(Judge, Id)
  | revise(Id)
  | answer(Id)
  | delete_answers(Id)
  | move_answers(Id)
  | deal(Judge, wants_check: Bool)
  | review(Judge, Opinion, wants_check: Bool)
  | all_review(Opinion)
  | all_link(to: Id)

fn Pair.cross(edit self, step: Crossing) {
  @model.now += 24h
  match step {
    :flag(judge, id) => @perform(:flag(judge.member(), id, :unclear))
    :revise(id) => @perform(:revise(id))
    :answer(id) => @perform(:answer(:mod, id))
    :delete_answers(id) => for _ in 0..@answer_count(id) { @perform(:delete_answer(id)) }
    :move_answers(id) => for _ in 0..@answer_count(id) { @perform(:move_answer(id)) }
    :deal(judge, wants_check) => @perform(:deal(judge.member(), wants_check))
    :review(judge, opinion, wants_check) => @perform(:review(judge.member(), opinion, wants_check))
    :all_review(opinion) => for judge in Judge.all {
      @perform(:review(judge.member(), opinion, false))
    }
    :all_link(to) => @cross(:all_review(:same_as(to)))
  }
}

fn Pair.answer_count(self, id: Id) -> Int { @store.state.answers.count_under(id.name) }

test "after any history, every chain ends at an answer" (steps: [Crossing; 120]) {
  set_time_limit(120s)
  var pair = new_pair()
  for step in steps {
    pair.cross(step)
    for start in Id.all {
      var id: Text = start.name, visited = List<Text>()
      while pair.store.state.question(id).status is :duplicate(link) {
        visited.push(id)
        id = link.of
        expect not visited.has(id)
      }

      expect visited.is_empty() or pair.store.state.answers.all().keys().any(key => key.0 == id)
    }
  }
}

test "in any history, nobody's weight on a question falls while its case is pending" (
  steps: [Step; 60],
) {
  set_time_limit(120s)
  var pair = new_pair()
  pair.perform(:flag_all(:mod))
  for step in steps {
    before = copy pair.store.state
    pair.perform(step)
    for case in before.cases.all().values().filter(it => it.outcome is :pending) {
      for member in Member.all {
        expect access.voting_power(pair.store.state, member.name, case.question)
          >= access.voting_power(before, member.name, case.question)
      }
    }
  }
}

// The review that the member holds, as it's sent to them, apart from its id.
fn Pair.shown(self, member: Member) -> Text {
  var state = copy @store.state, tx = saved_state.fake_tx(member.name, @model.now)
  reply = reviews.reply_to_deal(edit state, edit tx, reviews.CheckRate { percent: 0 })
  body = reply.bytes() else panic("a review has a body")
  body.utf8_lossy().replace(@review_id(member), "")
}

// What the member has to go by: their review, and the originals that these verdicts name.
fn Pair.evidence(self, member: Member, verdicts: [Verdict]) -> List<Text> {
  originals = verdicts.filter_map(verdict => verdict.link())
  originals.map(id => @store.state.question(id).body) + [@shown(member)]
}

fn Pair.would_be_marked(self, member: Member) -> Bool {
  var state = copy @store.state, tx = saved_state.fake_tx(member.name, @model.now)
  reviews.vote(edit state, edit tx, @review_id(member), :open)
  state.reviewer(member.name).recent_passes != @store.state.reviewer(member.name).recent_passes
}

test "whatever happens later, a check that counts has the evidence that its last voter had" (
  reason: Opinion,
  verdict: Opinion,
  before: [Step; 5],
  after: [Step; 20],
) {
  set_time_limit(120s)
  var pair = new_pair()
  pair.perform(:flag(:r1, :a, reason))
  pair.perform(:flag_all(:r2))
  pair.perform(:review(:expert, verdict, false))
  pair.perform(:deal(:r1, false))
  for step in before { pair.perform(step) }
  if pair.hand(:r1) is not some(Hand { round: 0, .. }) { return }
  if pair.model.rounds[0].outcome is not :pending { return }
  undecided = copy pair
  pair.perform(:vote(:r1, verdict))
  round = copy pair.model.rounds[0]
  :settled(outcome) = round.outcome else return
  named = round.reasons + [outcome]
  judged = undecided.evidence(:r1, named)

  pair.perform(:deal(:r2, true))
  for step in after {
    pair.perform(step)
    if pair.hand(:r2) == Hand { round: 0, is_check: true } and pair.would_be_marked(:r2) {
      expect pair.evidence(:r2, named) == judged
    }
  }
}
