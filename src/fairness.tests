// Takes one case through generated events, and judges what comes of it by what its reviewers were
// really sent and could really do. Nothing here reads what the service records for that purpose.
import error
import json
import server/saved_state { Tx }
import ./answers
import ./fake_store { FakeStore }
import ./fixtures { copy_of, forum }
import ./flagging
import ./reviews { CheckRate }
import ./state { Case, Review, Reviewer, State }
import ./tally { Verdict }

type Original = b | c
type Reason = unclear | off_topic | same_as(Original)
type Voter = r1 | r2 | r3 | expert

type Turn = flag(Reason) | ask(Voter) | vote(Voter)

// What can become of an original.
type Ruling = open | unclear | same_as_a | same_as_b | same_as_c
type Upset = answer | delete_answer | move_answer | rule(Ruling)
type Event = turn(Turn) | upset(Original, Upset)

table Ruling.verdict(self) -> Verdict {
  :open      => :open
  :unclear   => :unclear
  :same_as_a => copy_of("a")
  :same_as_b => copy_of("b")
  :same_as_c => copy_of("c")
}

fn Reason.verdict(self) -> Verdict {
  match self {
    :unclear => :unclear
    :off_topic => :off_topic
    :same_as(original) => copy_of(original.name)
  }
}

// The first case on "a", in which votes are for one verdict unless a test says otherwise.
data Trial {
  store: FakeStore,
  verdict: Verdict,
  id: Text = "",
  shown: Map<Text, List<Verdict>> = Map(),  // The reasons that each reviewer was last sent.

  // The originals that at some time in the case couldn't be voted for, and those that at some time
  // were closed or unanswered.
  refused: Set<Text> = Set(),
  disturbed: Set<Text> = Set(),
}

fn new_trial(
  is_kept_open: Bool,
  reason: Reason = :unclear,
  past: [(Original, Upset)] = [],
) -> Trial {
  var trial = Trial {
    store: FakeStore { state: forum() },
    verdict: if is_kept_open { :open } else { :unclear },
  }

  for (original, upset) in past { trial.upset(original.name, upset) }
  expect trial.flag("a", reason.verdict()) or trial.flag("a", :unclear)
  trial.id = trial.pending_case("a") else panic("it was just flagged")
  trial.watch_originals()
  trial
}

fn Trial.pending_case(self, question: Str) -> Text? {
  @store.state.cases.find(it => it.pending_for, question).map(((id, _)) => id)
}

// Tries a vote for each original, on a copy of the forum.
fn Trial.watch_originals(edit self) {
  if @pending_case("a") != some(@id) { return }
  for original in Original.all {
    var state = copy @store.state, tx = saved_state.fake_tx("r1", @store.now)
    state.reviewers.put("r1", Reviewer { held: Review { id: "1", case: @id, is_check: false } })
    reviews.vote(edit state, edit tx, "1", copy_of(original.name)) catch _ {
      @refused.add(original.name)
    }

    is_answered = not @store.state.answers.all().under(original.name).keys().is_empty()
    if @store.state.question(original.name).status is not :open or not is_answered {
      @disturbed.add(original.name)
    }
  }
}

fn Trial.case(self) -> Case { @store.state.case(@id) }

// Returns whether the change was accepted. It may be refused, but mustn't break a rule.
fn Trial.change(edit self, member: Str, make: fn(edit State, edit Tx) fails error.Error) -> Bool {
  outcome = @store.attempt(member, make)
  @watch_originals()
  outcome.status == 204
}

fn Trial.new_reviewer(edit self) -> Text {
  name = "member {@store.state.reputations.size()}"
  @store.state.reputations.put(name, 5)
  name
}

fn Trial.flag(edit self, question: Str, verdict: Verdict) -> Bool {
  member = @new_reviewer()
  @change(member, (draft, tx) => flagging.flag(edit draft, edit tx, question, verdict))
}

data SentReview is json.Json { reasons: List<Verdict> }

// Returns the case that the member then holds.
fn Trial.ask(edit self, member: Str, check_percent: Int = 0) -> Text? {
  var sent = List<u8>()
  expect @change(member, (draft, tx) => {
    reply = reviews.reply_to_deal(edit draft, edit tx, CheckRate { percent: check_percent })
    sent = reply.bytes() else []
  })

  held = try @store.state.reviewer(member).held
  if held.case == @id { @shown[member] = json.decode<SentReview>(sent).reasons }
  held.case
}

// The member asks for reviews, and skips them, until they hold this case or none is left.
fn Trial.seek(edit self, member: Str, case: Str) {
  while @ask(member) is some(held) and held != case {
    review = @store.state.reviewer(member).held?.id else panic("it was just dealt")
    expect @change(member, (draft, _) => { _ = reviews.hand_in(edit draft, member, review) })
  }
}

// The member only asks for a review if they hold none.
fn Trial.vote(edit self, member: Str, case: Str, verdict: Verdict) -> Bool {
  if @store.state.reviewer(member).held is none { @seek(member, case) }
  held = @store.state.reviewer(member).held else return false
  @change(member, (draft, tx) => reviews.vote(edit draft, edit tx, held.id, verdict))
}

fn Trial.upset(edit self, id: Str, upset: Upset) {
  answer = @store.state.answers.all().under(id).keys().first().map(key => key.1) else ""
  match upset {
    :answer => _ = @change("bo", (draft, tx) => { _ = answers.add(edit draft, edit tx, id, "So.") })
    :delete_answer => _ = @change("bo", (draft, _) => answers.remove(edit draft, "bo", id, answer))
    :move_answer => _ = @change("mod", (draft, _) => { _ = answers.move(edit draft, id, answer) })
    :rule(ruling) => {
      _ = @flag(id, if @store.state.question(id).status is :open { :unclear } else { :open })
      for _ in 0..3 {
        case = @pending_case(id) else return
        _ = @vote(@new_reviewer(), case, ruling.verdict())
      }
    }
  }
}

fn Trial.perform(edit self, event: Event) {
  match event {
    :turn(:flag(reason)) => _ = @flag("a", reason.verdict())
    :turn(:ask(voter)) => @seek(voter.name, @id)
    :turn(:vote(voter)) => _ = @vote(voter.name, @id, @verdict)
    :upset(original, upset) => @upset(original.name, upset)
  }
}

// Plays the events until the case ends. If it outlasts them, the remaining voters settle it, with
// new ones if need be.
fn Trial.play(edit self, events: [Event]) {
  for event in events + Voter.all.map(voter => Event.turn(:vote(voter))) {
    if @case().outcome is :pending { @perform(event) }
  }

  while @case().outcome is :pending { expect @vote(@new_reviewer(), @id, @verdict) }
}

fn Trial.voters_saw_everything(self) -> Bool {
  @case().votes.all(vote => @shown.get(vote.voter) == some(@case().reasons))
}

// Whether a reviewer who has seen every other case is dealt this one as a check, and marked on it.
fn Trial.serves_as_check(edit self) -> Bool {
  member = @new_reviewer()
  for id in @store.state.cases.all().keys() {
    if id != @id { @store.state.dealt.put((member, id), @store.now) }
  }

  expect @flag("bare", :unclear)  // A real case has to be waiting.
  if @ask(member, check_percent: 100) != some(@id) { return false }
  expect @vote(member, @id, :open) and @store.state.reviewer(member).recent_passes.size == 1
  true
}

test "however flags, deals and votes interleave, a case is a check just if all saw all of it" (
  is_kept_open: Bool,
  turns: [Turn; 8],
) {
  var trial = new_trial(is_kept_open)
  trial.play(turns.map(turn => Event.turn(turn)))
  expect trial.serves_as_check() == trial.voters_saw_everything()
}

test "whatever becomes of its originals, a check's voters could always vote for each reason" (
  is_kept_open: Bool,
  reason: Reason,
  past: [(Original, Upset); 3],
  events: [Event; 10],
) {
  set_time_limit(120s)
  var trial = new_trial(is_kept_open, reason, past)
  trial.play(events)
  named = trial.case().reasons.filter_map(it => it.link())
  if named.any(id => trial.refused.has(id)) {
    expect not trial.serves_as_check()
  } else if not named.any(id => trial.disturbed.has(id)) {
    expect trial.serves_as_check() == trial.voters_saw_everything()
  }
}

type Twist =
  | flag(Reason)
  | ask(Voter)
  | vote(Voter)
  | dissent(Voter, Reason)
  | upset(Original, Upset)
  | wait_a_fortnight

test "however a case ends, an open question's unseen reasons go on to its next case" (
  early_voters: List<Voter>,
  twists: [Twist; 12],
) {
  set_time_limit(120s)
  var trial = new_trial(true)
  for voter in early_voters { trial.seek(voter.name, trial.id) }
  for twist in twists {
    if trial.case().outcome is not :pending { break }
    match twist {
      :flag(reason) => trial.perform(:turn(:flag(reason)))
      :ask(voter) => trial.perform(:turn(:ask(voter)))
      :vote(voter) => trial.perform(:turn(:vote(voter)))
      :dissent(voter, reason) => _ = trial.vote(voter.name, trial.id, reason.verdict())
      :upset(original, upset) => trial.upset(original.name, upset)
      :wait_a_fortnight => trial.store.now += 24h * 14
    }
  }

  trial.play([])
  ended = trial.case()
  seen = ended.votes.flat_map(vote => trial.shown.get(vote.voter) else [])
  unseen = ended.reasons.filter(reason => not seen.has(reason))
  next = trial.pending_case("a").map(id => trial.store.state.case(id).reasons)
  match ended.outcome {
    :settled(:open) => expect next == if unseen.is_empty() { none } else { unseen }

    // The flag that ended it may add one.
    :expired => expect next is some(reasons)
      and reasons.first_items(unseen.size) == unseen
      and reasons.size <= unseen.size + 1
    else => expect next is none
  }

  expect trial.store.state.question("a").tries.is_empty()
}
