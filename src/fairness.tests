// Takes one case through generated events, and judges what comes of it by what its reviewers were
// really sent. Nothing here reads what the service records for that purpose.
import error
import json
import server/saved_state { Tx }
import ./cases
import ./fixtures { attempt, copy_of, forum }
import ./reviews { CheckRate }
import ./state { Case, State }
import ./tally { Verdict }

type Original = b | c
type Reason = unclear | off_topic | same_as(Original)
type Voter = r1 | r2 | r3 | expert

type Event = flag(Reason) | ask(Voter) | vote(Voter)

fn Reason.verdict(self) -> Verdict {
  match self {
    :unclear => :unclear
    :off_topic => :off_topic
    :same_as(original) => copy_of(original.name)
  }
}

// The first case on "a", in which every vote is for one verdict.
data Trial {
  state: State,
  verdict: Verdict,
  id: Text = "",
  now: Moment = Moment.epoch(),
  shown: Map<Text, List<Verdict>> = Map(),  // The reasons that each reviewer was last sent.
}

fn new_trial(verdict: Verdict) -> Trial {
  var trial = Trial { state: forum(), verdict }
  expect trial.flag("a", :unclear)
  trial.id = trial.state.cases.all().keys()[0]
  trial
}

fn Trial.case(self) -> Case { @state.case(@id) }

// Returns whether the change was accepted. It may be refused, but mustn't break a rule.
fn Trial.change(edit self, member: Str, make: fn(edit State, edit Tx) fails error.Error) -> Bool {
  @now += 1s  // Fake changes that have the same time make the same ids.
  var tx = saved_state.fake_tx(member, @now)
  code = attempt(edit @state, edit tx, make)
  expect tx.broken_rule is none
  code == ""
}

fn Trial.new_reviewer(edit self) -> Text {
  name = "member {@state.reputations.size()}"
  @state.reputations.put(name, 5)
  name
}

fn Trial.flag(edit self, question: Str, verdict: Verdict) -> Bool {
  member = @new_reviewer()
  @change(member, (draft, tx) => cases.flag(edit draft, edit tx, question, verdict))
}

data SentReview is json.Json { reasons: List<Verdict> }

// Returns the case that the member then holds.
fn Trial.ask(edit self, member: Str, check_percent: Int = 0) -> Text? {
  var sent = List<u8>()
  expect @change(member, (draft, tx) => {
    reply = reviews.reply_to_deal(edit draft, edit tx, CheckRate { percent: check_percent })
    sent = reply.bytes() else []
  })

  held = try @state.reviewer(member).held
  if held.case == @id { @shown[member] = json.decode<SentReview>(sent).reasons }
  held.case
}

// The member only asks for a review if they hold none.
fn Trial.vote(edit self, member: Str, verdict: Verdict) -> Bool {
  if @state.reviewer(member).held is none { _ = @ask(member) }
  held = @state.reviewer(member).held else return false
  @change(member, (draft, tx) => reviews.vote(edit draft, edit tx, held.id, verdict))
}

fn Trial.perform(edit self, event: Event) {
  match event {
    :flag(reason) => _ = @flag("a", reason.verdict())
    :ask(voter) => _ = @ask(voter.name)
    :vote(voter) => _ = @vote(voter.name, @verdict)
  }
}

// Plays the events until the case ends. If it outlasts them, the remaining voters settle it.
fn Trial.play(edit self, events: [Event]) {
  for event in events + Voter.all.map(voter => Event.vote(voter)) {
    if @case().outcome is :pending { @perform(event) }
  }
}

// Whether a reviewer who has seen every other case is dealt this one as a check, and marked on it.
fn Trial.serves_as_check(edit self) -> Bool {
  member = @new_reviewer()
  for id in @state.cases.all().keys() {
    if id != @id { @state.dealt.put((member, id), @now) }
  }

  expect @flag("bare", :unclear)  // A real case has to be waiting.
  if @ask(member, check_percent: 100) != some(@id) { return false }
  expect @vote(member, :open) and @state.reviewer(member).recent_passes.size == 1
  true
}

test "however flags, deals and votes interleave, a case is a check just if all saw all of it" (
  is_kept_open: Bool,
  events: [Event; 8],
) {
  var trial = new_trial(if is_kept_open { :open } else { :unclear })
  trial.play(events)
  case = trial.case()
  saw_everything = case.votes.all(vote => trial.shown.get(vote.voter) == some(case.reasons))
  expect trial.serves_as_check() == saw_everything
}
