// How votes settle a case, and give its question a status: rules 5 and 6 in NOTES.md.
part of audit

pub fn enforce_verdicts(before: State, after: State, edit tx: Tx) {
  are_voted_for = tx.keeps_rule(
    "only the votes on a case change a question's state",
    statuses_are_voted_for(before, after),
  )
  proved require are_voted_for

  are_counted =
    tx.keeps_rule("a case is settled as its votes decide", cases_are_counted(before, after))
  proved require are_counted
}

fn statuses_are_voted_for(before: State, after: State) -> Bool {
  after.questions.all_changes(before.questions, (id, earlier, later) => {
    status = later?.status else return false
    if status == (earlier?.status else :open) { return true }
    (case_id, _) = before.cases.find(it => it.pending_for, id) else return false
    after.cases.get(case_id)?.outcome == some(:settled(status))
  })
}

fn cases_are_counted(before: State, after: State) -> Bool {
  after.cases.all_changes(before.cases, (_, earlier, later) => {
    case = later else return true
    is_as_before = case.outcome is not :settled(_) and earlier?.votes == some(case.votes)
    is_as_before or is_counted(after, case)
  })
}

// Whether a case is settled just when its votes decide it, and its question then has that status.
fn is_counted(after: State, case: Case) -> Bool {
  :settled(verdict) = case.outcome else return not have_quorum(case.votes)
  carry(case.votes, verdict) and after.questions.get(case.question)?.status == some(verdict)
}

fn have_quorum(votes: [Vote]) -> Bool {
  weight_for(votes, verdict => verdict is :open) >= 3
    or weight_for(votes, verdict => verdict is not :open) >= 3
}

// Whether this is the verdict that the votes decide.
fn carry(votes: [Vote], chosen: Verdict) -> Bool {
  open = weight_for(votes, verdict => verdict is :open)
  unclear = weight_for(votes, verdict => verdict is :unclear)
  off_topic = weight_for(votes, verdict => verdict is :off_topic)
  duplicate = weight_for(votes, verdict => verdict is :duplicate(_))
  closes = open < 3 and have_quorum(votes)
  match chosen {
    :open => open >= 3
    :duplicate(link) => closes and duplicate >= max(unclear, off_topic) and leads(votes, link)
    :unclear => closes and unclear > duplicate and unclear >= off_topic
    :off_topic => closes and off_topic > max(duplicate, unclear)
  }
}

// Whether this is the heaviest original that was named, and the oldest of those.
fn leads(votes: [Vote], link: Link) -> Bool {
  claim result == every vote in votes {
    if vote.verdict is :duplicate(rival) {
      lead = tally.backing(votes, :duplicate(link)) - tally.backing(votes, vote.verdict)
      lead > 0 or (lead == 0 and link.of <= rival.of)
    }
  }

  weight = weight_for(votes, verdict => verdict == :duplicate(link))
  votes.all(vote => {
    :duplicate(rival) = vote.verdict else return true
    rival_weight = weight_for(votes, verdict => verdict == vote.verdict)
    rival_weight < weight or (rival_weight == weight and link.of <= rival.of)
  })
}

fn weight_for(votes: [Vote], is_wanted: fn(Verdict) -> Bool) -> Int {
  votes.sum(vote => if is_wanted(vote.verdict) { vote.weight } else { 0 })
}

// The tally and this second count agree on any votes.
pub proof fn counts_agree(votes: [Vote]) {
  claim (tally.decide(votes) is not none) == have_quorum(votes)
  claim if tally.decide(votes) is some(verdict) { carry(votes, verdict) }

  prove weight_for(votes, verdict => verdict is :open) == tally.support(votes, :open)
  prove weight_for(votes, verdict => verdict is :unclear) == tally.support(votes, :unclear)
  prove weight_for(votes, verdict => verdict is :off_topic) == tally.support(votes, :off_topic)
  prove weight_for(votes, verdict => verdict is :duplicate(_)) == tally.support(votes, :duplicate)

  tally.support_needs_a_vote(votes, :unclear)
  tally.support_needs_a_vote(votes, :off_topic)
  tally.support_needs_a_vote(votes, :duplicate)
  if tally.decide(votes) is some(chosen) and chosen is not :open {
    prove have_quorum(votes)
    prove tally.support(votes, :open) < 3
    prove tally.support(votes, :unclear) <= tally.support(votes, chosen.kind())
    prove tally.support(votes, :off_topic) <= tally.support(votes, chosen.kind())
    prove tally.support(votes, :duplicate) <= tally.support(votes, chosen.kind())
    if chosen is :duplicate(link) { prove leads(votes, link) }
  }
}
