// What `State.rules` asks of votes and standing. This is written from README.md, and calls none of
// the code that awards, weighs or counts them, so that one slip can't change both.
import ./state { Answer, Case, Question, Review, Reviewer, State }
import ./tally { Link, Verdict, Vote }

// The weight that a member's vote on a question should have, or 0 if they should have no vote.
pub fn weight_due(state: State, member: Str, id: Str) -> Int {
  question = state.questions.get(id) else return 0
  if member == question.author or (state.reputations.get(member) else 0) < 5 { return 0 }
  has_record = question.tags.any(tag => {
    (state.topic_scores.get((member, tag)) else 0) >= 10
      and not state.added_tags.has((member, id, tag))
  })

  if has_record { 2 } else { 1 }
}

// Whether all that anyone has gained is counted as the caller's gift, and those counts have only
// risen, to 2 at most, for a caller who's a reviewer.
pub fn gifts_are_capped(before: State, after: State, caller: Str) -> Bool {
  reputation_is_counted = after.reputations.all_changes(before.reputations, (member, was, now) => {
    key = (caller, member)
    rise(was, now) == rise(before.reputation_given.get(key), after.reputation_given.get(key))
  })

  points_are_counted = after.topic_scores.all_changes(before.topic_scores, (topic, was, now) => {
    key = (caller, topic.0, topic.1)
    rise(was, now) == rise(before.points_given.get(key), after.points_given.get(key))
  })

  reputation_is_counted
    and points_are_counted
    and after.reputation_given.all_changes(before.reputation_given, ((giver, _), was, now) => {
      giver == caller and may_give(before, giver, was, now)
    })
    and after.points_given.all_changes(before.points_given, ((giver, _, _), was, now) => {
      giver == caller and may_give(before, giver, was, now)
    })
}

fn rise(was: Int?, now: Int?) -> i128 { i128(now else 0) - i128(was else 0) }

fn may_give(state: State, giver: Str, was: Int?, now: Int?) -> Bool {
  (state.reputations.get(giver) else 0) >= 5 and (was else 0) <= (now else 0) <= 2
}

// Whether the member has reputation, and at most 20 flags that are under 24 hours old.
pub fn may_have_flagged(state: State, member: Str, now: Moment) -> Bool {
  recent = state.flags.all_by(it => it.member_and_time).under(member).after((member, now - 24h))
  (state.reputations.get(member) else 0) >= 1 and recent.count() <= 20
}

pub fn is_open(state: State, id: Str) -> Bool { state.questions.get(id)?.status == some(:open) }

// Whether an edited answer is the caller's own, and the change touches no upvote or point.
pub fn is_own_edit(before: State, after: State, caller: Str, was: Answer, now: Answer) -> Bool {
  was.author == caller
    and now.author == caller
    and after.upvotes.all_changes(before.upvotes, (_, _, _) => false)
    and after.reputations.all_changes(before.reputations, (_, _, _) => false)
    and after.topic_scores.all_changes(before.topic_scores, (_, _, _) => false)
}

// Whether a question has the revision that it had, or has gone on to the next and saved that one.
pub fn keeps_text(after: State, id: Str, earlier: Question, later: Question) -> Bool {
  at = earlier.edited_at else earlier.asked_at
  if later.revision == earlier.revision {
    return later.title == earlier.title
      and later.body == earlier.body
      and (later.edited_at else later.asked_at) == at
  }

  saved = after.past_revisions.get((id, earlier.revision)) else return false
  rise(earlier.revision, later.revision) == 1
    and saved.title == earlier.title
    and saved.body == earlier.body
    and saved.at == at
}

// Whether a review is on the revision that its question has now, and all of its case's reasons.
pub fn is_current(state: State, review: Review) -> Bool {
  case = state.cases.get(review.case) else return false
  state.questions.get(case.question)?.revision == some(review.revision)
    and review.reasons_shown == case.reasons.size
}

// Whether each vote on a case was there before, or is the caller's own, cast at the weight that's
// due to them on a real review that they held, and on that review's revision and reasons.
pub fn are_genuine(before: State, caller: Str, id: Str, case: Case) -> Bool {
  earlier = before.cases.get(id) else return case.votes.is_empty()
  held = before.reviewers.get(caller)?.held
  is_dealt = held is some(review) and review.case == id and not review.is_check
  weight = weight_due(before, caller, case.question)
  case.votes.all(vote => {
    earlier.votes.any(was => is_same_vote(was, vote))
      or (is_dealt
        and vote.voter == caller
        and vote.weight == weight
        and held?.revision == some(vote.revision)
        and held?.reasons_shown == some(vote.reasons_shown))
  })
}

// A vote for a duplicate may have followed its original to another.
pub fn is_same_vote(was: Vote, now: Vote) -> Bool {
  was.voter == now.voter
    and was.weight == now.weight
    and was.revision == now.revision
    and was.reasons_shown == now.reasons_shown
    and (was.verdict == now.verdict
      or (was.verdict is :duplicate(_) and now.verdict is :duplicate(_)))
}

// Only a pending case changes. It stays on its question, and keeps each vote that still stands.
pub fn keeps_record(before: State, earlier: Case, later: Case) -> Bool {
  earlier.outcome is :pending and later.question == earlier.question and earlier.votes.all(vote => {
    later.votes.has(vote) or not still_stands(before, earlier.question, vote.verdict)
  })
}

// A vote for a duplicate stands while it names another answered question that isn't a duplicate.
fn still_stands(state: State, id: Str, verdict: Verdict) -> Bool {
  :duplicate(link) = verdict else return true
  original = state.questions.get(link.of) else return false
  link.of != id and original.status is not :duplicate(_) and state.answers.count_under(link.of) > 0
}

// Expiring takes away a case's votes and its place, so it's only for one that was dealt to someone
// at least 14 days ago.
pub fn has_its_time(before: State, id: Str, later: Case, now: Moment) -> Bool {
  if later.opened_at != (before.cases.get(id)?.opened_at else now) { return false }
  later.outcome is not :expired
    or before.dealt.all_with_key(it => it.case, id).values().any(at => now - at >= 24h * 14)
}

// Nobody has two votes on a case, or one on a case that they hold or may yet be dealt.
// `State.rules` has every change prove that it keeps this true.
pub spec fn votes_are_single(state: State) -> Bool {
  (every member: Text {
    if state.reviewers.row(member) is some(reviewer) and reviewer.held is some(held) {
      held.is_check or held.case <= reviewer.last_case
    }
  })
    and every id: Text, member: Text {
      if state.cases.row(id) is some(case) {
        votes_by(case.votes, member) <= if has_handed_in(state, member, id) { 1 } else { 0 }
      }
    }
}

pub spec fn votes_by(votes: [Vote], member: Str) -> Int {
  votes.count(vote => vote.voter == member)
}

// Whether the member has come past this case in the queue, and no longer holds it.
spec fn has_handed_in(state: State, member: Str, id: Str) -> Bool {
  reviewer = state.reviewers.row(member) else return false
  id <= reviewer.last_case
    and not (reviewer.held is some(held) and held.case == id and not held.is_check)
}

pub proof fn new_forum_has_single_votes() { claim votes_are_single(State {}) }

// Whether a case is settled just when its votes decide it, and its question then has that status.
pub fn is_counted(after: State, case: Case) -> Bool {
  :settled(verdict) = case.outcome else return not have_quorum(case.votes)
  carry(case.votes, verdict) and after.questions.get(case.question)?.status == some(verdict)
}

// If a case has just left its question closed, the question shows the oldest revision that was
// voted against. If any such vote was on older text, a vote to reopen starts, or no try was left.
pub fn is_heard_fairly(before: State, after: State, case: Case, now: Moment) -> Bool {
  if case.outcome is :pending | :expired | :settled(:open) { return true }
  question = after.questions.get(case.question) else return false
  tries = before.questions.get(case.question)?.tries else return false
  oldest = question.closed_revision
  case.votes.any(vote => vote.verdict is not :open and vote.revision == oldest)
    and case.votes.all(vote => vote.verdict is :open or vote.revision >= oldest)
    and (oldest == question.revision
      or starts_vote_to_reopen(before, after, case.question)
      or tries.filter(at => now - at < 24h * 30).size >= 2)
}

// Whether the change adds a pending case to reopen this question.
pub fn starts_vote_to_reopen(before: State, after: State, id: Str) -> Bool {
  not after.cases.all_changes(before.cases, (_, earlier, later) => {
    case = later else return true
    is_new = earlier is none and case.outcome is :pending
    not (is_new and case.question == id and case.purpose is :reopen)
  })
}

// Whether a new case has the next number, or else a case keeps its number and only gains reasons at
// the end. So a count of the reasons that someone was shown says which they were.
pub fn keeps_reasons(before: State, earlier: Case?, later: Case) -> Bool {
  was = earlier else return later.number == some(before.cases.size())
  later.number == was.number and later.reasons.first_items(was.reasons.size) == was.reasons
}

// If a case has just expired or been settled as open, each of its reasons was shown to one of its
// voters, or is now in its question's pending case.
pub fn passes_on_unseen(after: State, case: Case) -> Bool {
  if case.number is none or case.outcome is not (:expired | :settled(:open)) { return true }
  match after.cases.find(it => it.pending_for, case.question) {
    some((_, next)) => are_seen_or_among(case, next.reasons)
    none => are_seen_or_among(case, [])
  }
}

fn are_seen_or_among(case: Case, passed: [Verdict]) -> Bool {
  claim result
    == every at in 0..case.reasons.size { was_seen(case, at) or passed.has(case.reasons[at]) }

  for at, reason in case.reasons {
    if not was_seen(case, at) and not passed.has(reason) { return false }
  }

  true
}

// Whether any of a case's voters was shown the reason at this position.
pub fn was_seen(case: Case, at: Int) -> Bool { case.votes.any(vote => at < vote.reasons_shown) }

pub fn holds_pooled_check(state: State, reviewer: Reviewer) -> Bool {
  held = reviewer.held else return false
  case = state.cases.get(held.case) else return false
  pooled = state.checks.get(case.question) else return false
  held.is_check and pooled.case == held.case and pooled.is_vetted
}

// Whether a case is settled, each of its voters was shown every reason, and each original among
// those has been fit since before it opened.
pub fn is_fair_test(state: State, id: Str) -> Bool {
  case = state.cases.get(id) else return false
  number = case.number else return false
  case.outcome is :settled(_)
    and case.votes.all(vote => vote.reasons_shown >= case.reasons.size)
    and case.reasons.all(reason => {
      :duplicate(link) = reason else return true
      is_fit(state, link.of) and (state.fit_since.get(link.of) else 0) <= number
    })
}

// Whether each question that has just become fit is recorded as that, later than every case so far,
// and no such record is removed or backdated.
pub fn fitness_is_dated(before: State, after: State) -> Bool {
  after.answers.all_changes(before.answers, ((id, _), _, _) => is_dated(before, after, id))
    and after.questions.all_changes(before.questions, (id, _, _) => is_dated(before, after, id))
    and after.fit_since.all_changes(before.fit_since, (_, _, now) => now == before.cases.size())
}

fn is_dated(before: State, after: State, id: Str) -> Bool {
  is_fit(before, id)
    or not is_fit(after, id)
    or after.fit_since.get(id) == some(before.cases.size())
}

// Whether a question has an answer and isn't a duplicate, so that a vote may name it.
fn is_fit(state: State, id: Str) -> Bool {
  state.answers.count_under(id) > 0 and state.questions.get(id)?.status is not some(:duplicate(_))
}

// Whether these are the tries that still count and one more, which makes two at most.
pub fn is_next_try(earlier: [Moment], later: [Moment], now: Moment) -> Bool {
  later == earlier.filter(at => now - at < 24h * 30) + [now] and later.size <= 2
}

fn have_quorum(votes: [Vote]) -> Bool {
  weight_for(votes, verdict => verdict is :open) >= 3
    or weight_for(votes, verdict => verdict is not :open) >= 3
}

// Whether this is the verdict that the votes decide.
fn carry(votes: [Vote], chosen: Verdict) -> Bool {
  open = weight_for(votes, verdict => verdict is :open)
  unclear = weight_for(votes, verdict => verdict is :unclear)
  off_topic = weight_for(votes, verdict => verdict is :off_topic)
  duplicate = weight_for(votes, verdict => verdict is :duplicate(_))
  closes = open < 3 and have_quorum(votes)
  match chosen {
    :open => open >= 3
    :duplicate(link) => closes and duplicate >= max(unclear, off_topic) and leads(votes, link)
    :unclear => closes and unclear > duplicate and unclear >= off_topic
    :off_topic => closes and off_topic > max(duplicate, unclear)
  }
}

// Whether this is the heaviest original that was named, and the oldest of those.
fn leads(votes: [Vote], link: Link) -> Bool {
  claim result == every vote in votes {
    if vote.verdict is :duplicate(rival) {
      lead = tally.backing(votes, :duplicate(link)) - tally.backing(votes, vote.verdict)
      lead > 0 or (lead == 0 and link.of <= rival.of)
    }
  }

  weight = weight_for(votes, verdict => verdict == :duplicate(link))
  votes.all(vote => {
    :duplicate(rival) = vote.verdict else return true
    rival_weight = weight_for(votes, verdict => verdict == vote.verdict)
    rival_weight < weight or (rival_weight == weight and link.of <= rival.of)
  })
}

fn weight_for(votes: [Vote], is_wanted: fn(Verdict) -> Bool) -> Int {
  votes.sum(vote => if is_wanted(vote.verdict) { vote.weight } else { 0 })
}

// The tally and this second count agree on any votes.
pub proof fn counts_agree(votes: [Vote]) {
  claim (tally.decide(votes) is not none) == have_quorum(votes)
  claim if tally.decide(votes) is some(verdict) { carry(votes, verdict) }

  prove weight_for(votes, verdict => verdict is :open) == tally.support(votes, :open)
  prove weight_for(votes, verdict => verdict is :unclear) == tally.support(votes, :unclear)
  prove weight_for(votes, verdict => verdict is :off_topic) == tally.support(votes, :off_topic)
  prove weight_for(votes, verdict => verdict is :duplicate(_)) == tally.support(votes, :duplicate)

  tally.support_needs_a_vote(votes, :unclear)
  tally.support_needs_a_vote(votes, :off_topic)
  tally.support_needs_a_vote(votes, :duplicate)
  if tally.decide(votes) is some(chosen) and chosen is not :open {
    prove have_quorum(votes)
    prove tally.support(votes, :open) < 3
    prove tally.support(votes, :unclear) <= tally.support(votes, chosen.kind())
    prove tally.support(votes, :off_topic) <= tally.support(votes, chosen.kind())
    prove tally.support(votes, :duplicate) <= tally.support(votes, chosen.kind())
    if chosen is :duplicate(link) { prove leads(votes, link) }
  }
}
