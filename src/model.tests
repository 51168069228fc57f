// A plain model of the forum, written from README.md and NOTES.md. It shares only types with the
// service. Each action returns the status that its route should, with 204 for any success.
// Its histories are too small for the daily limits on flags and tags, which have their own tests.
import ./fixtures { copy_of }
import ./state { Outcome, Purpose }
import ./tally { Verdict, Vote }

pub const moderator = "mod"

pub data Reply { author: Text, posted_at: Moment, body: Text = "So.", upvoters: List<Text> = [] }

pub data Post {
  author: Text,
  tags: List<Text>,
  additions: List<(Text, Text)>,  // Who has added which tag.
  bodies: List<Text> = ["Hm."],   // Its revisions, oldest first.
  replies: List<Reply> = [],
  status: Verdict = :open,
  closed_revision: Int? = none,
  flagged_at: Map<Text, Moment> = Map(),
  edited_at: Moment? = none,
}

pub data Round {
  post: Text,
  purpose: Purpose,
  opened_at: Moment,
  reasons: List<Verdict>,
  closed_body: Text?,
  is_try: Bool = false,
  votes: List<Vote> = [],
  outcome: Outcome = :pending,
  dealt_to: List<Text> = [],
  sightings: List<(Text, Verdict)> = [],  // Who has been shown which reason.
  first_dealt_at: Moment? = none,
  // The posts that were ever unanswered or duplicates while it was pending.
  unfit: List<Text> = [],
  is_in_doubt: Bool = false,  // It has lost a vote, or its post has an edit or a newer round.
}

pub data Hand { round: Int, is_check: Bool }

pub data Person {
  reputation: Int = 0,
  points: Map<Text, Int> = Map(),
  posted_at: List<Moment> = [],
  edited_at: List<Moment> = [],
  hand: Hand? = none,
  last_read: Int = 0,  // The revision that they were last shown in a review.
  passes: List<Bool> = [],
  suspended_until: Moment? = none,
}

// A point that one member has given another, in a tag or else in reputation.
pub data Gift { giver: Text, receiver: Text, tag: Text? }

pub data Forum {
  posts: Map<Text, Post>,
  people: Map<Text, Person>,
  gifts: List<Gift> = [],
  rounds: List<Round> = [],
  now: Moment = Moment.epoch(),
}

fn Forum.post(self, id: Str) -> edit Post { @posts.get(id) else panic("no such post") }

fn Forum.person(self, name: Str) -> edit Person { @people.get(name) else panic("no such person") }

fn Forum.topics(self, name: Str, id: Str) -> List<Text> {
  @post(id).tags.filter(tag => not @post(id).additions.has((name, tag)))
}

pub fn Forum.weight(self, name: Str, id: Str) -> Int {
  person = @person(name)
  if person.reputation < 5 or @post(id).author == name { return 0 }
  if @topics(name, id).any(tag => (person.points.get(tag) else 0) >= 10) { 2 } else { 1 }
}

fn Forum.is_limited(self, name: Str) -> Bool { name != moderator and @person(name).reputation < 5 }

pub fn Forum.answer(edit self, name: Str, id: Str) -> Int {
  if @post(id).status is not :open { return 409 }
  now = @now
  if @is_limited(name) and @person(name).posted_at.count(at => now - at < 24h) == 10 { return 409 }
  @person(name).posted_at.push(now)
  @post(id).replies.push(Reply { author: name, posted_at: now })
  204
}

// This, `revise_answer`, `move_answer` and `upvote` act on a post's newest answer.
pub fn Forum.delete_answer(edit self, id: Str) -> Int {
  is_original = @posts.any((_, post) => post.status == copy_of(id))
  if is_original and @post(id).replies.size == 1 { return 409 }
  if @post(id).replies.pop() is none { 404 } else { 204 }
}

pub fn Forum.revise_answer(edit self, name: Str, id: Str, body: Str) -> Int {
  reply = @post(id).replies.last() else return 404
  if reply.author != name { return 403 }
  if not @count_edit(name) { return 409 }
  newest = @post(id).replies.size - 1
  @post(id).replies[newest].body = body
  204
}

// Returns false if they have no edit left.
fn Forum.count_edit(edit self, name: Str) -> Bool {
  now = @now
  if @is_limited(name) and @person(name).edited_at.count(at => now - at < 24h) == 30 {
    return false
  }

  @person(name).edited_at.push(now)
  true
}

pub fn Forum.move_answer(edit self, id: Str) -> Int {
  reply = @post(id).replies.last() else return 404
  var end: Text = id
  while @post(end).status is :duplicate(link) { end = link.of }
  if end == id or @post(end).status is not :open { return 409 }
  if @rounds.any(round => round.post == id and round.outcome is :pending) { return 409 }
  if @delete_answer(id) == 409 { return 409 }
  @post(end).replies.push(reply)
  @post(end).replies.sort_by(it => it.posted_at)
  204
}

pub fn Forum.upvote(edit self, name: Str, id: Str) -> Int {
  if name != moderator and @person(name).reputation == 0 { return 403 }
  reply = @post(id).replies.last() else return 404
  if reply.author == name { return 403 }
  if reply.upvoters.has(name) { return 409 }
  newest = @post(id).replies.size - 1
  @post(id).replies[newest].upvoters.push(name)
  if name != moderator and @person(name).reputation < 5 { return 204 }
  @give(Gift { giver: name, receiver: reply.author, tag: none })
  for tag in @topics(reply.author, id) { @give(Gift { giver: name, receiver: reply.author, tag }) }
  204
}

fn Forum.give(edit self, gift: Gift) {
  if gift.giver != moderator and @gifts.count(it => it == gift) == 2 { return }
  @gifts.push(gift)
  match gift.tag {
    some(tag) => @person(gift.receiver).points.increment(tag)
    none => @person(gift.receiver).reputation += 1
  }
}

fn Forum.may_retag(self, name: Str, id: Str) -> Bool {
  @post(id).author == name or @person(name).reputation >= 5
}

pub fn Forum.add_tag(edit self, name: Str, id: Str, tag: Str) -> Int {
  if not @may_retag(name, id) { return 403 }
  if not @post(id).tags.has(tag) {
    is_pending = @rounds.any(round => round.post == id and round.outcome is :pending)
    may_be_sixth = is_pending and @post(id).author == name
    if @post(id).tags.size > 5 or (@post(id).tags.size == 5 and not may_be_sixth) { return 409 }
    @post(id).tags.push(tag)
    @post(id).additions.push((name, tag))
  }

  204
}

pub fn Forum.remove_tag(edit self, name: Str, id: Str, tag: Str) -> Int {
  if not @may_retag(name, id) { return 403 }
  if not @post(id).tags.has(tag) { return 404 }
  if @post(id).tags.size == 1 { return 409 }
  if @rounds.any(round => round.post == id and round.outcome is :pending) { return 409 }
  @post(id).tags.retain(kept => kept != tag)
  204
}

// What a verdict on this post stands for now, or none if it can't be given.
fn Forum.meaning(self, id: Str, verdict: Verdict) -> Verdict? {
  :duplicate(link) = verdict else return verdict
  original = @post(link.of)
  if link.of == id { return none }
  if original.status is :duplicate(_) { return @meaning(id, original.status) }
  if original.replies.is_empty() { none } else { verdict }
}

pub fn Forum.flag(edit self, name: Str, id: Str, verdict: Verdict) -> Int {
  if @post(id).author == name { return 403 }
  if (@post(id).status is :open) == (verdict is :open) { return 409 }
  if @post(id).flagged_at.get(name) is some(at) and @now - at < 24h * 14 { return 409 }
  reason = @meaning(id, verdict) else return 409
  if name != moderator and @person(name).reputation == 0 { return 403 }
  @post(id).flagged_at[name] = @now
  if verdict is :open { @bring(id, :reopen, @post(id).status) } else { @bring(id, :close, reason) }
  204
}

pub fn Forum.revise(edit self, id: Str, body: Str) -> Int {
  if not @count_edit(@post(id).author) { return 409 }
  if @post(id).bodies.last() == some(body) { return 204 }
  @post(id).bodies.push(body)
  @post(id).edited_at = @now
  @doubt(id)
  status = @post(id).status
  if status is not :open { @appeal(id) }
  204
}

// What an edit or a second hearing does for a closed post.
fn Forum.appeal(edit self, id: Str) {
  is_try = not @rounds.any(round => round.post == id and round.outcome is :pending)
  if is_try and @next_reopen_at(id) is not none { return }
  @bring(id, :reopen, @post(id).status)
  newest = @rounds.size - 1
  if is_try { @rounds[newest].is_try = true }
}

pub fn Forum.next_reopen_at(self, id: Str) -> Moment? {
  tries = @rounds.filter(round => round.post == id and round.is_try)
  free_at = (try tries.get(tries.size - 2)).opened_at + 24h * 30
  if @post(id).status is not :open and @now < free_at { free_at } else { none }
}

fn Forum.doubt(edit self, id: Str) {
  for edit round in @rounds {
    if round.post == id { round.is_in_doubt = true }
  }
}

fn Forum.bring(edit self, id: Str, purpose: Purpose, reason: Verdict) {
  var reasons = List<Verdict>()
  if @rounds.find_where(round => round.post == id and round.outcome is :pending) is some(at) {
    if @now - (@rounds[at].first_dealt_at else @now) < 24h * 14 {
      @rounds[at].reasons.push_unique(reason)
      return
    }

    @rounds[at].outcome = :expired
    reasons = @rounds[at].overlooked()
  }

  reasons.push_unique(reason)
  @start(id, purpose, reasons)
}

fn Round.overlooked(self) -> List<Verdict> {
  @reasons.filter(reason => not @votes.any(vote => @sightings.has((vote.voter, reason))))
}

fn Forum.start(edit self, id: Str, purpose: Purpose, reasons: List<Verdict>) {
  @doubt(id)
  closed_body = @post(id).closed_revision.map(revision => @post(id).bodies[revision - 1])
  @rounds.push(Round { post: id, purpose, opened_at: @now, reasons, closed_body })
}

fn Forum.is_new_to(self, name: Str, round: Round) -> Bool {
  @post(round.post).author != name and not round.dealt_to.has(name)
}

// This has to be called between any two actions.
pub fn Forum.watch_posts(edit self) {
  unfit = @posts.filter_map((id, post) => {
    if post.replies.is_empty() or post.status is :duplicate(_) { copy id } else { none }
  })

  for edit round in @rounds {
    if round.outcome is :pending {
      for id in unfit { round.unfit.push_unique(id) }
    }
  }
}

fn Forum.is_fair_check(self, round: Round) -> Bool {
  :settled(verdict) = round.outcome else return false
  for named in round.reasons + [verdict] {
    if named is :duplicate(link)
        and @post(link.of).edited_at is some(at)
        and at >= round.opened_at {
      return false
    }
  }

  if round.unfit.any(id => round.reasons.has(copy_of(id))) { return false }
  not round.is_in_doubt and round.votes.all(vote => {
    vote.verdict == verdict and round.reasons.all(it => round.sightings.has((vote.voter, it)))
  })
}

// What a draw from the pool may give this person. None stands for the real case.
pub fn Forum.draws(self, name: Str) -> List<Int?> {
  var draws = List<Int?>()
  for at, round in @rounds {
    if @is_fair_check(round) and @is_new_to(name, round) {
      is_obvious = round.purpose is :reopen and @meaning(round.post, round.reasons[0]) is none
      draws.push(if is_obvious { none } else { at })
    }
  }

  if draws.is_empty() { [none] } else { draws }
}

// Chance decides whether it's a check, and which, so the caller says.
pub fn Forum.deal(edit self, name: Str, drawn: Int?) -> Int {
  person = @person(name)
  if person.reputation < 5 or (person.suspended_until is some(end) and @now < end) { return 403 }
  if person.hand is some(held) { return @show(name, held) }
  oldest = @rounds.find_where(round => round.outcome is :pending and @is_new_to(name, round))
  real = oldest else return 204
  hand = Hand { round: drawn else real, is_check: drawn is not none }
  if @rounds[hand.round].dealt_to.is_empty() { @rounds[hand.round].first_dealt_at = @now }
  @rounds[hand.round].dealt_to.push(name)
  @person(name).hand = hand
  @show(name, hand)
}

fn Forum.show(edit self, name: Str, hand: Hand) -> Int {
  @person(name).last_read = @post(@rounds[hand.round].post).bodies.size
  edit round = @rounds[hand.round]
  for reason in round.reasons { round.sightings.push_unique((name, reason)) }
  204
}

// The body and the closed body in the review that this person was just shown.
pub fn Forum.reading(self, name: Str) -> (Text, Text?)? {
  round = @rounds[(try @person(name).hand).round]
  (@post(round.post).bodies[@person(name).last_read - 1], round.closed_body)
}

pub fn Forum.skip(edit self, name: Str) -> Int {
  if @person(name).hand.take() is none { 404 } else { 204 }
}

pub fn Forum.vote(edit self, name: Str, verdict: Verdict) -> Int {
  hand = @person(name).hand else return 404
  round = @rounds[hand.round]
  if @meaning(round.post, verdict) is none { return 409 }
  @person(name).hand = none
  if hand.is_check and @is_fair_check(round) {
    @mark(name, (verdict is :open) == (round.outcome is :settled(:open)))
  } else if round.outcome is :pending {
    weight = tally.Weight.of(@weight(name, round.post)) else panic("dealt to the wrong person")
    revision = @person(name).last_read
    reasons_shown = round.sightings.count(sighting => sighting.0 == name)
    @count(
      hand.round,
      round.votes + [Vote { voter: name, weight, verdict, revision, reasons_shown }],
    )
  }

  204
}

fn Forum.mark(edit self, name: Str, passed: Bool) {
  now = @now
  edit person = @person(name)
  person.passes.push(passed)
  if person.passes.size > 5 { person.passes.remove(0) }
  if person.passes.count(it => not it) == 2 {
    person.passes = []
    person.suspended_until = now + 24h * 7
  }
}

fn Forum.count(edit self, at: Int, cast: [Vote]) {
  id = @rounds[at].post
  votes = cast.filter_map(vote => Vote { ..vote, verdict: try @meaning(id, vote.verdict) })
  if votes.size < cast.size { @rounds[at].is_in_doubt = true }
  @rounds[at].votes = votes
  verdict = winner(votes) else return
  @rounds[at].outcome = :settled(verdict)
  @post(id).status = verdict
  against = votes.filter_map(vote => if vote.verdict is :open { none } else { vote.revision })
  @post(id).closed_revision = if verdict is :open { none } else { against.min() }
  if verdict is not :open and against.any(revision => revision < @post(id).bodies.size) {
    @appeal(id)
  }

  overlooked = @rounds[at].overlooked()
  if verdict is :open and not overlooked.is_empty() { @start(id, :close, overlooked) }
}

// Each vote goes in the box once for each unit of its weight.
fn winner(votes: [Vote]) -> Verdict? {
  box = votes.flat_map(vote => List.filled(vote.weight, vote.verdict))
  if box.count(it => it is :open) >= 3 { return :open }
  if box.count(it => it is not :open) < 3 { return none }
  originals = box.filter_map(it => if it is :duplicate(link) { link.of } else { none }).sorted()
  (unclear, off_topic) = (box.count(it => it is :unclear), box.count(it => it is :off_topic))
  most = max(originals.size, max(unclear, off_topic))
  if originals.size < most {
    return if unclear == most { :unclear } else { :off_topic }
  }

  var best = originals[0]
  for id in originals {
    if originals.count(it => it == id) > originals.count(it => it == best) { best = id }
  }

  copy_of(best)
}
