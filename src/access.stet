// Who may do what. Every test of a caller's standing or identity is here. Each `ensure_`
// function refuses the request unless its test passes.
import error
import server/http { SignedIn }
import server/saved_state { Tx }
import ./audit
import ./state { usual_tag_limit, Question, State, Tag }

pub const moderator_role = 1
const experienced_reputation = 5
const authority_score = 10

pub fn is_experienced(state: State, member: Str) -> Bool {
  state.reputation(member) >= experienced_reputation
}

pub fn is_moderator(tx: Tx) -> Bool { tx.role >= moderator_role }

// Whether the caller is a moderator or a reviewer, even a suspended one.
pub fn is_trusted(state: State, tx: Tx) -> Bool {
  is_moderator(tx) or is_experienced(state, tx.user_id)
}

pub fn has_authority(state: State, member: Str, tag: Str) -> Bool {
  state.topic_score(member, tag) >= authority_score
}

// The question's tags, without any that this member has ever added to it. Only these earn the
// member points or give them weight, so nobody picks their own topics.
pub fn topics_for(state: State, member: Str, id: Str, question: Question) -> List<Tag> {
  question.tags.filter(tag => not state.added_tags.has((member, id, tag)))
}

// The weight of a member's vote on a question, or 0 if they have no vote on it.
pub fn voting_power(state: State, member: Str, id: Str) -> Int {
  // Extra weight always comes from a record in a topic that someone else gave the question.
  claim if result > 1 {
    state.questions.row(id) is some(stored) and any tag in stored.tags {
      state.added_tags.row((member, id, tag)) is none
        and (state.topic_scores.row((member, tag)) else 0) >= 10
    }
  }

  // It's the weight that `State.rules` holds each stored vote to.
  claim result == audit.weight_due(state, member, id)

  question = state.questions.get(id) else return 0
  if member == question.author or not is_experienced(state, member) { return 0 }
  topics = topics_for(state, member, id, question)
  if topics.any(tag => has_authority(state, member, tag)) { 2 } else { 1 }
}

pub fn ensure_may_retag(state: State, member: Str, question: Question) {
  if member != question.author { ensure_experienced(state, member) }
}

// How many tags this member may bring a question up to. No tag can be removed during a vote, so its
// author then has a place that nobody else can fill.
pub fn tag_limit(state: State, member: Str, id: Str, question: Question) -> Int {
  if member == question.author and state.is_under_review(id) {
    usual_tag_limit + 1
  } else {
    usual_tag_limit
  }
}

pub fn ensure_may_see_revisions(state: State, caller: SignedIn<Text>, question: Question) {
  if caller.id != question.author and caller.role < moderator_role {
    ensure_experienced(state, caller.id)
  }
}

pub fn ensure_may_review(state: State, tx: Tx) {
  ensure_experienced(state, tx.user_id)
  if state.reviewer(tx.user_id).suspended_until is some(end) and tx.now < end {
    fail error.forbidden(
      "you missed too many checks, and may review again at {end}",
      code: "suspended",
    )
  }
}

fn ensure_experienced(state: State, member: Str) {
  if not is_experienced(state, member) {
    fail error.forbidden("you need more reputation", code: "not_experienced")
  }
}

// Upvoting and flagging need this. Every record traces back to a moderator's upvote, so new
// accounts can't promote each other, or fill the queue.
pub fn ensure_has_reputation(state: State, tx: Tx) {
  if not is_moderator(tx) and state.reputation(tx.user_id) < 1 {
    fail error.forbidden("you need a point of reputation first", code: "no_reputation")
  }
}

pub fn ensure_author(member: Str, author: Str) {
  if member != author {
    fail error.forbidden("only its author may do that", code: "not_author")
  }
}

pub fn ensure_not_author(member: Str, author: Str) {
  if member == author {
    fail error.forbidden("that post is your own", code: "own_post")
  }
}
