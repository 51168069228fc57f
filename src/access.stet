// Who may do what. Every test of a caller's standing or identity is here.
import error
import server/saved_state { Tx }
import ./state { State }

pub const moderator_role = 1
const experienced_reputation = 5
const authority_score = 10

pub fn is_experienced(state: State, member: Str) -> Bool {
  state.reputation(member) >= experienced_reputation
}

pub fn has_authority(state: State, member: Str, tag: Str) -> Bool {
  state.topic_score(member, tag) >= authority_score
}

// Every record traces back to a moderator's upvote, so new accounts can't promote each other.
pub fn check_may_upvote(state: State, tx: Tx) {
  if tx.role < moderator_role and state.reputation(tx.user_id) == 0 {
    fail error.forbidden("you need an upvote of your own first", code: "no_reputation")
  }
}

pub fn check_author(member: Str, author: Str) {
  if member != author {
    fail error.forbidden("only its author may do that", code: "not_author")
  }
}

pub fn check_not_author(member: Str, author: Str) {
  if member == author {
    fail error.forbidden("that post is your own", code: "own_post")
  }
}
