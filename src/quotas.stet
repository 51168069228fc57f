// How much one member may ever store. daily.stet has the limits on how fast they may store it.
import server/saved_state { Tx }
import ./state { State }

const post_quota = 10_000  // Questions and answers each have this quota.
const added_tag_quota = 100_000

// `State.rules` calls this. Each rule has a message, so a change that breaks it gets 409.
pub fn enforce(after: State, edit tx: Tx) {
  tx.guard_rule(
    "a member's questions are within the quota",
    questions_fit(after, tx.user_id),
    message: "You have too many questions.",
  )

  tx.guard_rule(
    "a member's answers are within the quota",
    answers_fit(after, tx.user_id),
    message: "You have too many answers.",
  )

  tx.guard_rule(
    "a member's added tags are within the quota",
    added_tags_fit(after, tx.user_id),
    message: "You have added too many tags.",
  )
}

// Whether `enforce` would refuse this State for one of the member's quotas.
pub fn are_exceeded(state: State, member: Str) -> Bool {
  not (questions_fit(state, member)
    and answers_fit(state, member)
    and added_tags_fit(state, member))
}

fn questions_fit(state: State, member: Str) -> Bool {
  state.questions.count_by(it => it.author, member) <= post_quota
}

fn answers_fit(state: State, member: Str) -> Bool {
  state.answers.count_by(it => it.author, member) <= post_quota
}

fn added_tags_fit(state: State, member: Str) -> Bool {
  state.added_tags.count_under(member) <= added_tag_quota
}
