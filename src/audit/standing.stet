// Earning reputation and points, and flagging with them: rules 10 and 11 in NOTES.md.
part of audit

pub fn enforce_standing(before: State, after: State, edit tx: Tx) {
  is_earned = tx.keeps_rule(
    "points come from reviewers, two from each at most",
    access.is_moderator(tx) or gifts_are_capped(before, after, tx.user_id),
  )
  proved require is_earned

  are_allowed = tx.keeps_rule(
    "a flag takes reputation, and is one of 20 a day",
    flags_are_allowed(before, after, tx),
  )
  proved require are_allowed
}

// Whether all that anyone has gained is counted as the caller's gift, and those counts have only
// risen, to 2 at most, for a caller who's a reviewer.
fn gifts_are_capped(before: State, after: State, caller: Str) -> Bool {
  reputation_is_counted = after.reputations.all_changes(before.reputations, (member, was, now) => {
    key = (caller, member)
    rise(was, now) == rise(before.reputation_given.get(key), after.reputation_given.get(key))
  })

  points_are_counted = after.topic_scores.all_changes(before.topic_scores, (topic, was, now) => {
    key = (caller, topic.0, topic.1)
    rise(was, now) == rise(before.points_given.get(key), after.points_given.get(key))
  })

  reputation_is_counted
    and points_are_counted
    and after.reputation_given.all_changes(before.reputation_given, ((giver, _), was, now) => {
      giver == caller and may_give(before, giver, was, now)
    })
    and after.points_given.all_changes(before.points_given, ((giver, _, _), was, now) => {
      giver == caller and may_give(before, giver, was, now)
    })
}

fn rise(was: Int?, now: Int?) -> i128 { i128(now else 0) - i128(was else 0) }

fn may_give(state: State, giver: Str, was: Int?, now: Int?) -> Bool {
  (state.reputations.get(giver) else 0) >= 5 and (was else 0) <= (now else 0) <= 2
}

fn flags_are_allowed(before: State, after: State, tx: Tx) -> Bool {
  after.flags.all_changes(before.flags, ((member, _), earlier, later) => {
    at = later else return false
    member == tx.user_id
      and at == tx.now
      and not (earlier is some(replaced) and at - replaced < 24h)
      and (access.is_moderator(tx) or may_have_flagged(after, member, at))
  })
}

// Whether the member has reputation, and at most 20 flags that are under 24 hours old.
fn may_have_flagged(state: State, member: Str, now: Moment) -> Bool {
  recent = state.flags.all_by(it => it.member_and_time).under(member).after((member, now - 24h))
  (state.reputations.get(member) else 0) >= 1 and recent.count() <= 20
}
