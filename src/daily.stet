// How much a member may do in any 24 hours. Every other refusal wins over these, so each function
// here is called last, on a State that already has what's being counted. Failing undoes that.
import error
import server/saved_state { Tx }
import ./access
import ./quotas
import ./state { Activity, State }

const period = 24h
const flags_per_day = 20
const posts_per_day = 10
const added_tags_per_day = 100
const edits_per_day = 30

// A flag's row is only replaced after 14 days, so each recent one is still there.
pub fn ensure_flags_within_limit(state: State, tx: Tx) {
  if access.is_moderator(tx) { return }
  own = state.flags.all_by(it => it.member_and_time).under(tx.user_id)
  if own.after((tx.user_id, tx.now - period)).count() > flags_per_day {
    fail error.conflict("you've raised too many flags in 24 hours", code: "too_many_flags")
  }
}

// Counts the posts and edits that the caller has just made, and the tags that they've just added.
// If that takes them over a limit, it refuses the request.
pub fn count_or_refuse(
  edit state: State,
  tx: Tx,
  posts: Size = 0,
  tags: Size = 0,
  edits: Size = 0,
) {
  // A change that's over a quota is about to get that refusal.
  if access.is_trusted(state, tx) or quotas.are_exceeded(state, tx.user_id) { return }

  earlier = state.activity.get(tx.user_id) else Activity {}
  recent = Activity {
    posts: recent_with(earlier.posts, posts, tx.now),
    tags: recent_with(earlier.tags, tags, tx.now),
    edits: recent_with(earlier.edits, edits, tx.now),
  }

  if recent.posts.size > posts_per_day {
    fail error.conflict("you've made too many posts in 24 hours", code: "too_many_posts")
  }

  if recent.tags.size > added_tags_per_day {
    fail error.conflict("you've added too many tags in 24 hours", code: "too_many_added_tags")
  }

  if recent.edits.size > edits_per_day {
    fail error.conflict("you've sent too many edits in 24 hours", code: "too_many_edits")
  }

  state.activity.put(tx.user_id, recent)
}

// The times that still count, followed by this many more at `now`.
fn recent_with(times: [Moment], more: Size, now: Moment) -> List<Moment> {
  times.filter(at => now - at < period) + List.filled(more, now)
}
