// How much a member may do in any 24 hours. Every other refusal wins over these, so each function
// here is called last, on a State that already has what's being counted. Failing undoes that.
import error
import server/saved_state { Tx }
import ./access
import ./state { State }

const period = 24h
const max_flags = 20

// A flag's row is only replaced after 14 days, so each recent one is still there.
pub fn check_flags(state: State, tx: Tx) {
  if access.is_moderator(tx) { return }
  own = state.flags.all_by(it => it.member_and_time).under(tx.user_id)
  if own.after((tx.user_id, tx.now - period)).count() > max_flags {
    fail error.conflict("you've raised too many flags in 24 hours", code: "too_many_flags")
  }
}
