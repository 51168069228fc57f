// Makes changes to a plain State as the store would, with no server or disk.
import error
import server/saved_state { Tx }
import ./access
import ./state { State }

pub data FakeStore {
  state: State,  // A test may edit this directly, to get round the rules.
  now: Moment = Moment.epoch(),
  moderator: Text = "mod",
  last_id: Text = "",
}

// Returns the name or message of the rule that the change breaks, or else saves it and returns "".
// If the change is refused, this fails with that refusal.
pub fn FakeStore.rule_broken_by(
  edit self,
  member: Str,
  make: fn(edit State, edit Tx) fails error.Error,
) -> Text {
  role = if member == @moderator { access.moderator_role } else { 0 }
  var draft = copy @state, tx = saved_state.fake_tx(member, @now, role)

  // Fake changes that have the same time make the same ids, so skip those that may be in use.
  while tx.new_id() <= @last_id {}
  make(edit draft, edit tx)
  saved_state.run_rules(@state, draft, edit tx)
  if tx.broken_rule is some(rule) { return rule.text() }
  @state = draft
  @last_id = tx.new_id()
  ""
}

// Makes a change that has to keep the rules. If it's refused, this fails with that refusal.
pub fn FakeStore.change(edit self, member: Str, make: fn(edit State, edit Tx) fails error.Error) {
  broken = @rule_broken_by(member, make)
  expect broken == ""
}

// A change that's saved has 204 and no code. A refusal that has no code has its status as one.
pub data Outcome { status: Int = 204, code: Text = "" }

// Like `change`, for one that may be refused.
pub fn FakeStore.attempt(
  edit self,
  member: Str,
  make: fn(edit State, edit Tx) fails error.Error,
) -> Outcome {
  @change(member, make) catch refusal {
    (status, code) = (refusal.status, refusal.client_code())
    return Outcome { status, code: if code == "" { "{status}" } else { code } }
  }

  Outcome {}
}
