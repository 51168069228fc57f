// Flags, by which a member asks for a vote to close or reopen someone else's question.
import error
import server/http { Request, Response, SignedIn }
import server/saved_state { Tx }
import server/verbs { Verbs }
import ./access
import ./cases
import ./daily
import ./duplicates
import ./state { database, State }
import ./tally { Verdict }

const flag_interval = 24h * 14

pub fn add_routes(edit router: http.Router<Text>) {
  router.write("POST /questions/:id/flags", post_flag)
}

// Puts a reason to close or reopen the question before the reviewers.
pub fn flag(edit state: State, edit tx: Tx, id: Str, verdict: Verdict) {
  question = error.found(state.questions.get(id))
  access.ensure_not_author(tx.user_id, question.author)
  match (question.status is :open, verdict is :open) {
    (false, false) => fail error.conflict("the question is already closed", code: "already_closed")
    (true, true) => fail error.conflict("the question isn't closed", code: "not_closed")
    else => {}
  }

  if state.flags.get((tx.user_id, id)) is some(flagged_at) and tx.now < flagged_at + flag_interval {
    fail error.conflict("you flagged that question recently", code: "already_flagged")
  }

  reason = if verdict is :open {
    question.status
  } else {
    duplicates.resolve(state, id, verdict) else fail duplicates.bad_original()
  }

  state.flags.put((tx.user_id, id), tx.now)
  cases.open_join_or_replace(edit state, edit tx, id, question, reason)

  // These come last, because every other refusal wins over them.
  access.ensure_has_reputation(state, tx)
  daily.ensure_flags_within_limit(state, tx)
}

fn post_flag(caller: SignedIn<Text>, request: Request, id: Str, verdict: Verdict) -> Response {
  database.write(request, caller, (state, tx) => {
    flag(edit state, edit tx, id, verdict)
    http.empty(204)
  })
}
