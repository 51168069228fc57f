// What anyone may see of a question's cases.
import error
import json { Json }
import server/http { Anyone, Request }
import server/verbs { Verbs }
import ./paging { Page, Paging }
import ./state { Case, database, Purpose }
import ./tally { Verdict, Vote, Weight }

pub fn add_routes(edit router: http.Router<Text>) {
  router.read("GET /questions/:id/cases", list_cases)
}

type Stage = pending | expired | settled
data VoteView { voter: Text, weight: Weight, verdict: Verdict, revision: Int }

data CaseView is Json {
  id: Text,
  purpose: Purpose,
  opened_at: Moment,
  reasons: List<Verdict>,
  stage: Stage = :pending,
  outcome: Verdict? = none,
  votes: List<VoteView>? = none,
}

// Votes are secret until the case is settled, so that each reviewer judges for themselves.
fn view(id: Str, case: Case) -> CaseView {
  pending = CaseView { id, purpose: case.purpose, opened_at: case.opened_at, reasons: case.reasons }
  match case.outcome {
    :pending => pending
    :expired => CaseView { ..pending, stage: :expired }
    :settled(outcome) => {
      votes = case.votes.map(vote => {
        Vote { voter, weight, verdict, revision, .. } = vote
        VoteView { voter, weight, verdict, revision }
      })

      CaseView { ..pending, stage: :settled, outcome, votes }
    }
  }
}

pub proof fn view_hides_votes(id: Str, case: Case, other: Case) {
  require case.outcome is not :settled(_), identical(other, Case { ..case, votes: other.votes })
  claim identical(view(id, case), view(id, other))
}

fn list_cases(_: Anyone, request: Request, id: Str, wanted: Paging) -> Page<CaseView> {
  database.read(request, state => {
    if not state.questions.has(id) { fail error.not_found() }
    newest_first = state.cases.all_with_key(it => it.question, id).reversed()
    paging.reply(
      newest_first.page(wanted.from, wanted.limit, (case_id, case) => view(case_id, case))
    )
  })
}
