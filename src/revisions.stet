// The texts that a question has had.
import error
import json { Json }
import server/http { Request, SignedIn }
import server/verbs { Verbs }
import ./access
import ./paging { Page, Paging }
import ./state { database, State }

pub fn add_routes(edit router: http.Router<Text>) {
  router.read("GET /questions/:id/revisions", list_revisions)
}

data RevisionView is Json { revision: Int, title: Text, body: Text, at: Moment? }

fn list_revisions(
  caller: SignedIn<Text>,
  request: Request,
  id: Str,
  wanted: Paging,
) -> Page<RevisionView> {
  database.read(request, state => {
    question = error.found(state.questions.get(id))
    access.ensure_may_see_revisions(state, caller, question)

    // The current revision is only stored in its question. Copying a table doesn't copy its rows.
    var revisions = copy state.past_revisions

    // allow(lost-edit): it's only added for this reply.
    revisions.put((id, question.revision), question.current_revision())
    newest_first = revisions.all().under(id).reversed()
    paging.reply(newest_first.page(wanted.from, wanted.limit, ((_, revision), text) => {
      RevisionView { revision, title: text.title, body: text.body, at: text.at }
    }))
  })
}
