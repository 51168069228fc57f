// Editing a question's topic tags.
import error
import json { Json }
import server/http { Request, Response, SignedIn }
import server/saved_state { Tx }
import server/verbs { Verbs }
import ./access { voting_power }
import ./daily
import ./state { database, State, Tag }

pub fn add_routes(edit router: http.Router<Text>) {
  router.write("POST /questions/:id/tags", post_tag)
  router.write("DELETE /questions/:id/tags/:tag", delete_tag)
  router.read("GET /questions/:id/voting-power", get_voting_power)
}

pub fn add(edit state: State, tx: Tx, id: Str, tag: Tag) {
  // The editor gains no power over this question, or over any other.
  claim every question_id: Text {
    voting_power(state, tx.user_id, question_id) <= voting_power(old state, tx.user_id, question_id)
  }

  var question = error.found(state.questions.get(id))
  access.ensure_may_retag(state, tx.user_id, question)
  if question.tags.has(tag) { return }
  if question.tags.size >= access.tag_limit(state, tx.user_id, id, question) {
    fail error.conflict("the question has no room for another tag", code: "too_many_tags")
  }

  question.tags.push(tag)
  state.questions.put(id, question)
  state.added_tags.put((tx.user_id, id, tag), tx.now)
  daily.count_or_refuse(edit state, tx, tags: 1)
}

pub fn remove(edit state: State, member: Str, id: Str, tag: Tag) {
  var question = error.found(state.questions.get(id))
  access.ensure_may_retag(state, member, question)
  if not question.tags.has(tag) { fail error.not_found() }
  if question.tags.size == 1 {
    fail error.conflict("a question needs a tag", code: "last_tag")
  }

  // Losing a tag could lower its experts' weight.
  if state.is_under_review(id) {
    fail error.conflict("a question keeps its tags during a vote", code: "under_review")
  }

  question.tags.retain(kept => kept != tag)
  state.questions.put(id, question)
}

data NewTag is Json { tag: Tag }

fn post_tag(caller: SignedIn<Text>, request: Request, id: Str, new: NewTag) -> Response {
  database.write(request, caller, (state, tx) => {
    add(edit state, tx, id, new.tag)
    http.empty(204)
  })
}

fn delete_tag(caller: SignedIn<Text>, request: Request, id: Str, tag: Tag) -> Response {
  database.write(request, caller, (state, tx) => {
    remove(edit state, tx.user_id, id, tag)
    http.empty(204)
  })
}

data PowerView is Json { weight: Int }

fn get_voting_power(caller: SignedIn<Text>, request: Request, id: Str) -> PowerView {
  database.read(request, state => {
    if not state.questions.has(id) { fail error.not_found() }
    PowerView { weight: voting_power(state, caller.id, id) }
  })
}
