// Posting, listing, editing, deleting and moving answers.
import error
import json { Json }
import server/http { Anyone, Created, Reply, Request, Response, SignedIn, Staff }
import server/saved_state { Tx }
import server/verbs { Verbs }
import ./access
import ./daily
import ./duplicates
import ./paging { Page, Paging }
import ./pool
import ./state { Answer, Body, database, State }

pub fn add_routes(edit router: http.Router<Text>) {
  router.write("POST /questions/:id/answers", post_answer)
  router.read("GET /questions/:id/answers", list_answers)
  router.write("PUT /questions/:id/answers/:answer_id", put_answer)
  router.write("DELETE /questions/:id/answers/:answer_id", delete_answer)
  router.write("POST /questions/:id/answers/:answer_id/move", post_move)
}

// Returns the new answer's id.
pub fn add(edit state: State, edit tx: Tx, question_id: Str, body: Body) -> Text {
  claim if duplicates.are_sound(old state) { duplicates.are_sound(state) }

  status = error.found(state.questions.read(question_id, question => question.status))
  if status is not :open {
    fail error.conflict("the question is closed", code: "closed")
  }

  if not state.is_answered(question_id) { pool.note_fit(edit state, question_id) }
  id = tx.new_id()
  state.answers.insert((question_id, id), Answer { author: tx.user_id, body })
  daily.count_or_refuse(edit state, tx, posts: 1)
  id
}

// Replaces an answer's text, whatever its question's status. The old text isn't kept.
pub fn revise(edit state: State, tx: Tx, question_id: Str, id: Str, body: Body) -> Answer {
  answer = error.found(state.answers.get((question_id, id)))
  access.ensure_author(tx.user_id, answer.author)
  revised = Answer { ..answer, body }
  state.answers.put((question_id, id), revised)
  daily.count_or_refuse(edit state, tx, edits: 1)
  revised
}

// The points that the answer earned are kept, along with the upvotes that gave them.
pub fn remove(edit state: State, member: Str, question_id: Str, id: Str) {
  claim if duplicates.are_sound(old state) { duplicates.are_sound(state) }

  answer = error.found(state.answers.get((question_id, id)))
  access.ensure_author(member, answer.author)
  ensure_can_spare_answer(state, question_id)
  state.answers.remove((question_id, id))
}

// Moves a duplicate's answer to the end of its chain, and returns that question's id. The answer
// keeps its own id, which is what its upvotes are stored under and what lists are sorted by.
pub fn move(edit state: State, question_id: Str, id: Str) -> Text {
  claim if duplicates.are_sound(old state) { duplicates.are_sound(state) }

  // No upvote, reputation, point, question, case or daily count changes.
  claim identical(state, State { ..old state, answers: state.answers })

  // No answer is lost or copied.
  claim state.answers.count_in(:all) == (old state).answers.count_in(:all)

  // This one leaves for an empty place, just as it was, and every other stays where it is.
  claim if succeeds {
    (old state).answers.row((question_id, id)) is some(moved)
      and (old state).answers.row((result, id)) is none
      and state.answers.row((question_id, id)) is none
      and state.answers.row((result, id)) == some(moved)
      and every key: (Text, Text) {
        (key.1 == id and (key.0 == question_id or key.0 == result))
          or state.answers.row(key) == (old state).answers.row(key)
      }
  } else {
    identical(state, old state)
  }

  answer = error.found(state.answers.get((question_id, id)))
  if state.link(question_id) is none {
    fail error.conflict("the question isn't a duplicate", code: "not_duplicate")
  }

  if state.is_under_review(question_id) {
    fail error.conflict("the question has a pending case", code: "under_review")
  }

  original = duplicates.end_of_chain(state, question_id)
  if state.question(original).status is not :open {
    fail error.conflict("the original is closed", code: "closed")
  }

  ensure_can_spare_answer(state, question_id)
  state.answers.remove((question_id, id))
  state.answers.insert((original, id), answer)
  original
}

// Even a question in the middle of a chain keeps one, since reopening it would end the chain there.
fn ensure_can_spare_answer(state: State, question_id: Str) {
  if state.has_duplicates(question_id) and state.answers.count_under(question_id) == 1 {
    fail error.conflict("duplicates rely on that answer", code: "last_answer")
  }
}

data NewAnswer is Json { body: Body }
data AnswerView is Json { id: Text, author: Text, body: Text, upvotes: Int }

fn view(state: State, id: Str, answer: Answer) -> AnswerView {
  upvotes = state.upvotes.count_under(id)
  AnswerView { id, author: answer.author, body: answer.body, upvotes }
}

fn post_answer(caller: SignedIn<Text>, request: Request, id: Str, new: NewAnswer) -> Response {
  database.write(request, caller, (state, tx) => {
    answer_id = add(edit state, edit tx, id, new.body)
    Created(AnswerView { id: answer_id, author: tx.user_id, body: new.body, upvotes: 0 }).respond()
  })
}

fn list_answers(_: Anyone, request: Request, id: Str, wanted: Paging) -> Page<AnswerView> {
  database.read(request, state => {
    if not state.questions.has(id) { fail error.not_found() }
    rows = state.answers.all().under(id)
    paging.reply(rows.page(wanted.from, wanted.limit, ((_, answer_id), answer) => {
      view(state, answer_id, answer)
    }))
  })
}

fn put_answer(
  caller: SignedIn<Text>,
  request: Request,
  id: Str,
  answer_id: Str,
  new: NewAnswer,
) -> Response {
  database.write(request, caller, (state, tx) => {
    revised = revise(edit state, tx, id, answer_id, new.body)
    http.json_of(200, view(state, answer_id, revised))
  })
}

fn delete_answer(caller: SignedIn<Text>, request: Request, id: Str, answer_id: Str) -> Response {
  database.write(request, caller, (state, tx) => {
    remove(edit state, tx.user_id, id, answer_id)
    http.empty(204)
  })
}

data MoveView is Json { question: Text }

fn post_move(caller: Staff<Text>, request: Request, id: Str, answer_id: Str) -> Response {
  database.write(request, caller, (state, _) => {
    http.json_of(200, MoveView { question: move(edit state, id, answer_id) })
  })
}
