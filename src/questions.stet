// Asking, reading and editing questions.
import error
import json { Json }
import server/http { Anyone, Created, Reply, Request, Response, SignedIn }
import server/saved_state { Tx }
import server/verbs { Verbs }
import ./access
import ./daily
import ./duplicates
import ./paging { Page, Paging }
import ./pool
import ./reopening
import ./state { Body, database, usual_tag_limit, Question, State, Tag, Title }
import ./tally { Verdict }

pub fn add_routes(edit router: http.Router<Text>) {
  router.write("POST /questions", post_question)
  router.read("GET /questions", list_questions)
  router.read("GET /questions/:id", get_question)
  router.write("PUT /questions/:id", put_question)
}

type Tags = List<Tag> where 1 <= it.size <= usual_tag_limit
pub data NewQuestion is Json { title: Title, body: Body, tags: Tags }

// Returns the new question's id.
pub fn ask(edit state: State, edit tx: Tx, new: NewQuestion) -> Text {
  id = tx.new_id()
  var tags = List<Tag>()
  for tag in new.tags { tags.push_unique(tag) }
  for tag in tags { state.added_tags.put((tx.user_id, id, tag), tx.now) }
  state.questions.insert(id, Question {
    author: tx.user_id,
    title: new.title,
    body: new.body,
    tags,
    asked_at: tx.now,
  })

  daily.count_or_refuse(edit state, tx, posts: 1, tags: tags.size)
  id
}

pub data NewText is Json { title: Title, body: Body }

pub fn revise(edit state: State, edit tx: Tx, id: Str, new: NewText) {
  question = error.found(state.questions.get(id))
  access.ensure_author(tx.user_id, question.author)
  revised = Question { ..question, title: new.title, body: new.body }
  if revised != question {
    state.past_revisions.insert((id, question.revision), question.current_revision())
    revision = question.revision + 1
    state.questions.put(id, Question { ..revised, revision, edited_at: tx.now })
    pool.note_edit(edit state, id)
    reopening.follow_edit(edit state, edit tx, id, revised)
  }

  // Even an edit that changes nothing takes room, since its reply may be stored.
  daily.count_or_refuse(edit state, tx, edits: 1)
}

data QuestionView is Json {
  id: Text,
  author: Text,
  title: Text,
  body: Text,
  revision: Int,
  tags: List<Tag>,
  status: Verdict,
  original: Text?,  // Where a duplicate's chain of links ends.
  closed_revision: Int?,
  next_reopen_at: Moment?,
}

fn view(state: State, id: Str, now: Moment) -> QuestionView {
  question = error.found(state.questions.get(id))
  Question { author, title, body, revision, tags, status, .. } = question
  original = status.link().map(next => duplicates.end_of_chain(state, next))
  closed_revision = if status is :open { none } else { question.closed_revision }
  QuestionView {
    id,
    author,
    title,
    body,
    revision,
    tags,
    status,
    original,
    closed_revision,
    next_reopen_at: reopening.next_reopen_at(question, now),
  }
}

fn post_question(caller: SignedIn<Text>, request: Request, new: NewQuestion) -> Response {
  database.write(request, caller, (state, tx) => {
    id = ask(edit state, edit tx, new)
    Created(view(state, id, tx.now)).respond()
  })
}

fn get_question(_: Anyone, request: Request, id: Str) -> QuestionView {
  now = Clock.now()
  database.read(request, state => view(state, id, now))
}

fn put_question(caller: SignedIn<Text>, request: Request, id: Str, new: NewText) -> Response {
  database.write(request, caller, (state, tx) => {
    revise(edit state, edit tx, id, new)
    http.json_of(200, view(state, id, tx.now))
  })
}

data Summary is Json { id: Text, title: Text, tags: List<Tag>, status: Verdict, answers: Int }

fn list_questions(_: Anyone, request: Request, wanted: Paging) -> Page<Summary> {
  database.read(request, state => {
    newest_first = state.questions.all().reversed()
    paging.reply(newest_first.page(wanted.from, wanted.limit, (id, question) => {
      Summary {
        id,
        title: question.title,
        tags: question.tags,
        status: question.status,
        answers: state.answers.count_under(id),
      }
    }))
  })
}
