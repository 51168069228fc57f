// Asking, reading and editing questions.
import error
import json { Json }
import server/http { Created, Reply, Request, Response, SignedIn }
import server/saved_state { Tx }
import server/verbs { Verbs }
import ./state { Body, database, max_tags, Question, State, Tag, Title }

pub fn add_routes(edit router: http.Router<Text>) { router.write("POST /questions", post_question) }

type Tags = List<Tag> where 1 <= it.size <= max_tags
pub data NewQuestion is Json { title: Title, body: Body, tags: Tags }

// Returns the new question's id.
pub fn ask(edit state: State, edit tx: Tx, new: NewQuestion) -> Text {
  id = tx.new_id()
  var tags = List<Tag>()
  for tag in new.tags { tags.push_unique(tag) }
  state.questions.insert(id, Question {
    author: tx.user_id,
    title: new.title,
    body: new.body,
    tags,
  })

  id
}

data QuestionView is Json { id: Text, author: Text, title: Text, body: Text, tags: List<Tag> }

fn view(state: State, id: Str) -> QuestionView {
  Question { author, title, body, tags } = error.found(state.questions.get(id))
  QuestionView { id, author, title, body, tags }
}

fn post_question(caller: SignedIn<Text>, request: Request, new: NewQuestion) -> Response {
  database.write(request, caller, (state, tx) => {
    id = ask(edit state, edit tx, new)
    Created(view(state, id)).respond()
  })
}
