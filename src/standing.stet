// A member's record: the upvotes that their answers have earned, in all and in each topic.
import error
import json { Json }
import server/http { Anyone, Request, Response, SignedIn }
import server/saved_state { Tx }
import server/verbs { Verbs }
import ./access
import ./paging { Page, Paging }
import ./state { database, State }

// The most reputation that one reviewer can ever give one member, and the most points in each tag.
const max_given = 2

pub fn add_routes(edit router: http.Router<Text>) {
  router.write("POST /questions/:id/answers/:answer_id/upvotes", post_upvote)
  router.read("GET /members/:id", get_member)
  router.read("GET /members/:id/topics", list_topics)
}

// Points go to the topics that the question has now, and stay there. So retagging a question can't
// move an old answer's points into another topic.
pub fn upvote(edit state: State, tx: Tx, question_id: Str, answer_id: Str) {
  access.ensure_has_reputation(state, tx)
  question = error.found(state.questions.get(question_id))
  author = error.found(state.answers.get((question_id, answer_id))).author
  access.ensure_not_author(tx.user_id, author)
  if state.upvotes.has((answer_id, tx.user_id)) {
    fail error.conflict("you've already upvoted that answer", code: "already_upvoted")
  }

  state.upvotes.insert((answer_id, tx.user_id), tx.now)
  if not access.is_trusted(state, tx) { return }
  give_reputation(edit state, tx, author)
  for tag in access.topics_for(state, author, question_id, question) {
    invariant access.is_moderator(tx) or points_are_capped(old state, state, tx.user_id)

    give_point(edit state, tx, author, tag)
  }
}

// Each new point is counted as this giver's, and their counts have only risen, up to the cap.
spec fn points_are_capped(before: State, after: State, giver: Str) -> Bool {
  (every topic: (Text, Text) {
    key = (giver, topic.0, topic.1)
    (after.topic_scores.row(topic) else 0) - (before.topic_scores.row(topic) else 0)
      == (after.points_given.row(key) else 0) - (before.points_given.row(key) else 0)
  })
    and every key: (Text, Text, Text) {
      (was, now) = (before.points_given.row(key), after.points_given.row(key))
      was == now or (key.0 == giver and (was else 0) <= (now else 0) <= max_given)
    }
}

fn give_reputation(edit state: State, tx: Tx, member: Str) {
  if not access.is_moderator(tx) {
    given = state.reputation_given.get((tx.user_id, member)) else 0
    if given >= max_given { return }
    state.reputation_given.put((tx.user_id, member), given + 1)
  }

  state.reputations.put(member, state.reputation(member) + 1)
}

fn give_point(edit state: State, tx: Tx, member: Str, tag: Str) {
  if not access.is_moderator(tx) {
    given = state.points_given.get((tx.user_id, member, tag)) else 0
    if given >= max_given { return }
    state.points_given.put((tx.user_id, member, tag), given + 1)
  }

  state.topic_scores.put((member, tag), state.topic_score(member, tag) + 1)
}

fn post_upvote(caller: SignedIn<Text>, request: Request, id: Str, answer_id: Str) -> Response {
  database.write(request, caller, (state, tx) => {
    upvote(edit state, tx, id, answer_id)
    http.empty(204)
  })
}

data MemberView is Json { id: Text, name: Text, reputation: Int, is_experienced: Bool }

fn get_member(_: Anyone, id: Str) -> MemberView {
  member = error.found(database.members().get(id))
  state = database.state()
  MemberView {
    id,
    name: member.name,
    reputation: state.reputation(id),
    is_experienced: access.is_experienced(state, id),
  }
}

data TopicView is Json { tag: Text, score: Int, has_authority: Bool }

fn list_topics(_: Anyone, request: Request, id: Str, wanted: Paging) -> Page<TopicView> {
  _ = error.found(database.members().get(id))
  database.read(request, state => {
    rows = state.topic_scores.all().under(id)
    paging.reply(rows.page(wanted.from, wanted.limit, ((_, tag), score) => {
      TopicView { tag, score, has_authority: access.has_authority(state, id, tag) }
    }))
  })
}
