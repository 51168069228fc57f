// The stored data, and the rules that every change to it follows.
import server/saved_state { Tx }
import server/store

pub const max_tags = 5
const max_posts = 10_000

pub type Title = Text
  where not it.is_blank() and it.size <= 300, "must be 1 to 300 bytes, and not blank"

pub type Body = Text
  where not it.is_blank() and it.size <= 30_000, "must be 1 to 30,000 bytes, and not blank"

// A tag has one spelling, so that a topic can't be added again in other letters.
pub type Tag = Text where is_tag(it), "must be 1 to 35 of a-z, 0-9 and + # . -"

fn is_tag(text: Str) -> Bool {
  1 <= text.size <= 35
    and text.bytes.all(byte => byte is 'a'..='z' | '0'..='9' | '+' | '#' | '.' | '-')
    and text.bytes.any(byte => byte != '.')  // A path couldn't name "." or "..".
}

pub data Question { author: Text, title: Title, body: Body, tags: List<Tag> }
pub data QuestionIndexes { author: store.Index<Text> }

pub QuestionIndexes is store.Indexes<Text, Question> {
  fn add_keys(edit self, _id: Text, question: Question) { @author.add(question.author) }
}

pub data Answer { author: Text, body: Body }
pub data AnswerIndexes { author: store.Index<Text> }

pub AnswerIndexes is store.Indexes<(Text, Text), Answer> {
  fn add_keys(edit self, _key: (Text, Text), answer: Answer) { @author.add(answer.author) }
}

pub type State {
  pub questions: store.Table<Text, Question, store.InMemory, QuestionIndexes> = store.Table(),

  // By question and answer.
  pub answers: store.Table<(Text, Text), Answer, store.InMemory, AnswerIndexes> = store.Table(),

  pub upvotes: store.Table<(Text, Text), Moment> = store.Table(),    // By answer and voter.
  pub reputations: store.Table<Text, Int> = store.Table(),           // By member.
  pub topic_scores: store.Table<(Text, Text), Int> = store.Table(),  // By member and tag.
}

pub State is store.Tables

pub fn State.reputation(self, member: Str) -> Int { @reputations.get(member) else 0 }

pub fn State.topic_score(self, member: Str, tag: Str) -> Int {
  @topic_scores.get((member, tag)) else 0
}

pub const database = saved_state.Database<State>.new()

pub State is saved_state.Stored {
  keeps_members = true

  // This runs after every change. If a rule is broken, nothing is saved.
  fn rules(_before: State, after: State, edit tx: Tx) {
    // A new table won't compile until it's listed here.
    State { questions, answers, upvotes: _, reputations: _, topic_scores: _ } = after

    tx.guard_rule(
      "a member's questions are within the quota",
      questions.count_by(it => it.author, tx.user_id) <= max_posts,
      message: "You have too many questions.",
    )

    tx.guard_rule(
      "a member's answers are within the quota",
      answers.count_by(it => it.author, tx.user_id) <= max_posts,
      message: "You have too many answers.",
    )
  }
}
