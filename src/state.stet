// The stored data. audit.stet and quotas.stet have the rules that every change to it follows.
import server/saved_state { Tx }
import server/store
import ./audit
import ./duplicates
import ./quotas
import ./tally { Verdict, Vote }

// During a vote, a question's author may add one more, which stays (`access.tag_limit`).
pub const usual_tag_limit = 5

pub type Title = Text
  where not it.is_blank() and it.size <= 300, "must be 1 to 300 bytes, and not blank"

pub type Body = Text
  where not it.is_blank() and it.size <= 30_000, "must be 1 to 30,000 bytes, and not blank"

// A tag has one spelling, so that a topic can't be added again in other letters.
pub type Tag = Text where is_tag(it), "must be 1 to 35 of a-z, 0-9 and + # . -"

fn is_tag(text: Str) -> Bool {
  1 <= text.size <= 35
    and text.bytes.all(byte => byte is 'a'..='z' | '0'..='9' | '+' | '#' | '.' | '-')
    and text.bytes.any(byte => byte != '.')  // A path couldn't name "." or "..".
}

pub data Question {
  author: Text,
  title: Title,
  body: Body,
  tags: List<Tag>,
  status: Verdict = :open,
  decision: Int = 0,          // The number of the decision that gave it this status.
  edited_at: Moment? = none,  // When its text last changed.
  asked_at: Moment? = none,   // It's missing from questions that are older than revisions.
  revision: Int = 1,          // The number of its present title and body.
  closed_revision: Int = 1,   // While it's closed, the oldest that a vote against it was on.
  tries: List<Moment> = [],   // When edits and second hearings last started votes to reopen it.
}

pub data Revision { title: Title, body: Body, at: Moment? }

pub fn Question.current_revision(self) -> Revision {
  Revision { title: @title, body: @body, at: @edited_at else @asked_at }
}

pub data QuestionIndexes { author: store.Index<Text>, original: store.Index<Text> }

pub QuestionIndexes is store.Indexes<Text, Question> {
  fn add_keys(edit self, _id: Text, question: Question) {
    @author.add(question.author)
    if question.status is :duplicate(link) { @original.add(link.of) }
  }
}

pub data Answer { author: Text, body: Body }
pub data AnswerIndexes { author: store.Index<Text> }

pub AnswerIndexes is store.Indexes<(Text, Text), Answer> {
  fn add_keys(edit self, _key: (Text, Text), answer: Answer) { @author.add(answer.author) }
}

pub data FlagIndexes { member_and_time: store.Index<(Text, Moment)> }

pub FlagIndexes is store.Indexes<(Text, Text), Moment> {
  fn add_keys(edit self, key: (Text, Text), at: Moment) { @member_and_time.add((key.0, at)) }
}

pub type Purpose = close | reopen
pub type Outcome = pending | expired | settled(Verdict)

pub data Case {
  question: Text,
  author: Text,  // The question's author.
  purpose: Purpose,
  opened_at: Moment,
  reasons: List<Verdict>,  // What the question was flagged or closed for. New ones go last.
  votes: List<Vote> = [],
  was_edited: Bool = false,       // Whether the question's text changed during the vote.
  has_lapsed_vote: Bool = false,  // Whether a vote was cast that's no longer in `votes`.
  outcome: Outcome = :pending,
  settled_tags: List<Tag>? = none,  // The question's tags when the case was settled.

  // For a case to reopen, its question's closed revision when it opened. It's missing from cases
  // that are older than revisions.
  closed_revision: Int? = none,

  // How many cases were opened before it. Read it through the two methods below.
  number: Int? = none,
}

// Whether this case opened no earlier than the one with that number.
pub fn Case.opened_since(self, number: Int) -> Bool { @number is some(own) and own >= number }

// This is only false in old data. Cases got numbers in the release that began to record what their
// voters were shown and could vote for, so a case that has no number lacks that record too.
pub fn Case.has_full_record(self) -> Bool { @number is not none }

pub data CaseIndexes {
  question: store.Index<Text>,
  pending_for: store.Index<Text>,
  queue: store.Index<Text>,
}

pub CaseIndexes is store.Indexes<Text, Case> {
  fn add_keys(edit self, id: Text, case: Case) {
    @question.add(case.question)
    if case.outcome is :pending {
      @pending_for.add_unique(case.question)
      @queue.add(id)  // Ids sort by age.
    }
  }
}

// A settled case that can be dealt as a check. Its lot is its random place in the pool.
pub data Check {
  case: Text,
  verdict: Verdict,
  lot: Int,

  // A copy of its case's `has_full_record`, since an index can't read another table. It's only
  // false in old data.
  has_full_record: Bool = false,
}

Check is store.Row { has_full_record as "is_vetted" }

pub data CheckIndexes { lot: store.Index<Int> }

pub CheckIndexes is store.Indexes<Text, Check> {
  fn add_keys(edit self, _question: Text, row: Check) {
    if row.has_full_record { @lot.add(row.lot) }  // Old rows would crowd the others out of a draw.
  }
}

// A case as it was dealt to one reviewer.
pub data Review {
  id: Text,
  case: Text,
  is_check: Bool,
  revision: Int = 1,        // The one that they were last shown.
  reasons_shown: Size = 0,  // How many reasons the case had then.
}

pub data DealIndexes { case: store.Index<Text> }

pub DealIndexes is store.Indexes<(Text, Text), Moment> {
  fn add_keys(edit self, key: (Text, Text), _at: Moment) { @case.add(key.1) }
}

pub data Reviewer {
  held: Review? = none,
  last_case: Text = "",            // How far they've come through the queue.
  recent_passes: List<Bool> = [],  // Whether they passed their latest checks, oldest first.
  suspended_until: Moment? = none,
}

// When a member made each of their latest posts and edits, and added each of their latest tags.
pub data Activity { posts: List<Moment> = [], tags: List<Moment> = [], edits: List<Moment> = [] }

pub type State {
  pub questions: store.Table<Text, Question, store.InMemory, QuestionIndexes> = store.Table(),

  // The texts that edits have replaced, by question and number.
  pub past_revisions: store.Table<(Text, Int), Revision> = store.Table(),

  // By question and answer.
  pub answers: store.Table<(Text, Text), Answer, store.InMemory, AnswerIndexes> = store.Table(),

  // By question, the number of the first case to open after it last became fit to be an original,
  // by getting its only answer or by ceasing to be a duplicate.
  pub fit_since: store.Table<Text, Int> = store.Table(),

  pub upvotes: store.Table<(Text, Text), Moment> = store.Table(),    // By answer and voter.
  pub reputations: store.Table<Text, Int> = store.Table(),           // By member.
  pub topic_scores: store.Table<(Text, Text), Int> = store.Table(),  // By member and tag.

  // What each reviewer's upvotes have earned each member. A moderator's aren't counted here.
  pub reputation_given: store.Table<(Text, Text), Int> = store.Table(),    // By giver and member.
  pub points_given: store.Table<(Text, Text, Text), Int> = store.Table(),  // And by tag.

  // Each tag that a member has ever put on a question, by member, question and tag.
  pub added_tags: store.Table<(Text, Text, Text), Moment> = store.Table(),

  // By member. It's only written while they're neither a reviewer nor a moderator.
  pub activity: store.Table<Text, Activity> = store.Table(),

  // By member and question.
  pub flags: store.Table<(Text, Text), Moment, store.InMemory, FlagIndexes> = store.Table(),

  pub cases: store.Table<Text, Case, store.InMemory, CaseIndexes> = store.Table(),
  pub reviewers: store.Table<Text, Reviewer> = store.Table(),  // By member.

  // By member and case.
  pub dealt: store.Table<(Text, Text), Moment, store.InMemory, DealIndexes> = store.Table(),

  // By question.
  pub checks: store.Table<Text, Check, store.InMemory, CheckIndexes> = store.Table(),
  pub decisions: Int = 0,  // How many cases have been settled.
}

pub State is store.Tables

// These two take an id that was stored, and not one from a request.
pub fn State.question(self, id: Str) -> Question {
  @questions.get(id) else panic("questions are never removed")
}

pub fn State.case(self, id: Str) -> Case { @cases.get(id) else panic("cases are never removed") }

// This takes a number that was stored.
pub fn State.revision(self, id: Str, number: Int) -> Revision {
  question = @question(id)
  if number == question.revision { return question.current_revision() }
  @past_revisions.get((id, number)) else panic("revisions are never removed")
}

pub fn State.next_case_number(self) -> Int { @cases.size() }

pub fn State.reviewer(self, member: Str) -> Reviewer { @reviewers.get(member) else Reviewer {} }

pub fn State.reputation(self, member: Str) -> Int { @reputations.get(member) else 0 }

pub fn State.topic_score(self, member: Str, tag: Str) -> Int {
  @topic_scores.get((member, tag)) else 0
}

pub fn State.is_answered(self, id: Str) -> Bool { @answers.count_under(id) > 0 }

// The question that this one is closed as a duplicate of.
// It's called at each step along a chain, so it mustn't copy the question's text.
pub fn State.link(self, id: Str) -> Text? {
  (try @questions.read(id, question => question.status)).link()
}

pub fn State.has_duplicates(self, id: Str) -> Bool {
  @questions.count_by(it => it.original, id) > 0
}

pub fn State.is_under_review(self, id: Str) -> Bool {
  @cases.count_by(it => it.pending_for, id) > 0
}

pub const database = saved_state.Database<State>.new()

pub State is saved_state.Stored {
  keeps_members = true

  // This runs after every change. If a rule is broken, nothing is saved.
  fn rules(before: State, after: State, edit tx: Tx) {
    // A new table won't compile until it's listed here, so decide which rules it needs.
    State {
      questions: _,
      past_revisions: _,
      answers: _,
      fit_since: _,
      upvotes: _,
      reputations: _,
      topic_scores: _,
      reputation_given: _,
      points_given: _,
      added_tags: _,
      activity: _,
      flags: _,
      cases: _,
      reviewers: _,
      dealt: _,
      checks: _,
      decisions: _,
    } = after

    // The top of audit.stet says which of these enforces each rule in NOTES.md.
    audit.enforce_chains(before, after, edit tx)
    audit.enforce_votes(before, after, edit tx)
    audit.enforce_verdicts(before, after, edit tx)
    audit.enforce_cases(before, after, edit tx)
    audit.enforce_tags(before, after, edit tx)
    audit.enforce_standing(before, after, edit tx)
    audit.enforce_answers(before, after, edit tx)
    audit.enforce_revisions(before, after, edit tx)
    audit.enforce_reopening(before, after, edit tx)
    audit.enforce_checks(before, after, edit tx)

    // These come last, so that a refusal for a quota never hides a bug.
    quotas.enforce(after, edit tx)

    // These two are true of a new forum, and every change keeps them true. This function needs a
    // `proved require` of its own anyway, to pass the audit's on to the routes.
    if not tx.skips_proof {
      proved require if duplicates.are_sound(before) { duplicates.are_sound(after) }
      proved require if audit.votes_are_single(before) { audit.votes_are_single(after) }
    }
  }
}
