// The stored data, and the rules that every change to it follows.
import server/saved_state { Tx }
import server/store
import ./access
import ./audit
import ./duplicates
import ./tally { Verdict, Vote }

pub const max_tags = 5
const max_posts = 10_000
const max_added_tags = 100_000

pub type Title = Text
  where not it.is_blank() and it.size <= 300, "must be 1 to 300 bytes, and not blank"

pub type Body = Text
  where not it.is_blank() and it.size <= 30_000, "must be 1 to 30,000 bytes, and not blank"

// A tag has one spelling, so that a topic can't be added again in other letters.
pub type Tag = Text where is_tag(it), "must be 1 to 35 of a-z, 0-9 and + # . -"

fn is_tag(text: Str) -> Bool {
  1 <= text.size <= 35
    and text.bytes.all(byte => byte is 'a'..='z' | '0'..='9' | '+' | '#' | '.' | '-')
    and text.bytes.any(byte => byte != '.')  // A path couldn't name "." or "..".
}

pub data Question {
  author: Text,
  title: Title,
  body: Body,
  tags: List<Tag>,
  status: Verdict = :open,
  decision: Int = 0,          // The number of the decision that gave it this status.
  edited_at: Moment? = none,  // When its text last changed.
  asked_at: Moment? = none,   // It's missing from questions that are older than revisions.
  revision: Int = 1,          // The number of its present title and body.
  closed_revision: Int = 1,   // While it's closed, the oldest that a vote against it was on.
  tries: List<Moment> = [],   // When edits and second hearings last started votes to reopen it.
}

pub data Revision { title: Title, body: Body, at: Moment? }

pub fn Question.current_revision(self) -> Revision {
  Revision { title: @title, body: @body, at: @edited_at else @asked_at }
}

pub data QuestionIndexes { author: store.Index<Text>, original: store.Index<Text> }

pub QuestionIndexes is store.Indexes<Text, Question> {
  fn add_keys(edit self, _id: Text, question: Question) {
    @author.add(question.author)
    if question.status is :duplicate(link) { @original.add(link.of) }
  }
}

pub data Answer { author: Text, body: Body }
pub data AnswerIndexes { author: store.Index<Text> }

pub AnswerIndexes is store.Indexes<(Text, Text), Answer> {
  fn add_keys(edit self, _key: (Text, Text), answer: Answer) { @author.add(answer.author) }
}

pub data FlagIndexes { member_and_time: store.Index<(Text, Moment)> }

pub FlagIndexes is store.Indexes<(Text, Text), Moment> {
  fn add_keys(edit self, key: (Text, Text), at: Moment) { @member_and_time.add((key.0, at)) }
}

pub type Purpose = close | reopen
pub type Outcome = pending | expired | settled(Verdict)

pub data Case {
  question: Text,
  author: Text,  // The question's author.
  purpose: Purpose,
  opened_at: Moment,
  reasons: List<Verdict>,  // What the question was flagged or closed for. New ones go last.
  votes: List<Vote> = [],
  was_edited: Bool = false,       // Whether the question's text changed during the vote.
  has_lapsed_vote: Bool = false,  // Whether a vote was cast that's no longer in `votes`.
  outcome: Outcome = :pending,
  settled_tags: List<Tag>? = none,  // The question's tags when the case was settled.

  // For a case to reopen, its question's closed revision when it opened. It's missing from cases
  // that are older than revisions.
  closed_revision: Int? = none,

  // How many cases were opened before it. It's missing from those that are too old to have a full
  // record of what their voters were shown and could vote for.
  number: Int? = none,
}

pub data CaseIndexes {
  question: store.Index<Text>,
  pending_for: store.Index<Text>,
  queue: store.Index<Text>,
}

pub CaseIndexes is store.Indexes<Text, Case> {
  fn add_keys(edit self, id: Text, case: Case) {
    @question.add(case.question)
    if case.outcome is :pending {
      @pending_for.add_unique(case.question)
      @queue.add(id)  // Ids sort by age.
    }
  }
}

// A settled case that can be dealt as a check. Its lot is its random place in the pool.
pub data Check {
  case: Text,
  verdict: Verdict,
  lot: Int,
  is_vetted: Bool = false,  // It's false for a case that's too old to have a number.
}

pub data CheckIndexes { lot: store.Index<Int> }

pub CheckIndexes is store.Indexes<Text, Check> {
  fn add_keys(edit self, _question: Text, row: Check) {
    if row.is_vetted { @lot.add(row.lot) }  // The others would use up a draw's tries.
  }
}

// A case as it was dealt to one reviewer.
pub data Review {
  id: Text,
  case: Text,
  is_check: Bool,
  revision: Int = 1,        // The one that they were last shown.
  reasons_shown: Size = 0,  // How many reasons the case had then.
}

pub data DealIndexes { case: store.Index<Text> }

pub DealIndexes is store.Indexes<(Text, Text), Moment> {
  fn add_keys(edit self, key: (Text, Text), _at: Moment) { @case.add(key.1) }
}

pub data Reviewer {
  held: Review? = none,
  last_case: Text = "",            // How far they've come through the queue.
  recent_passes: List<Bool> = [],  // Whether they passed their latest checks, oldest first.
  suspended_until: Moment? = none,
}

// When a member made each of their latest posts and edits, and added each of their latest tags.
pub data Activity { posts: List<Moment> = [], tags: List<Moment> = [], edits: List<Moment> = [] }

pub type State {
  pub questions: store.Table<Text, Question, store.InMemory, QuestionIndexes> = store.Table(),

  // The texts that edits have replaced, by question and number.
  pub past_revisions: store.Table<(Text, Int), Revision> = store.Table(),

  // By question and answer.
  pub answers: store.Table<(Text, Text), Answer, store.InMemory, AnswerIndexes> = store.Table(),

  // By question, how many cases had been opened when it last became fit to be an original, by
  // getting its only answer or by ceasing to be a duplicate.
  pub fit_since: store.Table<Text, Int> = store.Table(),

  pub upvotes: store.Table<(Text, Text), Moment> = store.Table(),    // By answer and voter.
  pub reputations: store.Table<Text, Int> = store.Table(),           // By member.
  pub topic_scores: store.Table<(Text, Text), Int> = store.Table(),  // By member and tag.

  // What each reviewer's upvotes have earned each member. A moderator's aren't counted here.
  pub reputation_given: store.Table<(Text, Text), Int> = store.Table(),    // By giver and member.
  pub points_given: store.Table<(Text, Text, Text), Int> = store.Table(),  // And by tag.

  // Each tag that a member has ever put on a question, by member, question and tag.
  pub added_tags: store.Table<(Text, Text, Text), Moment> = store.Table(),

  // By member. It's only written while they're neither a reviewer nor a moderator.
  pub activity: store.Table<Text, Activity> = store.Table(),

  // By member and question.
  pub flags: store.Table<(Text, Text), Moment, store.InMemory, FlagIndexes> = store.Table(),

  pub cases: store.Table<Text, Case, store.InMemory, CaseIndexes> = store.Table(),
  pub reviewers: store.Table<Text, Reviewer> = store.Table(),  // By member.

  // By member and case.
  pub dealt: store.Table<(Text, Text), Moment, store.InMemory, DealIndexes> = store.Table(),

  // By question.
  pub checks: store.Table<Text, Check, store.InMemory, CheckIndexes> = store.Table(),
  pub decisions: Int = 0,  // How many cases have been settled.
}

pub State is store.Tables

// These two take an id that was stored, and not one from a request.
pub fn State.question(self, id: Str) -> Question {
  @questions.get(id) else panic("questions are never removed")
}

pub fn State.case(self, id: Str) -> Case { @cases.get(id) else panic("cases are never removed") }

// This takes a number that was stored.
pub fn State.revision(self, id: Str, number: Int) -> Revision {
  question = @question(id)
  if number == question.revision { return question.current_revision() }
  @past_revisions.get((id, number)) else panic("revisions are never removed")
}

pub fn State.reviewer(self, member: Str) -> Reviewer { @reviewers.get(member) else Reviewer {} }

pub fn State.reputation(self, member: Str) -> Int { @reputations.get(member) else 0 }

pub fn State.topic_score(self, member: Str, tag: Str) -> Int {
  @topic_scores.get((member, tag)) else 0
}

pub fn State.is_answered(self, id: Str) -> Bool { @answers.count_under(id) > 0 }

// The question that this one is closed as a duplicate of.
// It's called at each step along a chain, so it mustn't copy the question's text.
pub fn State.link(self, id: Str) -> Text? {
  (try @questions.read(id, question => question.status)).link()
}

pub fn State.has_duplicates(self, id: Str) -> Bool {
  @questions.count_by(it => it.original, id) > 0
}

pub fn State.is_under_review(self, id: Str) -> Bool {
  @cases.count_by(it => it.pending_for, id) > 0
}

// Whether `State.rules` would refuse this for one of the member's quotas.
pub fn State.is_over_quota(self, member: Str) -> Bool {
  @questions.count_by(it => it.author, member) > max_posts
    or @answers.count_by(it => it.author, member) > max_posts
    or @added_tags.count_under(member) > max_added_tags
}

pub const database = saved_state.Database<State>.new()

pub State is saved_state.Stored {
  keeps_members = true

  // This runs after every change. If a rule is broken, nothing is saved.
  fn rules(before: State, after: State, edit tx: Tx) {
    // A new table won't compile until it's listed here.
    State {
      questions,
      past_revisions,
      answers,
      fit_since: _,
      upvotes: _,
      reputations: _,
      topic_scores: _,
      reputation_given: _,
      points_given: _,
      added_tags,
      activity: _,
      flags,
      cases,
      reviewers,
      dealt,
      checks,
      decisions: _,
    } = after

    links_are_sound = questions.all_changes(before.questions, (id, _, _) => {
      original = after.link(id) else return true
      before.link(id) == some(original)
        or (after.link(original) is none and after.is_answered(original))
    })

    tx.guard_rule("a new link goes to an answered question that isn't a duplicate", links_are_sound)

    stays_answered = answers.all_changes(before.answers, ((id, _), _, _) => {
      after.is_answered(id) or not after.has_duplicates(id)
    })

    tx.guard_rule("an original keeps an answer", stays_answered)

    is_voted_for = questions.all_changes(before.questions, (id, earlier, later) => {
      status = later?.status else return false
      if status == (earlier?.status else :open) { return true }
      (case_id, _) = before.cases.find(it => it.pending_for, id) else return false
      cases.get(case_id)?.outcome == some(:settled(status))
    })

    kept_is_voted_for =
      tx.keeps_rule("only the votes on a case change a question's state", is_voted_for)
    proved require kept_is_voted_for

    votes_are_fair = cases.all_changes(before.cases, (_, _, later) => {
      case = later else return true
      case.votes.all(vote => {
        vote.voter != case.author and case.votes.count(other => other.voter == vote.voter) == 1
      })
    })

    tx.guard_rule("nobody votes twice, or on their own question", votes_are_fair)

    handles_no_check = reviewers.all_changes(before.reviewers, (_, earlier, later) => {
      earlier?.held?.is_check != true and later?.held?.is_check != true
    })

    changes_nothing_real = questions.all_changes(before.questions, (_, _, _) => false)
      and cases.all_changes(before.cases, (_, _, _) => false)

    is_harmless = handles_no_check or changes_nothing_real
    kept_is_harmless = tx.keeps_rule("a check changes no question or case", is_harmless)
    proved require kept_is_harmless

    votes_are_genuine = cases.all_changes(before.cases, (id, _, later) => {
      audit.are_genuine(before, tx.user_id, id, later else return true)
    })

    kept_votes_are_genuine =
      tx.keeps_rule("a vote is cast by its reviewer, at their weight", votes_are_genuine)
    proved require kept_votes_are_genuine

    record_is_kept = cases.all_changes(before.cases, (_, earlier, later) => {
      audit.keeps_record(before, earlier else return true, later else return false)
    })

    kept_record_is_kept =
      tx.keeps_rule("a case keeps its votes, and is final once it ends", record_is_kept)
    proved require kept_record_is_kept

    have_their_time = cases.all_changes(before.cases, (id, _, later) => {
      audit.has_its_time(before, id, later else return true, tx.now)
    })

    kept_have_their_time =
      tx.keeps_rule("a case only expires 14 days after a deal", have_their_time)
    proved require kept_have_their_time

    deals_are_dated =
      dealt.all_changes(before.dealt, (_, _, later) => { later is some(at) and at == tx.now })

    kept_deals_are_dated = tx.keeps_rule("a deal is never backdated or removed", deals_are_dated)
    proved require kept_deals_are_dated

    are_counted = cases.all_changes(before.cases, (_, earlier, later) => {
      case = later else return true
      is_as_before = case.outcome is not :settled(_) and earlier?.votes == some(case.votes)
      is_as_before or audit.is_counted(after, case)
    })

    kept_are_counted = tx.keeps_rule("a case is settled as its votes decide", are_counted)
    proved require kept_are_counted

    tags_are_signed = questions.all_changes(before.questions, (id, earlier, later) => {
      question = later else return true
      question.tags.all(tag => {
        (earlier is some(was) and was.tags.has(tag)) or added_tags.has((tx.user_id, id, tag))
      })
    })

    kept_tags_are_signed = tx.keeps_rule("whoever adds a tag is recorded", tags_are_signed)
    proved require kept_tags_are_signed

    is_remembered = added_tags.all_changes(before.added_tags, (_, _, later) => later is not none)
    kept_is_remembered = tx.keeps_rule("who added a tag is never forgotten", is_remembered)
    proved require kept_is_remembered

    is_earned = access.is_moderator(tx) or audit.gifts_are_capped(before, after, tx.user_id)
    kept_is_earned = tx.keeps_rule("points come from reviewers, two from each at most", is_earned)
    proved require kept_is_earned

    flags_are_allowed = flags.all_changes(before.flags, ((member, _), earlier, later) => {
      at = later else return false
      member == tx.user_id
        and at == tx.now
        and not (earlier is some(replaced) and at - replaced < 24h)
        and (access.is_moderator(tx) or audit.may_have_flagged(after, member, at))
    })

    kept_flags_are_allowed =
      tx.keeps_rule("a flag takes reputation, and is one of 20 a day", flags_are_allowed)
    proved require kept_flags_are_allowed

    answers_are_in_time = answers.all_changes(before.answers, ((id, _), earlier, later) => {
      is_new = earlier is none and later is not none
      not is_new or (audit.is_open(before, id) and audit.is_open(after, id))
    })

    kept_answers_are_in_time =
      tx.keeps_rule("a closed question gains no answer", answers_are_in_time)
    proved require kept_answers_are_in_time

    edits_are_own = answers.all_changes(before.answers, (_, earlier, later) => {
      audit.is_own_edit(before, after, tx.user_id, earlier else return true, later else return true)
    })

    kept_edits_are_own =
      tx.keeps_rule("only its author edits an answer, and no score changes", edits_are_own)
    proved require kept_edits_are_own

    texts_are_kept = questions.all_changes(before.questions, (id, earlier, later) => {
      audit.keeps_text(after, id, earlier else return true, later else return false)
    })

    revisions_are_fixed = texts_are_kept
      and past_revisions.all_changes(before.past_revisions, (_, earlier, _) => earlier is none)

    kept_revisions_are_fixed = tx.keeps_rule("a revision never changes", revisions_are_fixed)
    proved require kept_revisions_are_fixed

    reviews_are_current = reviewers.all_changes(before.reviewers, (member, earlier, later) => {
      held = later?.held else return true
      earlier?.held == some(held) or (member == tx.user_id and audit.is_current(after, held))
    })

    kept_reviews_are_current =
      tx.keeps_rule("a review is shown to its holder, on the current revision", reviews_are_current)
    proved require kept_reviews_are_current

    are_heard_fairly = cases.all_changes(before.cases, (_, _, later) => {
      audit.is_heard_fairly(before, after, later else return true, tx.now)
    })

    kept_are_heard_fairly =
      tx.keeps_rule("a vote against older text earns a second hearing", are_heard_fairly)
    proved require kept_are_heard_fairly

    reasons_are_kept = cases.all_changes(before.cases, (_, earlier, later) => {
      audit.keeps_reasons(before, earlier, later else return true)
    })

    kept_reasons_are_kept =
      tx.keeps_rule("a case keeps its number and its reasons", reasons_are_kept)
    proved require kept_reasons_are_kept

    are_passed_on = cases.all_changes(before.cases, (_, _, later) => {
      audit.passes_on_unseen(after, later else return true)
    })

    kept_are_passed_on = tx.keeps_rule("an unseen reason goes on to a fresh case", are_passed_on)
    proved require kept_are_passed_on

    marks_are_due = reviewers.all_changes(before.reviewers, (member, earlier, later) => {
      (was, now) = (earlier else Reviewer {}, later else return false)
      (now.recent_passes == was.recent_passes and now.suspended_until == was.suspended_until)
        or (member == tx.user_id and audit.holds_pooled_check(before, was))
    })

    kept_marks_are_due = tx.keeps_rule("only a check from the pool is marked", marks_are_due)
    proved require kept_marks_are_due

    pool_is_fair = checks.all_changes(before.checks, (_, _, later) => {
      audit.is_fair_test(after, later?.case else return true)
    })

    kept_pool_is_fair =
      tx.keeps_rule("a check's voters saw each reason, and could vote for it", pool_is_fair)
    proved require kept_pool_is_fair

    fitness_is_dated = audit.fitness_is_dated(before, after)
    tx.guard_rule("it's recorded when a question becomes fit to be an original", fitness_is_dated)

    tries_are_real = questions.all_changes(before.questions, (id, earlier, later) => {
      (was, tries) = (earlier?.tries else [], later?.tries else return true)
      tries == was
        or (audit.is_next_try(was, tries, tx.now)
          and audit.starts_vote_to_reopen(before, after, id))
    })

    kept_tries_are_real =
      tx.keeps_rule("a try starts a vote, and is one of two in 30 days", tries_are_real)
    proved require kept_tries_are_real

    tx.guard_rule(
      "a member's questions are within the quota",
      questions.count_by(it => it.author, tx.user_id) <= max_posts,
      message: "You have too many questions.",
    )

    tx.guard_rule(
      "a member's answers are within the quota",
      answers.count_by(it => it.author, tx.user_id) <= max_posts,
      message: "You have too many answers.",
    )

    tx.guard_rule(
      "a member's added tags are within the quota",
      added_tags.count_under(tx.user_id) <= max_added_tags,
      message: "You have added too many tags.",
    )

    // Only the tests that break a rule on purpose skip this.
    if not tx.skips_proof {
      proved require if duplicates.are_sound(before) { duplicates.are_sound(after) }
      proved require if duplicates.are_sound(before) { fitness_is_dated }
      proved require if audit.votes_are_single(before) { audit.votes_are_single(after) }

      // Nothing that a member does, with tags or otherwise, gives them more say over any question.
      proved require every id: Text {
        audit.weight_due(after, tx.user_id, id) <= audit.weight_due(before, tx.user_id, id)
      }

      // Nor does it give anyone else less say over a question whose case is pending.
      proved require every id: Text, member: Text {
        if member != tx.user_id
            and before.cases.row(id) is some(case)
            and case.outcome is :pending {
          audit.weight_due(after, member, case.question)
            >= audit.weight_due(before, member, case.question)
        }
      }
    }
  }
}
