// A case is one round of voting on a question. A question has at most one pending at a time.
import error
import json { Json }
import server/http { Anyone, Request, Response, SignedIn }
import server/saved_state { Tx }
import server/verbs { Verbs }
import ./access
import ./audit
import ./checks
import ./daily
import ./duplicates
import ./paging { Page, Paging }
import ./state { Case, database, Purpose, Question, Review, State }
import ./tally { Verdict, Vote, Weight }

const flag_interval = 24h * 14
const case_lifetime = 24h * 14
const max_reasons = 20
const max_tries = 2
const try_period = 24h * 30

pub fn add_routes(edit router: http.Router<Text>) {
  router.write("POST /questions/:id/flags", post_flag)
  router.read("GET /questions/:id/cases", list_cases)
}

// Opens a case to close or reopen the question, or joins the one that's pending.
pub fn flag(edit state: State, edit tx: Tx, id: Str, verdict: Verdict) {
  question = error.found(state.questions.get(id))
  access.check_not_author(tx.user_id, question.author)
  match (question.status is :open, verdict is :open) {
    (false, false) => fail error.conflict("the question is already closed", code: "already_closed")
    (true, true) => fail error.conflict("the question isn't closed", code: "not_closed")
    else => {}
  }

  if state.flags.get((tx.user_id, id)) is some(flagged_at) and tx.now < flagged_at + flag_interval {
    fail error.conflict("you flagged that question recently", code: "already_flagged")
  }

  reason = if verdict is :open {
    question.status
  } else {
    duplicates.resolve(state, id, verdict) else fail duplicates.bad_original()
  }

  state.flags.put((tx.user_id, id), tx.now)
  bring_case(edit state, edit tx, id, question, reason)

  // These come last, because every other refusal wins over them.
  access.check_has_reputation(state, tx)
  daily.check_flags(state, tx)
}

// Called when an author has changed their question's text. If it's closed, that asks for a vote to
// reopen it. A pending case keeps its votes, or an author could escape them by editing.
pub fn follow_edit(edit state: State, edit tx: Tx, id: Str, question: Question) {
  checks.retire(edit state, id)
  if state.cases.find(it => it.pending_for, id) is some((case_id, pending)) {
    state.cases.put(case_id, Case { ..pending, was_edited: true })
  }

  if question.status is :open { return }
  if state.is_under_review(id) {
    bring_case(edit state, edit tx, id, question, question.status)
  } else {
    use_try(edit state, edit tx, id)
  }
}

// Starts a vote to reopen a question that has none pending, if it has a try left.
fn use_try(edit state: State, edit tx: Tx, id: Str) {
  question = state.question(id)
  recent = recent_tries(question, tx.now)
  if recent.size >= max_tries { return }
  state.questions.put(id, Question { ..question, tries: recent + [tx.now] })
  open_case(edit state, edit tx, id, question, [question.status])
}

fn recent_tries(question: Question, now: Moment) -> List<Moment> {
  question.tries.filter(at => now - at < try_period)
}

// When a closed question that has no try left will have one again.
pub fn next_reopen_at(question: Question, now: Moment) -> Moment? {
  recent = recent_tries(question, now)
  if question.status is :open or recent.size < max_tries { return none }
  recent.min().map(oldest => oldest + try_period)
}

fn bring_case(edit state: State, edit tx: Tx, id: Str, question: Question, reason: Verdict) {
  var inherited = List<Verdict>()
  if state.cases.find(it => it.pending_for, id) is some((case_id, pending)) {
    if not is_overdue(state, case_id, tx.now) {
      reasons = with_reason(pending.reasons, reason)
      return state.cases.put(case_id, Case { ..pending, reasons })
    }

    // A reviewer is dealt a case only once, so one that they've all skipped needs a fresh start.
    state.cases.put(case_id, Case { ..pending, outcome: :expired })
    inherited = unseen_reasons(pending)
  }

  open_case(edit state, edit tx, id, question, with_reason(inherited, reason))
}

fn with_reason(take reasons: List<Verdict>, reason: Verdict) -> List<Verdict> {
  claim if succeeds {
    every kept in old reasons { result.has(kept) }
  }

  reasons.push_unique(reason)
  if reasons.size > max_reasons {
    fail error.conflict("the case has no room for another reason", code: "too_many_reasons")
  }

  reasons
}

// The reasons that none of a case's voters was shown, as far as is known.
fn unseen_reasons(case: Case) -> List<Verdict> {
  claim case.number is none
    or every at in 0..case.reasons.size { audit.was_seen(case, at) or result.has(case.reasons[at]) }

  if case.number is none { return [] }
  most_shown = case.votes.map(vote => vote.reasons_shown).max() else 0
  copy case.reasons[most_shown..]
}

// Puts a case at the back of the queue, for a question that has none pending.
fn open_case(edit state: State, edit tx: Tx, id: Str, question: Question, reasons: List<Verdict>) {
  is_open = question.status is :open
  state.cases.insert(tx.new_id(), Case {
    question: id,
    author: question.author,
    purpose: if is_open { :close } else { :reopen },
    opened_at: tx.now,
    reasons,
    closed_revision: if is_open { none } else { question.closed_revision },
    number: state.cases.size(),
  })

  checks.retire(edit state, id)
}

// A case's time starts when it's first dealt, so it isn't used up by waiting in the queue.
fn is_overdue(state: State, id: Str, now: Moment) -> Bool {
  deals = state.dealt.all_with_key(it => it.case, id).values()
  deals.any(dealt_at => now >= dealt_at + case_lifetime)
}

// Adds the caller's vote to their review's case, and settles the case if that makes a quorum. A
// vote that comes after the case has ended isn't counted.
pub fn cast(edit state: State, edit tx: Tx, review: Review, verdict: Verdict) {
  claim if duplicates.are_sound(old state) { duplicates.are_sound(state) }

  // So even a check that was mistaken for a real review would change nothing.
  claim if (old state).cases.row(review.case)?.outcome is some(:settled(_)) {
    identical(state, old state)
  }

  Review { case: id, revision, reasons_shown, .. } = review
  var case = state.case(id)
  if case.outcome is not :pending { return }

  power = access.voting_power(state, tx.user_id, case.question)
  weight = Weight.of(power) else panic("a case is only dealt to someone who may vote on it")
  case.votes.push(Vote { voter: tx.user_id, weight, verdict, revision, reasons_shown })
  standing = standing_votes(state, case)
  if standing.size < case.votes.size { case.has_lapsed_vote = true }
  case.votes = standing
  proof audit.counts_agree(case.votes)
  if tally.decide(case.votes) is some(decided) {
    case.outcome = :settled(decided)
    case.settled_tags = state.question(case.question).tags
    set_status(edit state, case.question, decided, case.votes)
    checks.offer(edit state, id, case, decided)
  }

  state.cases.put(id, case)
  if case.outcome is :settled(_) { hear_again(edit state, edit tx, case) }
}

// Takes up what a case that has just been settled didn't judge: the reasons that none of its voters
// saw, if it left its question open, and otherwise newer text than was voted against.
fn hear_again(edit state: State, edit tx: Tx, case: Case) {
  question = state.question(case.question)
  if question.status is :open {
    unseen = unseen_reasons(case)
    if not unseen.is_empty() {
      open_case(edit state, edit tx, case.question, question, unseen)
    }
  } else if question.closed_revision != question.revision {
    use_try(edit state, edit tx, case.question)
  }
}

// Since a vote was cast, its original may have been closed as a duplicate, even of this question,
// or lost its answers. The vote follows the new links if it can, and otherwise lapses.
fn standing_votes(state: State, case: Case) -> List<Vote> {
  claim every vote in result { duplicates.is_safe(state, case.question, vote.verdict) }
  claim every vote in result { case.votes.any(was => audit.is_same_vote(was, vote)) }
  claim every was in case.votes {
    if duplicates.is_safe(state, case.question, was.verdict) { result.has(was) }
  }

  claim every member: Text {
    audit.votes_by(result, member) <= audit.votes_by(case.votes, member)
  }

  case.votes.filter_map(vote => {
    Vote { ..vote, verdict: try duplicates.resolve(state, case.question, vote.verdict) }
  })
}

fn set_status(edit state: State, id: Str, status: Verdict, votes: [Vote]) {
  proved require duplicates.is_safe(state, id, status)
  claim if duplicates.are_sound(old state) { duplicates.are_sound(state) }

  if state.link(id) is not none and status is not :duplicate(_) {
    duplicates.note_fit(edit state, id)
  }

  state.decisions += 1
  var question = Question { ..state.question(id), status, decision: state.decisions }
  if status is not :open { question.closed_revision = oldest_against(votes) }
  state.questions.put(id, question)
}

// The oldest revision that a vote to close was on.
fn oldest_against(votes: [Vote]) -> Int {
  claim votes.any(vote => vote.verdict is not :open and vote.revision == result)
  claim votes.all(vote => vote.verdict is :open or vote.revision >= result)

  oldest = votes.filter(vote => vote.verdict is not :open).min_by(vote => vote.revision)
  oldest?.revision else panic("it takes a vote to close a question")
}

fn post_flag(caller: SignedIn<Text>, request: Request, id: Str, verdict: Verdict) -> Response {
  database.write(request, caller, (state, tx) => {
    flag(edit state, edit tx, id, verdict)
    http.empty(204)
  })
}

type Stage = pending | expired | settled
data VoteView { voter: Text, weight: Weight, verdict: Verdict, revision: Int }

data CaseView is Json {
  id: Text,
  purpose: Purpose,
  opened_at: Moment,
  reasons: List<Verdict>,
  stage: Stage = :pending,
  outcome: Verdict? = none,
  votes: List<VoteView>? = none,
}

// Votes are secret until the case is settled, so that each reviewer judges for themselves.
fn view(id: Str, case: Case) -> CaseView {
  pending = CaseView { id, purpose: case.purpose, opened_at: case.opened_at, reasons: case.reasons }
  match case.outcome {
    :pending => pending
    :expired => CaseView { ..pending, stage: :expired }
    :settled(outcome) => {
      votes = case.votes.map(vote => {
        Vote { voter, weight, verdict, revision, .. } = vote
        VoteView { voter, weight, verdict, revision }
      })

      CaseView { ..pending, stage: :settled, outcome, votes }
    }
  }
}

pub proof fn view_hides_votes(id: Str, case: Case, other: Case) {
  require case.outcome is not :settled(_), identical(other, Case { ..case, votes: other.votes })
  claim identical(view(id, case), view(id, other))
}

fn list_cases(_: Anyone, request: Request, id: Str, wanted: Paging) -> Page<CaseView> {
  database.read(request, state => {
    if not state.questions.has(id) { fail error.not_found() }
    newest_first = state.cases.all_with_key(it => it.question, id).reversed()
    paging.reply(
      newest_first.page(wanted.from, wanted.limit, (case_id, case) => view(case_id, case))
    )
  })
}
