// Links from duplicates to their originals.
//
// A new link always goes to the end of a chain, so it can't close a loop. A chain grows when that
// end is closed as a duplicate in its turn. Every question that's linked to keeps an answer, so
// reopening one in the middle of a chain leaves a chain that ends well.
part proofs/walks

import error
import ./state { State }
import ./tally { Link, Verdict }

// Follows links from a stored question to one that isn't a duplicate, which may be itself.
pub fn end_of_chain(state: State, id: Str) -> Text {
  claim state.link(result) is none
  claim if are_sound(state) and state.link(id) is not none { has_answer(state, result) }

  var current: Text = id
  while state.link(current) is some(next) { current = next }
  current
}

// Returns the verdict as it could be applied to this question now, with any link moved to the end
// of its chain. Returns none if that end has no answer, or the chain reaches this question.
pub fn resolve(state: State, id: Str, verdict: Verdict) -> Verdict? {
  claim if result is some(resolved) { is_safe(state, id, resolved) }
  claim if is_safe(state, id, verdict) {
    result == some(verdict)
  } else {
    result is none | some(:duplicate(_))
  }

  named = verdict.link() else return verdict
  original = follow(state, named, id)
  if not state.questions.has(original) { return none }
  if original == id or not state.is_answered(original) { return none }
  :duplicate(Link { of: original })
}

// Follows links until they end, or reach the question under review. Its own link mustn't be read:
// a check's question has the status that its case settled, so a refusal could give the check away.
fn follow(state: State, start: Str, reviewed: Str) -> Text {
  claim result == reviewed or state.link(result) is none
  claim if state.link(start) is none { result == start }
  claim any steps: Steps {
    steps.count >= 0 and result == walk(state, start, reviewed, steps.count)
  }

  var current: Text = start
  spec var taken = Steps { count: 0 }
  while current != reviewed and state.link(current) is some(next) {
    invariant taken.count >= 0 and current == walk(state, start, reviewed, taken.count)

    current = next
    spec taken = Steps { count: taken.count + 1 }
  }

  current
}

pub fn bad_original() -> error.Error {
  error.conflict(
    "a duplicate has to lead to another question that has an answer",
    code: "bad_original",
  )
}

// Each link goes to an answered question, and if that's a duplicate too, it became one later.
// `State.rules` has every change prove that it keeps this true.
pub spec fn are_sound(state: State) -> Bool {
  every id: Text {
    if state.questions.row(id) is some(question) and question.status is :duplicate(link) {
      question.decision <= state.decisions
        and has_answer(state, link.of)
        and state.questions.row(link.of) is some(original)
        and (original.status is not :duplicate(_) or original.decision > question.decision)
    }
  }
}

// Each question here is closed as a duplicate of the next.
pub spec fn is_chain(state: State, ids: [Text]) -> Bool {
  every i in 1..ids.size {
    state.questions.row(ids[i - 1])?.status is some(:duplicate(link)) and link.of == ids[i]
  }
}

spec fn has_answer(state: State, id: Str) -> Bool { state.answers.count_in(:under(id)) > 0 }

// Whether this verdict can be given to the question without spoiling any chain.
pub spec fn is_safe(state: State, id: Str, verdict: Verdict) -> Bool {
  if verdict is :duplicate(link) {
    link.of != id
      and has_answer(state, link.of)
      and state.questions.row(link.of) is some(original)
      and original.status is not :duplicate(_)
  } else {
    true
  }
}

pub proof fn new_forum_is_sound() { claim are_sound(State {}) }

// However far you follow links, you aren't back where you began, and you're at an answered
// question.
pub proof fn chains_never_loop(state: State, chain: [Text]) {
  require are_sound(state), chain.size >= 2
  require is_chain(state, chain)
  claim chain[chain.size - 1] != chain[0]
  claim state.questions.has(chain[chain.size - 1]) and has_answer(state, chain[chain.size - 1])

  // And the links run out.
  claim chain.size - 1 <= height(state, chain[0])

  decisions_rise(state, chain, chain.size - 1)
}

proof fn decisions_rise(state: State, chain: [Text], at: Int) {
  require are_sound(state), 1 <= at < chain.size
  require is_chain(state, chain)
  claim height(state, chain[at]) + at <= height(state, chain[0])

  if at > 1 { decisions_rise(state, chain, at - 1) }
}

// A bound on the links between a question and the end of its chain.
spec fn height(state: State, id: Str) -> Int {
  question = state.questions.row(id) else return 0
  if question.status is :duplicate(_) { state.decisions - question.decision + 1 } else { 0 }
}

// Whether the two have the same answers, and the same questions apart from this one.
pub spec fn agree_beyond(one: State, other: State, reviewed: Str) -> Bool {
  identical(one.answers, other.answers) and one.questions.differs_only_at(other.questions, reviewed)
}

// Whether a verdict is accepted doesn't depend on the status of the question that it's about.
pub proof fn own_status_is_ignored(one: State, other: State, id: Str, verdict: Verdict) {
  require agree_beyond(one, other, id)
  claim (resolve(one, id, verdict) is none) == (resolve(other, id, verdict) is none)

  if verdict is :duplicate(link) { ends_agree(one, other, link.of, id) }
}
