// Links from duplicates to their originals.
//
// A new link always goes to the end of a chain, so it can't close a loop. A chain grows when that
// end is closed as a duplicate in its turn. Every question that's linked to keeps an answer, so
// reopening one in the middle of a chain leaves a chain that ends well.
import error
import ./state { State }
import ./tally { Link, Verdict }

// Follows links from a stored question to one that isn't a duplicate, which may be itself.
pub fn end_of_chain(state: State, id: Str) -> Text {
  var current: Text = id
  while state.link(current) is some(next) { current = next }
  current
}

// Returns the verdict as it could be applied to this question now, with any link moved to the end
// of its chain. Returns none if that end has no answer, or is this question.
pub fn resolve(state: State, id: Str, verdict: Verdict) -> Verdict? {
  named = verdict.link() else return verdict
  original = end_of_chain(state, named)
  if named == id or original == id or not state.is_answered(original) { return none }
  :duplicate(Link { of: original })
}

pub fn bad_original() -> error.Error {
  error.conflict(
    "a duplicate has to lead to another question that has an answer",
    code: "bad_original",
  )
}
