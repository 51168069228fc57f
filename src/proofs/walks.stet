// Why `follow` ends at the same question, whatever the status of the one under review.
part of duplicates

spec data Steps { count: Int }

// Where `follow` has come to after this many steps.
spec fn walk(state: State, start: Str, reviewed: Str, steps: Int) -> Text {
  require start.size <= Size.max_items()
  claim result.size <= Size.max_items()

  if steps <= 0 { return start }
  at = walk(state, start, reviewed, steps - 1)
  if at == reviewed { return at }
  if state.questions.row(at)?.status is some(:duplicate(link)) { link.of } else { at }
}

// Whether this many steps bring it to where it stops.
spec fn stops(state: State, start: Str, reviewed: Str, steps: Int) -> Bool {
  require start.size <= Size.max_items()

  at = walk(state, start, reviewed, steps)
  steps >= 0 and (at == reviewed or state.questions.row(at)?.status is not some(:duplicate(_)))
}

proof fn ends_agree(one: State, other: State, start: Str, reviewed: Str) {
  require agree_beyond(one, other, reviewed),
    start.size <= Size.max_items(),
    reviewed.size <= Size.max_items()
  claim follow(one, start, reviewed) == follow(other, start, reviewed)

  prove every first: Steps, second: Steps {
    if stops(one, start, reviewed, first.count) and stops(other, start, reviewed, second.count) {
      walk(one, start, reviewed, first.count) == walk(other, start, reviewed, second.count)
    }
  } by {
    // The two walks are in step, and each stays where it stops. So compare them after both have.
    walks_agree(one, other, start, reviewed, first.count + second.count)
    walk_stays(one, start, reviewed, first.count, second.count)
    walk_stays(other, start, reviewed, second.count, first.count)
  }
}

proof fn walks_agree(one: State, other: State, start: Str, reviewed: Str, steps: Int) {
  require agree_beyond(one, other, reviewed), start.size <= Size.max_items()
  claim walk(one, start, reviewed, steps) == walk(other, start, reviewed, steps)

  if steps > 0 { walks_agree(one, other, start, reviewed, steps - 1) }
}

proof fn walk_stays(state: State, start: Str, reviewed: Str, steps: Int, more: Int) {
  require start.size <= Size.max_items(), more >= 0, stops(state, start, reviewed, steps)
  claim walk(state, start, reviewed, steps + more) == walk(state, start, reviewed, steps)

  if more > 0 { walk_stays(state, start, reviewed, steps, more - 1) }
}
