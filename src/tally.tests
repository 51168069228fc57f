import ./fixtures { copy_of }

fn outcome(ballots: [(Weight, Verdict)]) -> Verdict? {
  decide(ballots.map(((weight, verdict)) => Vote { voter: "", weight, verdict }))
}

test "a side needs a weight of three" {
  expect outcome([]) is none
  expect outcome([(2, :unclear), (2, :open)]) is none
  expect outcome([(2, :unclear), (2, :open), (1, :open)]) == :open
  expect outcome([(2, :unclear), (2, :open), (1, :unclear)]) == :unclear
}

test "the heaviest reason wins a split vote" {
  expect outcome([(1, :unclear), (2, :off_topic)]) == :off_topic
  expect outcome([(1, copy_of("a")), (1, :unclear), (1, :unclear)]) == :unclear
}

test "a tie goes to duplicate, and then to unclear" {
  expect outcome([(2, :open), (1, :off_topic), (1, :unclear), (1, copy_of("a"))]) == copy_of("a")
  expect outcome([(2, :off_topic), (2, :unclear)]) == :unclear
}

test "votes for different originals count together, and the heaviest or else oldest is used" {
  expect outcome([(1, copy_of("b")), (1, copy_of("a")), (2, :unclear)]) == copy_of("a")
  expect outcome([(1, copy_of("a")), (2, copy_of("b"))]) == copy_of("b")
}

test "the order of the votes doesn't choose the reason" (ballots: List<(Weight, Verdict)>) {
  expect outcome(ballots) == outcome(ballots.reversed())
}
