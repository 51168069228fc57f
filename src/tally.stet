// Turning weighted votes into a verdict.
import json { Json }

// The weight that either side needs to win. It's more than any one vote has.
const quorum = 3

pub type Weight = Int where 1 <= it <= 2

// What a question's state is, or what someone says that it should be. All but `open` are reasons to
// close it.
pub type Verdict = open | unclear | off_topic | duplicate(Link)
pub data Link { of: Text }
pub Verdict is Json { tag = :member("verdict") }

// A verdict without its link. When reasons tie, the lower rank wins. They're ranked by how much
// they help the author: a duplicate gives them an answer, and an unclear question can be mended.
pub table Kind | rank: Int {
  open         | 0
  duplicate    | 1
  unclear      | 2
  off_topic    | 3
}

pub fn Verdict.kind(self) -> Kind {
  // The claims on the count use this too, so they wouldn't notice two reasons being confused.
  claim (result is :open) == (self is :open) and (result is :unclear) == (self is :unclear)
  claim (result is :off_topic) == (self is :off_topic)

  match self {
    :open => :open
    :unclear => :unclear
    :off_topic => :off_topic
    :duplicate(_) => :duplicate
  }
}

pub fn Verdict.link(self) -> Text? {
  if self is :duplicate(link) { link.of } else { none }
}

pub data Vote {
  voter: Text,
  weight: Weight,
  verdict: Verdict,
  revision: Int = 1,        // The one that its voter was last shown.
  reasons_shown: Size = 0,  // How many reasons its case had then.
}

// Returns none until one side has a quorum. Votes to close are one side, whatever their reasons.
pub fn decide(votes: [Vote]) -> Verdict? {
  claim (result is none) == (support(votes, :open) < 3 and opposition(votes) < 3)
  claim if result is some(verdict) { votes.any(vote => vote.verdict == verdict) }
  claim (result == some(:open)) == (support(votes, :open) >= 3)

  // No reason that was given has more weight than the one that's chosen.
  claim if result is some(verdict) and verdict is not :open {
    every vote in votes {
      vote.verdict is :open or support(votes, vote.verdict.kind()) <= support(votes, verdict.kind())
    }
  }

  // A tie goes to duplicate, and then to unclear.
  claim if result is some(:unclear) { support(votes, :duplicate) < support(votes, :unclear) }
  claim if result is some(:off_topic) {
    max(support(votes, :duplicate), support(votes, :unclear)) < support(votes, :off_topic)
  }

  // Any other original that was named has less weight, or as much and a later id.
  claim if result is some(:duplicate(chosen)) {
    every vote in votes {
      if vote.verdict is :duplicate(other) and other.of != chosen.of {
        lead = backing(votes, :duplicate(chosen)) - backing(votes, vote.verdict)
        lead > 0 or (lead == 0 and chosen.of < other.of)
      }
    }
  }

  // Nobody decides alone.
  claim if result is not none { votes.size >= 2 }

  to_open = weight_of_kind(votes, :open)
  if to_open >= quorum { return :open }
  to_close = votes.sum(vote => if vote.verdict is :open { 0 } else { vote.weight })
  if to_close < quorum { return none }

  // The reason comes first, and then the original, so that reviewers who agree that a question is a
  // duplicate don't split their vote. Ids sort by age, so the older of two tied originals wins.
  reasons = votes.filter(vote => vote.verdict is not :open)
  leader = reasons.min_by(vote => {
    kind = vote.verdict.kind()
    original = vote.verdict.link() else ""
    (-weight_of_kind(votes, kind), kind.rank, -weight_of(votes, vote.verdict), original)
  })

  proof support_needs_a_vote(votes, :duplicate)
  proof support_needs_a_vote(votes, :unclear)
  prove if leader is some(first) {
    every vote in reasons { comes_first(votes, first.verdict, vote.verdict) }
  }

  leader?.verdict
}

fn weight_of_kind(votes: [Vote], kind: Kind) -> Int {
  votes.sum(vote => if vote.verdict.kind() == kind { vote.weight } else { 0 })
}

fn weight_of(votes: [Vote], verdict: Verdict) -> Int {
  votes.sum(vote => if vote.verdict == verdict { vote.weight } else { 0 })
}

pub spec fn support(votes: [Vote], kind: Kind) -> Int {
  votes.sum(vote => if vote.verdict.kind() == kind { vote.weight } else { 0 })
}

spec fn opposition(votes: [Vote]) -> Int {
  votes.sum(vote => if vote.verdict is :open { 0 } else { vote.weight })
}

pub spec fn backing(votes: [Vote], verdict: Verdict) -> Int {
  votes.sum(vote => if vote.verdict == verdict { vote.weight } else { 0 })
}

// The order in which `decide` puts reasons to close.
spec fn comes_first(votes: [Vote], first: Verdict, other: Verdict) -> Bool {
  if first is :duplicate(one) and other is :duplicate(another) {
    lead = backing(votes, first) - backing(votes, other)
    lead > 0 or (lead == 0 and one.of <= another.of)
  } else {
    lead = support(votes, first.kind()) - support(votes, other.kind())
    lead > 0 or (lead == 0 and first.kind().rank <= other.kind().rank)
  }
}

pub proof fn support_needs_a_vote(votes: [Vote], kind: Kind) {
  claim (support(votes, kind) > 0) == any vote in votes { vote.verdict.kind() == kind }
}
