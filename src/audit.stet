// The rules on every change to the State. Each part is on one subject. It begins with a function
// that `State.rules` calls to enforce that subject's rules, and their conditions follow.
//
// These are written from README.md and NOTES.md, and call none of the code that they check, so that
// one slip can't change both. They share only State's lookups and `access.is_moderator` with it.
//
// `guard_rule` tests a rule at each change. `keeps_rule` does too, and its `proved require` shows
// that no route can break it. Only the tests that break a rule on purpose have `tx.skips_proof`.
//
// This is where to find each of the rules in NOTES.md that must always hold:
//   1, 2     audit/chains
//   3, 12    audit/tags
//   4, 18    audit/checks
//   5        audit/votes, and audit/verdicts for deciding alone
//   6        audit/verdicts
//   9        audit/votes
//   10, 11   audit/standing
//   13, 20   audit/answers
//   14       audit/revisions, and audit/votes for the revision that a vote is on
//   15       audit/reopening
//   19       audit/cases
//
// The other four are about replies or one request, so they're claims on the code itself:
//   7        secrecy.stet
//   8        `case_views.view_hides_votes`
//   16, 17   `answers.move`
part audit/answers, audit/cases, audit/chains, audit/checks, audit/reopening, audit/revisions
part audit/standing, audit/tags, audit/verdicts, audit/votes

import server/saved_state { Tx }
import ./access
import ./duplicates
import ./state { Answer, Case, Question, Review, Reviewer, State }
import ./tally { Link, Verdict, Vote }
