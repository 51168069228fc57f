// Tests of the whole service: who may call it, what survives a fault, and generated requests.
import tasks
import server/access_test { Customer }
import server/request_search
import server/scenarios
import ./fixtures { copy_of }
import ./scenes {
  answers_it, asks, cases_of, dealt, edits, flags, log_in, moves, replaces, reviewer, settles,
  sign_up, status_of, with_checks, with_server,
}

test "whatever fails, an acknowledged vote is kept and a retry doesn't count twice" with scenarios {
  set_time_limit(5m)
  with_server(() => {
    judges = [reviewer("bo"), reviewer("eve", 10)]
    id = asks(sign_up("ann"))
    expect flags(judges[0], id, :unclear).status() == 204
    ballots = judges.map(judge => {
      judge.new_request("POST", "{dealt(judge)}/vote", `{"verdict":"unclear"}`)
    })

    replies = simulate(() => tasks.map_index(2, i => ballots[i].send()))
    for i, reply in replies {
      retry = ballots[i].send()
      if reply.end is :status(204) { expect retry.status() == 404 }
    }

    expect status_of(id) == :unclear and cases_of(id).int_at("items.0.votes.size") == 2
  })
}

fn with_some_checks(scene: fn()) { with_checks(50, scene) }

// This passes through a flag, a vote and both kinds of edit, so that the next two tests can copy
// them.
fn set_up_customer(name: Str) -> Customer {
  (member, moderator) = (reviewer(name, 10), log_in("mod"))
  (own, flagged) = (asks(member), asks(moderator))
  expect replaces(member, answers_it(member, own), "Or this.").status() == 200
  expect flags(member, flagged, copy_of(own)).status() == 204
  settles([member], copy_of(own))
  expect edits(member, own, "Clearer.").status() == 200

  Customer {
    people: [member],
    staff: [moderator],
    staff_only: ["/members/:id/checks", "/questions/:id/answers/:answer_id/move"],
  }
}

// A forum is public, so this tests sign-in and roles.
test "each route admits only those whom it should" with scenarios {
  set_time_limit(5m)
  access_test.run(with_some_checks, set_up_customer, [:shared("/*")])
}

test "no sequence of requests breaks a rule" (seed: request_search.Seed) with scenarios {
  set_time_limit(5m)
  request_search.run(with_some_checks, seed, set_up_customer)
}

// That search wouldn't come to a duplicate by chance. This leaves one with answers to move.
fn set_up_duplicate(name: Str) -> Customer {
  (judges, moderator) = ([reviewer(name, 10), reviewer("{name}2")], log_in("mod"))
  (duplicate, original) = (asks(moderator), asks(moderator))
  posted = List.filled_by(4, _ => answers_it(judges[0], duplicate))
  _ = answers_it(judges[0], original)
  expect flags(judges[0], duplicate, copy_of(original)).status() == 204
  settles(judges, copy_of(original))
  expect moves(moderator, posted[0]).status() == 200
  Customer { people: judges, staff: [moderator] }
}

test "no sequence of requests about a duplicate breaks a rule" (seed: request_search.Seed)
    with scenarios {
  set_time_limit(5m)
  request_search.run(with_server, seed, set_up_duplicate)
}
