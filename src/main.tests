// Tests of the whole service: who may call it, what survives a fault, and generated histories.
import error
import tasks
import server/access_test { Customer }
import server/request_search
import server/scenarios
import ./fixtures { copy_of, forum }
import ./scenes {
  answers_it, asks, cases_of, dealt, edits, flags, log_in, reviewer, settles, sign_up, status_of,
  with_checks, with_server,
}
import ./tally { Verdict }

test "whatever fails, an acknowledged vote is kept and a retry doesn't count twice" with scenarios {
  set_time_limit(5m)
  with_server(() => {
    judges = [reviewer("bo"), reviewer("eve", 10)]
    id = asks(sign_up("ann"))
    expect flags(judges[0], id, :unclear) == 204
    ballots = judges.map(judge => {
      judge.new_request("POST", "{dealt(judge)}/vote", `{"verdict":"unclear"}`)
    })

    replies = simulate(() => tasks.map_index(2, i => ballots[i].send()))
    for i, reply in replies {
      retry = ballots[i].send()
      if reply.end is :status(204) { expect retry.status() == 404 }
    }

    expect status_of(id) == :unclear and cases_of(id).int_at("items.0.votes.size") == 2
  })
}

fn with_some_checks(scene: fn()) { with_checks(50, scene) }

// This passes through a flag, a vote and both kinds of edit, so that the next two tests can copy
// them.
fn set_up_customer(name: Str) -> Customer {
  (member, moderator) = (reviewer(name, 10), log_in("mod"))
  (own, flagged) = (asks(member), asks(moderator))
  expect member.put(answers_it(member, own), `{"body":"Or this."}`).status() == 200
  expect flags(member, flagged, copy_of(own)) == 204
  settles([member], copy_of(own))
  expect edits(member, own, "Clearer.").status() == 200

  Customer {
    people: [member],
    staff: [moderator],
    staff_only: ["/members/:id/checks", "/questions/:id/answers/:answer_id/move"],
  }
}

// A forum is public, so this tests sign-in and roles.
test "each route admits only those whom it should" with scenarios {
  set_time_limit(5m)
  access_test.run(with_some_checks, set_up_customer, [:shared("/*")])
}

test "no sequence of requests breaks a rule" (seed: request_search.Seed) with scenarios {
  set_time_limit(5m)
  request_search.run(with_some_checks, seed, set_up_customer)
}

// That search wouldn't come to a duplicate by chance. This leaves one with answers to move.
fn set_up_duplicate(name: Str) -> Customer {
  (judges, moderator) = ([reviewer(name, 10), reviewer("{name}2")], log_in("mod"))
  (duplicate, original) = (asks(moderator), asks(moderator))
  posted = List.filled_by(4, _ => answers_it(judges[0], duplicate))
  _ = answers_it(judges[0], original)
  expect flags(judges[0], duplicate, copy_of(original)) == 204
  settles(judges, copy_of(original))
  expect moderator.post("{posted[0]}/move", "").status() == 200
  Customer { people: judges, staff: [moderator] }
}

test "no sequence of requests about a duplicate breaks a rule" (seed: request_search.Seed)
    with scenarios {
  set_time_limit(5m)
  request_search.run(with_server, seed, set_up_duplicate)
}

// Generated requests seldom settle a case. These steps use so few questions and members that they
// often do, and so reach chains, reopenings and checks.
type Post = a | b | c | bare
type Judge = r1 | r2 | r3 | expert
type Opinion = open | unclear | same_as(Post)

type Step =
  | flag(Post)
  | revise(Post)
  | answer(Post)
  | delete_answers(Post)
  | move_answers(Post)
  | deal(Judge)
  | vote(Judge, Opinion)
  | all_vote(Opinion)

fn review(edit saved: state.State, judge: Judge, opinion: Opinion?, now: Moment) {
  if saved.reviewer(judge.name).suspended_until is some(end) and now < end { return }
  change(edit saved, judge.name, now, (draft, tx) => {
    _ = reviews.deal(edit draft, edit tx, reviews.CheckRate { percent: 30 })
  })

  held = saved.reviewer(judge.name).held else return
  verdict: Verdict = match (opinion else return) {
    :open => :open
    :unclear => :unclear
    :same_as(post) => copy_of(post.name)
  }

  change(
    edit saved,
    judge.name,
    now,
    (draft, tx) => reviews.vote(edit draft, edit tx, held.id, verdict),
  )
}

// As in the store, a change that's refused is undone, and any other has to pass the rules.
fn change(
  edit saved: state.State,
  member: Str,
  now: Moment,
  make: fn(edit state.State, edit saved_state.Tx) fails error.Error,
) {
  var draft = copy saved, tx = saved_state.fake_tx(member, now)
  make(edit draft, edit tx) catch error.Error { status: 409, .. } { return }
  saved_state.run_rules(saved, draft, edit tx)
  expect tx.broken_rule is none
  saved = draft
}

fn perform(edit saved: state.State, step: Step, now: Moment) {
  match step {
    :flag(post) => {
      member = "new at {now}"
      saved.reputations.put(member, 1)
      change(edit saved, member, now, (draft, tx) => {
        cases.flag(edit draft, edit tx, post.name, :unclear)
      })
    }
    :revise(post) => change(edit saved, "ann", now, (draft, tx) => {
      revision = questions.NewText { title: "Why?", body: "Edited at {now}." }
      questions.revise(edit draft, edit tx, post.name, revision)
    })
    :answer(post) => change(edit saved, "bo", now, (draft, tx) => {
      _ = answers.add(edit draft, edit tx, post.name, "So.")
    })
    :delete_answers(post) => for (_, id) in saved.answers.all().under(post.name).keys() {
      change(edit saved, "bo", now, (draft, _) => answers.remove(edit draft, "bo", post.name, id))
    }
    :move_answers(post) => for (_, id) in saved.answers.all().under(post.name).keys() {
      change(edit saved, "mod", now, (draft, _) => { _ = answers.move(edit draft, post.name, id) })
    }
    :deal(judge) => review(edit saved, judge, none, now)
    :vote(judge, opinion) => review(edit saved, judge, opinion, now)
    // Any vote may open a case, and fake changes that have the same time make the same ids.
    :all_vote(opinion) => for i, judge in Judge.all {
      review(edit saved, judge, opinion, now + 1s * i)
    }
  }
}

test "after any history, every chain ends at an answer" (steps: [Step; 80]) {
  set_time_limit(120s)
  var saved = forum()
  for days, step in steps {
    perform(edit saved, step, Moment.epoch() + 24h * (days + 1))
    for post in Post.all {
      var id: Text = post.name, visited = List<Text>()
      while saved.question(id).status is :duplicate(link) {
        visited.push(id)
        id = link.of
        expect not visited.has(id)
      }

      expect visited.is_empty() or saved.answers.all().keys().any(key => key.0 == id)
    }
  }
}
