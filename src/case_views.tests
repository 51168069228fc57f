import server/scenarios { Reply, TestClient, anonymous, day, wait }
import server/two_worlds
import ./fixtures { copy_of }
import ./scenes {
  adds, answers_it, asks, cases_of, dealt, flags, log_in, moves, removes, reviewer, settles,
  sign_up, with_checks,
}

fn with_every_check(scene: fn()) { with_checks(100, scene) }

// Has the member vote in these ways on their next reviews, or skip one for none.
fn works_through(member: TestClient, verdicts: List<Verdict?>) -> Reply {
  for verdict in verdicts {
    match verdict {
      some(chosen) => settles([member], chosen)
      none => expect member.delete(dealt(member)).status() == 204
    }
  }

  member.post("/reviews", "")
}

// The moderator is in on the secret, since they see whether Di passed her check.
test "no reply shows how a reviewer voted on a check, or on a case that's pending or expired"
    with scenarios {
  set_time_limit(10m)
  two_worlds.run(with_every_check, worlds => {
    (ann, bo, cy, di) = (sign_up("ann"), reviewer("bo", 10), reviewer("cy"), reviewer("di"))
    ids = [asks(ann), asks(ann), asks(ann), asks(ann)]
    answer = answers_it(ann, ids[0])
    for id in ids { expect flags(bo, id, :unclear).status() == 204 }
    settles([bo, cy], :open)

    // She's dealt the first case as a check, and then the other three.
    _ = worlds.secretly_either(
      owner: log_in("mod"),
      outsiders: [ann, cy, di, anonymous()],
      () => works_through(di, [:open, copy_of(ids[0]), :off_topic, :unclear]),
      () => works_through(di, [:unclear, :open, none, :open]),
    )

    settles([cy], :unclear)
    expect adds(ann, ids[1], "c").status() == 204
    expect removes(cy, ids[1], "go").status() == 409
    expect adds(ann, ids[0], "c").status() == 204
    expect removes(cy, ids[0], "go").status() == 204
    for member in [ann, cy, di] { expect moves(member, answer).status() == 403 }
    wait(day * 14)
    expect flags(bo, ids[3], :unclear).status() == 204
    expect cases_of(ids[3]).text_at("items.1.stage") == "expired"
  })
}
