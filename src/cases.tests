import server/scenarios { day, wait }
import ./fixtures { copy_of }
import ./scenes { answers_it, asks, cases_of, flags, sign_up, with_server }

test "flags on a question gather in one case" with scenarios {
  with_server(() => {
    id = asks(sign_up("ann"))
    expect flags(sign_up("bo"), id, :unclear) == 204
    expect flags(sign_up("cy"), id, :off_topic) == 204
    expect flags(sign_up("di"), id, :unclear) == 204
    expect cases_of(id).int_at("items.size") == 1
    expect cases_of(id).json_at("items.0.reasons")
      == `[{"verdict":"unclear"},{"verdict":"off_topic"}]`
  })
}

test "a flag needs someone else's question, and a reason that could close it" with scenarios {
  with_server(() => {
    (ann, bo) = (sign_up("ann"), sign_up("bo"))
    (id, other) = (asks(ann), asks(ann))
    expect flags(ann, id, :unclear) == 403
    expect flags(bo, "missing", :unclear) == 404
    expect flags(bo, id, :open) == 400
    expect flags(bo, id, copy_of(other)) == 409
    _ = answers_it(bo, other)
    expect flags(bo, id, copy_of(other)) == 204
  })
}

test "after 14 days a member may flag again, and an undecided case starts afresh" with scenarios {
  with_server(() => {
    (id, bo) = (asks(sign_up("ann")), sign_up("bo"))
    expect flags(bo, id, :unclear) == 204
    wait(day * 13)
    expect flags(bo, id, :off_topic) == 409
    wait(day)
    expect flags(bo, id, :off_topic) == 204
    expect cases_of(id).text_at("items.0.stage") == "pending"
    expect cases_of(id).text_at("items.1.stage") == "expired"
  })
}
