import ../order { Pass }

// ## Offers

test "a rider is only offered what they can front" {
  rule = broken_rule(
    on_shift(),
    "asep",
    state => state.orders.put("o", order_at(:purchase(201), :offered("s", Moment.epoch()))),
  )
  expect rule.contains("can front")
}

test "a rider who holds a fare isn't offered another" {
  errands: List<Errand> = [:fare(:cash), :fare(:prepaid), :parcel(:cash)]
  (held, next, status) = (each(errands), each(errands), each("offered", "accepted", "refused"))
  var before = with_order(next, :waiting)
  before.orders.put("held", order_at(held, stage_named(status)))
  rule = broken_rule(before, "asep", state => move_order(edit state, next, stage_named("offered")))
  is_second = held is :fare(_) and next is :fare(_) and status != "refused"
  expect if is_second { rule.contains("holds a fare") } else { rule == "" }
}

test "a rider who already holds several fares may finish them" {
  (was, next) = each(("offered", "accepted"), ("accepted", "delivered"))
  var before = with_order(:fare(:cash), stage_named(was))
  before.orders.put("held", order_at(:fare(:cash), :accepted("s")))
  expect broken_rule(
    before,
    "asep",
    state => move_order(edit state, :fare(:cash), stage_named(next)),
  ) == ""
}

// ## Steps

test "a job stays with its rider until they give it back or it's canceled" {
  before = with_order(lunch, :accepted("s"))
  for user in ["asep", "budi"] {
    rule = broken_rule(before, user, state => move_order(edit state, lunch, :waiting))
    expect if user == "asep" { rule == "" } else { rule.contains("stays with its rider") }
  }
}

test "an accepted job doesn't become an offer again" {
  rule = broken_rule(with_order(:purchase(10), :accepted("s")), "dewi", state => {
    move_order(edit state, :purchase(10), stage_named("offered"))
  })

  expect rule.contains("stays with its rider")
}

test "only its rider can say that an accepted purchase wasn't bought" {
  before = with_order(lunch, each(:accepted("s"), :recalled("s")))
  expect broken_rule(before, "dewi", state => move_order(edit state, lunch, :canceled))
    .contains("stays with its rider")
}

test "an ending is final" {
  before = with_order(lunch, :canceled)
  expect broken_rule(before, "dewi", state => move_order(edit state, lunch, :waiting))
    .contains("an ending is final")
}

test "a correction changes nothing but the bill, and the repayment follows it" {
  slip = each("cause", "fee", "repayment")
  rule = broken_rule(with_repayment(), "asep", state => {
    correct(edit state, :abandoned("s", 40, if slip == "cause" { :refused } else { :canceled }))
    if slip == "fee" { expect state.orders.update("o", order => order.fee = 6) }
    if slip == "repayment" {
      expect state.repayments.update("o", repayment => repayment.amount = 50)
    }
  })

  expect rule.contains(if slip == "repayment" { "owed in full" } else { "final" })
}

// Every other status to which the rules let this user move an order. Its rider is Asep.
fn next_steps(errand: Errand, status: Str, user_id: Str) -> Text {
  was = stage_named(status)
  before = with_order(errand, was)
  stages
    .filter(next => next != was)
    .filter(
      next => broken_rule(before, user_id, state => move_order(edit state, errand, next)) == ""
    )
    .map(next => status_of(next).name)
    .join(" ")
}

test next_steps {
  lunch, "waiting", "asep"         => "offered canceled"
  lunch, "offered", "asep"         => "waiting accepted canceled"
  lunch, "offered", "dewi"         => "waiting canceled"
  lunch, "accepted", "asep"        => "waiting recalled bought"
  lunch, "accepted", "dewi"        => "recalled"
  lunch, "recalled", "asep"        => "abandoned canceled"
  lunch, "recalled", "dewi"        => ""
  lunch, "bought", "asep"          => "delivered abandoned"
  lunch, "bought", "dewi"          => "abandoned"
  :fare(:cash), "accepted", "asep" => "waiting delivered refused canceled"
  :fare(:cash), "accepted", "dewi" => "canceled"
}

test "a new order starts in the queue" {
  for stage in stages {
    rule = broken_rule(on_shift(), "asep", state => move_order(edit state, lunch, stage))
    expect if stage is :waiting { rule == "" } else { rule.contains("steps in turn") }
  }
}

test "only its rider can say that a purchase was refused at the door" {
  user = each("asep", "dewi")
  rule = broken_rule(with_order(lunch, :bought("s", 50)), user, state => {
    move_order(edit state, lunch, :abandoned("s", 50, :refused))
  })

  expect if user == "asep" { rule == "" } else { rule.contains("steps in turn") }
}

test "only its rider corrects a bill" {
  stage: Stage = each(:bought("s", 70), :abandoned("s", 20, :canceled))
  before = with_order(lunch, stage_named(status_of(stage).name))
  expect broken_rule(before, "asep", state => correct(edit state, stage)) == ""
  expect broken_rule(before, "citra", state => correct(edit state, stage))
    .contains("only its rider")
}

// ## Amendments

test "an order keeps the terms on which it was offered" {
  (errand, status, new_errand, new_fee): (Errand, Str, Errand, Rupiah) = each(
    (:fare(:cash), "waiting", :fare(:prepaid), 4),
    (:fare(:cash), "offered", :fare(:cash), 4),
    (:fare(:cash), "accepted", :fare(:cash), 4),
    (:fare(:cash), "accepted", :fare(:prepaid), 5),
    (:fare(:cash), "accepted", :parcel(:cash), 5),
    (lunch, "accepted", :purchase(59), 5),
    (lunch, "recalled", :purchase(59), 5),
  )
  stage = stage_named(status)
  rule = broken_rule(with_order(errand, stage), "dewi", state => {
    state.orders.put("o", Order { ..order_at(new_errand, stage), fee: new_fee })
    edit_pocket(edit state, pocket => pocket.release(errand.to_front() - new_errand.to_front()))
  })

  expect if status == "waiting" { rule == "" } else { rule.contains("keeps the terms") }
}

test "a step doesn't change an order's fee either" {
  rule = broken_rule(with_order(lunch, :accepted("s")), "asep", state => {
    move_order(edit state, lunch, :bought("s", 50))
    expect state.orders.update("o", order => order.fee = 6)
  })

  expect rule.contains("keeps the terms")
}

test "an order is only amended until it's accepted" {
  for stage in stages {
    before = with_order(lunch, stage)
    rule = broken_rule(before, "dewi", state => {
      expect state.orders.update("o", order => order.dropoff = "c")
    })

    expect (rule == "") == (stage is :waiting | :offered(..))
    if stage is :accepted(_) | :recalled(_) { expect rule.contains("only amended until") }
  }
}

test "an amended order keeps its kind, its place, its stage and its passes" {
  rule = broken_rule(with_order(:fare(:cash), :waiting), "dewi", state => {
    expect state.orders.update("o", order => {
      order.dropoff = "c"
      match each("kind", "place", "stage", "passes") {
        "kind" => order.errand = :parcel(:cash)
        "place" => order.placed_at += 1ms
        "stage" => order.stage = :canceled
        else => order.passes.push(Pass { rider_id: "asep", until: Moment.epoch() })
      }
    })
  })

  expect rule.contains("keeps its kind and its place")
}
