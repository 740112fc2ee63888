test "an abandoned purchase is owed in full to its rider" {
  slip = each("none", "amount", "rider", "missing")
  rule = broken_rule(with_order(lunch, :bought("s", 50)), "dewi", state => {
    move_order(edit state, lunch, stage_named("abandoned"))
    match slip {
      "amount" => state.repayments.put("o", pending_repayment("asep", 49))
      "rider" => state.repayments.put("o", pending_repayment("budi", 50))
      "missing" => state.repayments.remove("o")
      else => {}
    }
  })

  expect if slip == "none" { rule == "" } else { rule.contains("owed in full") }
}

test "a repayment is never made up, altered or removed" {
  rule = broken_rule(
    with_repayment(),
    "citra",
    state => match each("make up", "reduce", "move", "remove") {
      "make up" => state.repayments.put("p", pending_repayment("asep", 50))
      "reduce" => state.repayments.put("o", pending_repayment("asep", 49))
      "move" => state.repayments.put("o", pending_repayment("budi", 50))
      else => state.repayments.remove("o")
    },
  )

  expect rule.contains("never made up")
}

test "a rider can't change a repayment without its bill" {
  expect broken_rule(
    with_repayment(),
    "asep",
    state => state.repayments.put("o", pending_repayment("asep", 51)),
  ).contains("never made up")
}

test "a correction doesn't change an approved bill or a closed shift" {
  var before = with_repayment()
  is_approved = each(true, false)
  if is_approved { approve(edit before, "citra") } else { close_shift(edit before, owed: 50) }
  rule = broken_rule(before, "asep", state => correct(edit state, :abandoned("s", 40, :canceled)))
  expect rule.contains(if is_approved { "before approval" } else { "closed shift" })
}

test "a repayment keeps the amount that was first owed" {
  expect broken_rule(with_order(lunch, :bought("s", 50)), "asep", state => {
    move_order(edit state, lunch, stage_named("abandoned"))
    expect state.repayments.update("o", repayment => repayment.first_amount = 60)
  }).contains("first owed")

  expect broken_rule(with_repayment(), "asep", state => {
    correct(edit state, :abandoned("s", 40, :canceled))
    expect state.repayments.update("o", repayment => repayment.first_amount = 40)
  }).contains("first owed")
}

test "a repayment is approved once, by a cashier who isn't its rider" {
  var before = with_repayment()
  expect broken_rule(before, "citra", state => approve(edit state, "citra")) == ""
  for (user, signed) in [("asep", "asep"), ("dewi", "dewi"), ("citra", "eka")] {
    expect broken_rule(before, user, state => approve(edit state, signed)).contains("approved once")
  }

  approve(edit before, "eka")
  expect broken_rule(before, "citra", state => approve(edit state, "citra"))
    .contains("approved once")
}

test "a repayment is received once, by its rider, after approval" {
  var before = with_repayment()
  expect broken_rule(before, "asep", state => receive(edit state)).contains("received once")
  approve(edit before, "citra")
  expect broken_rule(before, "citra", state => receive(edit state)).contains("received once")
  expect broken_rule(before, "asep", state => receive(edit state, "s"))
    .contains("sum of its receipts")
  receive(edit before)
  expect broken_rule(before, "asep", state => receive(edit state, "s")).contains("received once")
}

test "a receipt that was approved during a shift can only skip the pocket after it" {
  var before = with_repayment()
  approve(edit before, "citra")
  expect broken_rule(before, "asep", state => receive(edit state)).contains("rider's open shift")
  close_shift(edit before, owed: 50)
  expect broken_rule(before, "asep", state => receive(edit state)) == ""
}

test "a receipt can also skip a shift that began after its approval" {
  // The shift's id is "s". An approval that an earlier version saved has only its time.
  (id, since_opening, may_skip): (Text?, Duration, Bool) = each(
    (some("r"), 1h, true),
    (some("t"), -1h, false),
    (none, -1ms, true),
    (none, 0s, true),
    (none, 1ms, false),
  )
  var before = with_repayment()
  approval = Approval { cashier_id: "citra", at: Moment.epoch() + since_opening, id }
  expect before.repayments.update("o", repayment => repayment.approval = approval)
  rule = broken_rule(before, "asep", state => receive(edit state))
  expect if may_skip { rule == "" } else { rule.contains("rider's open shift") }
  expect broken_rule(before, "asep", state => receive_into_shift(edit state)) == ""
}
