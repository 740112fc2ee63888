test "committed cash is the sum of the budgets still to be spent" {
  short_by: Rupiah = each(0, 1)
  rule = broken_rule(with_order(:purchase(200), :waiting), "asep", state => {
    move_order(edit state, :purchase(200), stage_named("offered"))
    edit_pocket(edit state, pocket => pocket.release(short_by))
  })

  expect if short_by == 0 { rule == "" } else { rule.contains("committed cash") }
}

test "a shift's totals are the sums of its orders" {
  rule = match each("fronted", "cash fee", "prepaid fee") {
    "fronted" => broken_rule(with_order(lunch, :accepted("s")), "asep", state => {
      move_order(edit state, lunch, :bought("s", 50))
      state.orders.put("o", order_at(lunch, :bought("s", 51)))
    })
    "cash fee" => broken_rule(with_order(lunch, :bought("s", 50)), "asep", state => {
      move_order(edit state, lunch, :delivered("s", 50))
      edit_pocket(edit state, pocket => pocket.collect_fee(1))
      add_line(edit state, :fee_collected, 1, "o")
    })
    else => broken_rule(on_shift(), "asep", state => {
      edit_pocket(edit state, pocket => pocket.earn_prepaid_fee(5))
    })
  }

  expect rule.contains("sums of its orders")
}

// A fare ties up no money, so Shift's own `where` can't see it.
test "a shift doesn't close over a job" {
  for status in ["offered", "accepted", "refused"] {
    before = with_order(:fare(:cash), stage_named(status))
    rule = broken_rule(before, "asep", state => close_shift(edit state))
    expect if status == "refused" { rule == "" } else { rule.contains("only an open shift") }
  }
}

test "nothing is offered to a closed shift" {
  var before = with_order(:fare(:cash), :waiting)
  close_shift(edit before)
  rule = broken_rule(
    before,
    "asep",
    state => move_order(edit state, :fare(:cash), stage_named("offered")),
  )
  expect rule.contains("only an open shift")
}

test "two orders' lines can't have each other's amounts" {
  var before = on_shift()
  for id in ["o", "p"] {
    before.orders.put(id, order_at(:purchase(40), :accepted("s")))
  }

  edit_pocket(edit before, pocket => pocket.commit(80))
  is_swapped = each(false, true)
  rule = broken_rule(before, "asep", state => {
    edit_pocket(edit state, pocket => pocket.release(80))
    for (id, other, paid) in [("o", "p", 10), ("p", "o", 20)] {
      state.orders.put(id, order_at(:purchase(40), :bought("s", paid)))
      edit_pocket(edit state, pocket => pocket.front(paid))
      add_line(edit state, :fronted, -paid, if is_swapped { other } else { id })
    }
  })

  expect if is_swapped { rule.contains("an order's lines add up") } else { rule == "" }
}

test "two repayments' lines can't have each other's amounts" {
  var before = on_shift()
  for (id, amount) in [("o", 10), ("p", 20)] {
    approval = Approval { cashier_id: "citra", at: Moment.epoch() }
    before.orders.put(id, order_at(lunch, :abandoned("s", amount, :canceled)))
    before.repayments.put(id, Repayment { ..pending_repayment("asep", amount), approval })
  }

  is_swapped = each(false, true)
  rule = broken_rule(before, "asep", state => {
    for (id, other, amount) in [("o", "p", 10), ("p", "o", 20)] {
      receipt = Receipt { at: Moment.epoch(), shift_id: "s" }
      expect state.repayments.update(id, repayment => repayment.receipt = receipt)
      edit_pocket(edit state, pocket => pocket.repay(amount))
      add_line(edit state, :repaid, amount, if is_swapped { other } else { id })
    }
  })

  expect if is_swapped { rule.contains("the cash that it moved") } else { rule == "" }
}

test "once its shift has closed, a correction changes just the bill and its repayment" {
  var before = with_repayment()
  slip = each("none", "open", "approved", "user", "repayment", "line")
  if slip != "open" { close_shift(edit before, owed: 50) }
  if slip == "approved" { approve(edit before, "citra") }
  rule = broken_rule(before, if slip == "user" { "citra" } else { "asep" }, state => {
    state.orders.put("o", order_at(lunch, :abandoned("s", 40, :canceled)))
    if slip != "repayment" {
      expect state.repayments.update("o", repayment => repayment.amount = 40)
    }

    if slip == "line" { add_line(edit state, :fronted, 0, "o") }
  })

  match slip {
    "none" => expect rule == ""
    "open" | "line" => expect rule.contains("sums of its orders")
    "repayment" => expect rule.contains("owed in full")
    else => expect rule.contains("only its rider corrects it, before approval")
  }
}
