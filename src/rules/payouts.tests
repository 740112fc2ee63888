fn void(edit state: State, cashier_id: Str) {
  expect state.payouts.update("t", row => row.stage = :voided(cashier_id, Moment.epoch()))
}

// Returns the rule that's broken if this user receives a payout without adding it to shift "s".
fn broken_by_skipping(id: Str, user_id: Str, take stage: PayoutStage) -> Text {
  var before = before_paying()
  pay_out(edit before, id, Payout { ..payout, amount: 10, repayment_ids: [], stage })
  broken_rule(before, user_id, state => {
    expect state.payouts.update(id, row => row.stage = :received(Receipt { at: Moment.epoch() }))
  })
}

test "a payout is made by a cashier who isn't its rider" {
  expect broken_rule(before_paying(), "citra", state => pay_out(edit state, "t", payout)) == ""
  (user, paid_by) = each(("asep", "asep"), ("dewi", "dewi"), ("citra", "eka"))
  expect broken_rule(before_paying(), user, state => {
    pay_out(edit state, "t", Payout { ..payout, paid_by })
  }).contains("made by a cashier")
}

test "what was paid out never changes" {
  rule = broken_rule(after_paying(), "citra", state => match each(0..6) {
    0 => state.payouts.put("t", Payout { ..payout, rider_id: "budi" })
    1 => state.payouts.put("t", Payout { ..payout, amount: 61 })
    2 => state.payouts.put("t", Payout { ..payout, fees: 9 })
    3 => state.payouts.put("t", Payout { ..payout, repayment_ids: [] })
    4 => state.payouts.put("t", Payout { ..payout, paid_by: "eka" })
    else => state.payouts.remove("t")
  })

  expect rule.contains("paid out never changes")
}

test "a payout is voided once, by its cashier or an admin, and never by its rider" {
  (user, signed, paid_by, rider_id, is_allowed) = each(
    ("citra", "citra", "citra", "asep", true),
    ("admin", "admin", "citra", "asep", true),
    ("admin", "citra", "citra", "asep", false),
    ("admin", "admin", "citra", "admin", false),
    ("citra", "citra", "eka", "asep", false),
    ("dewi", "dewi", "dewi", "asep", false),
  )
  var before = State {}
  before.payouts.insert("t", Payout { ..payout, fees: 0, paid_by, rider_id })
  rule = broken_rule(before, user, state => void(edit state, signed))
  expect if is_allowed { rule == "" } else { rule.contains("ends once") }

  void(edit before, "eka")
  expect broken_rule(before, user, state => void(edit state, signed)).contains("ends once")
  expect broken_rule(before, user, state => {
    expect state.payouts.update("t", row => row.stage = :paid)
  }).contains("ends once")
}

test "a payout is received once, by its rider, and only skips a shift that began after it" {
  expect broken_by_skipping("r", "asep", :paid) == ""
  expect broken_by_skipping("t", "asep", :paid).contains("a payout goes into")
  expect broken_by_skipping("r", "admin", :paid).contains("ends once")
  ended: PayoutStage =
    each(:voided("citra", Moment.epoch()), :received(Receipt { at: Moment.epoch() - 1h }))
  expect broken_by_skipping("r", "asep", ended).contains("ends once")
}

test "a payout is its fees plus whole repayments that were payable" {
  var before = after_paying()
  approved = before.repayments.get("o") else panic("it's in the payout")
  before.repayments.put("payable", approved)
  before.repayments.put("pending", pending_repayment("asep", 50))
  before.repayments.put("another's", Repayment { ..approved, rider_id: "budi" })
  before.repayments.put("received", Repayment {
    ..approved,
    receipt: Receipt { at: Moment.epoch() },
  })

  ids = each("payable", "payable payable", "o", "pending", "another's", "received", "missing")
  amount: PayoutAmount = each(10, 59, 60, 61, 110)
  rule = broken_rule(before, "citra", state => {
    pay_out(edit state, "u", Payout {
      ..payout,
      amount,
      repayment_ids: ids.words().map(id => copy id),
    })
  })

  expect if ids == "payable" and amount == 60 { rule == "" } else { rule.contains("were payable") }
}

test "a payout and its repayments are received together" {
  expect broken_rule(after_paying(), "asep", state => receive_fees(edit state, 10))
    .contains("received together")
  expect broken_rule(after_paying(), "asep", state => receive_into_shift(edit state))
    .contains("received together")
}

// ## Fees

test "a rider earns a shift's prepaid fees when it closes" {
  var before = on_shift()
  edit_pocket(edit before, pocket => pocket.earn_prepaid_fee(30))
  (closes, rider_id, earned): (Bool, Str, Size) =
    (each(true, false), each("asep", "budi"), each(29, 30, 31))
  rule = broken_rule(before, "asep", state => {
    if closes { close_shift(edit state) }
    state.fees.put(rider_id, Fees { earned })
  })

  is_right = closes and rider_id == "asep" and earned == 30
  expect if is_right { rule == "" } else { rule.contains("prepaid fees when it closes") }
}

test "the fees paid out are the sum of the payouts'" {
  expect broken_rule(before_paying(), "citra", state => state.payouts.insert("t", payout))
    .contains("fees paid out")
  expect broken_rule(after_paying(), "citra", state => state.fees.put("asep", Fees { earned: 30 }))
    .contains("fees paid out")
}

test "voiding a payout frees its fees" {
  expect broken_rule(after_paying(), "citra", state => void(edit state, "citra"))
    .contains("fees paid out")
}

test "a shift is paid the fees of the payouts that went into it" {
  expect broken_rule(after_paying(), "asep", state => {
    receive_into_shift(edit state)
    receive_fees(edit state, each(9, 11))
  }).contains("paid the fees")
}
