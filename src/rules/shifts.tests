test "only its rider changes a shift's cash" {
  expect broken_rule(State {}, "asep", state => start_shift(edit state)) == ""
  expect broken_rule(State {}, "budi", state => start_shift(edit state))
    .contains("only its rider changes")
}

test "a closed shift never changes" {
  var before = on_shift()
  close_shift(edit before)
  closing: Closing? = each(none, some(Closing { at: Moment.epoch(), counted_cash: 100, owed: 0 }))
  rule = broken_rule(before, "asep", state => {
    expect state.shifts.update("s", shift => shift.closing = closing)
  })

  expect rule.contains("closed shift")
}

test "only its rider closes a shift" {
  expect broken_rule(on_shift(), "asep", state => close_shift(edit state)) == ""
  expect broken_rule(on_shift(), "citra", state => close_shift(edit state)).contains("rider closes")
}

test "a closing records all that the rider is owed" {
  var before = with_repayment()
  approve(edit before, "citra")
  before.repayments.put("pending", pending_repayment("asep", 7))
  before.repayments.put("another's", pending_repayment("budi", 100))
  before.repayments.put("received", Repayment {
    ..pending_repayment("asep", 200),
    receipt: Receipt { at: Moment.epoch() },
  })

  for owed in [0, 7, 50, 57, 157, 257] {
    rule = broken_rule(before, "asep", state => close_shift(edit state, owed))
    expect if owed == 57 { rule == "" } else { rule.contains("all that the rider is owed") }
  }
}
