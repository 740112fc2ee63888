fn move_money(edit state: State, movement: Movement) {
  match movement {
    :starting_cash => start_shift(edit state)
    :added => {
      edit_pocket(edit state, pocket => pocket.add(7))
      add_line(edit state, :added, 7)
    }
    :spent => {
      edit_pocket(edit state, pocket => pocket.spend(7))
      add_line(edit state, :spent, -7)
    }
    :fronted => move_order(edit state, lunch, :bought("s", 50))
    :bill_collected | :fee_collected => move_order(edit state, lunch, :delivered("s", 50))
    :repaid => receive_into_shift(edit state)
    :fees_paid => {
      receive_into_shift(edit state)
      receive_fees(edit state, 10)
    }
  }
}

// Returns the rule that Asep breaks by moving money in this way, if `slip` edits the line for it.
fn broken_by_line(movement: Movement, slip: fn(edit Entry)) -> Text {
  var before = match movement {
    :starting_cash => State {}
    :added | :spent => on_shift()
    :fronted => with_order(lunch, :accepted("s"))
    :bill_collected | :fee_collected => with_order(lunch, :bought("s", 50))
    :repaid => with_repayment()
    :fees_paid => after_paying()
  }

  if movement is :repaid { approve(edit before, "citra") }
  before.orders.put("other", order_at(lunch, :waiting))
  broken_rule(before, "asep", state => {
    move_money(edit state, movement)
    for id in state.entries.all().keys() {
      _ = state.entries.update(id, entry => if entry.movement == movement { slip(edit entry) })
    }
  })
}

test "a shift's cash is the sum of its cash book" {
  expect broken_rule(on_shift(), "asep", state => edit_pocket(edit state, pocket => pocket.add(1)))
    .contains("sum of its cash book")
  expect broken_rule(on_shift(), "asep", state => add_line(edit state, :added, 1))
    .contains("sum of its cash book")
}

test "a line in a cash book never changes" {
  rule = broken_rule(on_shift(), "asep", state => {
    edit_pocket(edit state, pocket => pocket.add(1))
    expect state.entries.update("line 0", line => line.amount = 201)
  })

  expect rule.contains("cash book never changes")
}

test "each kind of line adds up to its own total" {
  (movement, written) = (each(Movement.all), each(Movement.all))
  rule = broken_by_line(movement, entry => entry.movement = written)
  expect if written == movement { rule == "" } else { rule.contains("each kind of line") }
}

test "only its rider writes in a cash book" {
  user = each("asep", "citra")
  rule = broken_rule(on_shift(), user, state => {
    move_money(edit state, :added)
    move_money(edit state, :spent)
  })

  expect if user == "asep" { rule == "" } else { rule.contains("only its rider writes") }
}

test "a line names the order that it's for, or none if it's the rider's own money" {
  movement = each(Movement.all)
  right: Text? = if movement is :starting_cash | :added | :spent | :fees_paid { none } else { "o" }
  named: Text? = each(none, some("o"), some("other"), some("missing"))
  rule = broken_by_line(movement, entry => entry.order_id = named)
  expect if named == right { rule == "" } else { rule.contains("just happened") }
}

test "an earlier step gets no more lines, even if they cancel out" {
  (movement, stage): (Movement, Stage) = each(
    (:starting_cash, :waiting),
    (:fronted, :bought("s", 50)),
    (:bill_collected, :delivered("s", 50)),
    (:fee_collected, :delivered("s", 50)),
    (:repaid, :abandoned("s", 50, :canceled)),
  )
  var before = with_order(lunch, stage)
  if movement is :repaid { receive_into_shift(edit before) }
  order_id: Text? = if movement is :starting_cash { none } else { "o" }
  rule = broken_rule(before, "asep", state => {
    for amount in [1, -1] { add_line(edit state, movement, amount, order_id) }
  })

  expect rule.contains("just happened")
}

test "a payout's fees get no lines that cancel out either" {
  expect broken_rule(after_paying(), "asep", state => {
    for amount in [1, -1] { add_line(edit state, :fees_paid, amount) }
  }).contains("just happened")
}
