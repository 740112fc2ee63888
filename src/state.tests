// Builds a State by hand, for the tests in rules/. Those break each rule on purpose. The routes
// never do, so nothing else would notice if a rule were weakened or removed.
//
// The rules are parts of state.stet, so this is the one file whose helpers all of their tests see.

// Returns the name of the first rule that `user_id` would break by this edit, or "" for none.
// Asep and Citra are cashiers, "admin" is an admin, and the others are clerks.
fn broken_rule(before: State, user_id: Str, make_edit: fn(edit State)) -> Text {
  role: Role = match user_id {
    "admin" => :admin
    "asep" | "citra" => :cashier
    else => :clerk
  }

  var after = copy before, tx = saved_state.fake_tx(user_id, Moment.epoch(), role.rank)
  make_edit(edit after)
  saved_state.run_rules(before, after, edit tx)
  if tx.broken_rule is some(rule) { "{rule.text()}" } else { "" }
}

// ## Asep's shift, whose id is "s"

fn add_line(edit state: State, movement: Movement, amount: Int, take order_id: Text? = none) {
  entry = Entry { shift_id: "s", at: Moment.epoch(), movement, amount, order_id }
  state.entries.insert("line {state.entries.size()}", entry)
}

fn edit_pocket(edit state: State, change: fn(edit Pocket)) {
  expect state.shifts.update("s", shift => change(edit shift.pocket))
}

fn start_shift(edit state: State) {
  state.shifts.insert("s", Shift {
    rider_id: "asep",
    rider_name: "Asep",
    opened_at: Moment.epoch(),
    pocket: Pocket(200),
  })

  add_line(edit state, :starting_cash, 200)
}

fn on_shift() -> State {
  var state = State {}
  start_shift(edit state)
  state
}

fn close_shift(edit state: State, owed: Size = 0) {
  closing = Closing { at: Moment.epoch(), counted_cash: 50, owed }
  expect state.shifts.update("s", shift => shift.closing = closing)
}

// ## His order, whose id is "o"

const lunch: Errand = :purchase(60)

const stages: List<Stage> = [
  :waiting,
  :offered("s", Moment.epoch()),
  :accepted("s"),
  :recalled("s"),
  :bought("s", 50),
  :delivered("s", none),
  :delivered("s", 50),
  :abandoned("s", 50, :canceled),
  :refused("s"),
  :canceled,
]

fn stage_named(name: Str) -> Stage {
  stages.first_where(stage => status_of(stage).name == name) else panic("no such status")
}

fn order_at(errand: Errand, take stage: Stage) -> Order {
  Order { errand, fee: 5, pickup: "a", dropoff: "b", details: "", placed_at: Moment.epoch(), stage }
}

fn pending_repayment(rider_id: Str, amount: Rupiah) -> Repayment {
  Repayment {
    rider_id,
    rider_name: rider_id,
    amount,
    first_amount: amount,
    cause: :canceled,
    owed_since: Moment.epoch(),
  }
}

// Saves "o" at this stage, with the sums, lines and repayment that go with that. So if a rule
// refuses it, that's for the step itself, or for a slip that a test adds.
fn move_order(edit state: State, errand: Errand, stage: Stage) {
  was: Stage = state.orders.get("o")?.stage else :waiting
  if was is :offered(..) | :accepted(_) | :recalled(_) {
    edit_pocket(edit state, pocket => pocket.release(errand.to_front()))
  }

  if was.paid() is none and stage.paid() is some(paid) {
    edit_pocket(edit state, pocket => pocket.front(paid))
    add_line(edit state, :fronted, -paid, "o")
  }

  state.orders.put("o", order_at(errand, stage))
  match stage {
    :offered(..) | :accepted(_) | :recalled(_) =>
      edit_pocket(edit state, pocket => pocket.commit(errand.to_front()))
    :delivered(_, bill) => {
      edit_pocket(edit state, pocket => pocket.collect_fee(5))
      add_line(edit state, :fee_collected, 5, "o")
      if bill is some(paid) {
        edit_pocket(edit state, pocket => pocket.collect_bill(paid))
        add_line(edit state, :bill_collected, paid, "o")
      }
    }
    :abandoned(_, paid, cause) => {
      edit_pocket(edit state, pocket => pocket.lose(paid))
      state.repayments.put("o", Repayment { ..pending_repayment("asep", paid), cause })
    }
    :waiting | :bought(..) | :refused(_) | :canceled => {}
  }
}

fn with_order(errand: Errand, stage: Stage) -> State {
  var state = on_shift()
  move_order(edit state, errand, stage)
  state
}

// Asep has paid 50 for a purchase that was then canceled.
fn with_repayment() -> State { with_order(lunch, stage_named("abandoned")) }

// Changes the bill of 50 to this stage's, with the sums, line and repayment that go with that.
fn correct(edit state: State, stage: Stage) {
  paid = stage.paid() else panic("a correction has a bill")
  state.orders.put("o", order_at(lunch, stage))
  add_line(edit state, :fronted, 50 - paid, "o")
  if state.repayments.update("o", repayment => repayment.amount = paid) {
    edit_pocket(edit state, pocket => pocket.correct_loss(50, paid))
  } else {
    edit_pocket(edit state, pocket => pocket.correct_bill(50, paid))
  }
}

// ## Its repayment

fn approve(edit state: State, cashier_id: Str) {
  approval = Approval { cashier_id, at: Moment.epoch() + 1h }
  expect state.repayments.update("o", repayment => repayment.approval = approval)
}

// Saves a receipt, and nothing else.
fn receive(edit state: State, shift_id: Text? = none) {
  receipt = Receipt { at: Moment.epoch(), shift_id }
  expect state.repayments.update("o", repayment => repayment.receipt = receipt)
}

fn receive_into_shift(edit state: State) {
  receive(edit state, "s")
  edit_pocket(edit state, pocket => pocket.repay(50))
  add_line(edit state, :repaid, 50, "o")
}

// ## A payout to him, whose id is "t", so that it was made during shift "s"

const payout = Payout {
  rider_id: "asep",
  rider_name: "Asep",
  amount: 60,
  fees: 10,
  repayment_ids: ["o"],
  paid_by: "citra",
  paid_at: Moment.epoch(),
}

// Asep has 30 in fees and an approved repayment of 50 that are payable.
fn before_paying() -> State {
  var state = with_repayment()
  approve(edit state, "citra")
  state.fees.put("asep", Fees { earned: 30 })
  state
}

fn pay_out(edit state: State, id: Str, new: Payout) {
  state.payouts.insert(id, new)
  expect state.fees.update("asep", fees => fees.paid_out += new.fees)
}

fn after_paying() -> State {
  var state = before_paying()
  pay_out(edit state, "t", payout)
  state
}

// Marks the payout as received in shift "s", and adds this much in fees to that.
fn receive_fees(edit state: State, fees: Rupiah) {
  receipt = Receipt { at: Moment.epoch(), shift_id: "s" }
  expect state.payouts.update("t", row => row.stage = :received(receipt))
  edit_pocket(edit state, pocket => pocket.receive_fees(fees))
  add_line(edit state, :fees_paid, fees)
}
