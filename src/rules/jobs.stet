// The rules that tie an order to the shift that has it: the shift is open, and its totals and lines
// follow what its orders did.
part of state

fn keep_job_rules(before: State, after: State, edit tx: Tx) {
  State { shifts, entries, orders, repayments, .. } = after

  commitments_add_up = pocket_sums_orders(before, after, committed_to, pocket => pocket.committed)
  kept_commitments_add_up =
    tx.keeps_rule("committed cash is the sum of the budgets still to be spent", commitments_add_up)
  proved require kept_commitments_add_up

  // A closed shift keeps each bill as it was at closing, so a later correction is excused from the
  // next three rules. Looking up each order's shift inside the sums would say the same, but the
  // prover can't follow that.
  is_late = is_late_correction(before, after)

  totals_add_up = pocket_sums_orders(before, after, bill_fronted, pocket => pocket.fronted)
    and pocket_sums_orders(before, after, bill_collected, pocket => pocket.bills_collected)
    and pocket_sums_orders(before, after, bill_lost, pocket => pocket.lost)
    and pocket_sums_orders(before, after, cash_fee, pocket => pocket.cash_fees)
    and pocket_sums_orders(before, after, prepaid_fee, pocket => pocket.prepaid_fees)
  kept_totals_add_up =
    tx.keeps_rule("a shift's totals are the sums of its orders", is_late or totals_add_up)
  proved require kept_totals_add_up

  closed_has_no_jobs = shifts.all_changes(before.shifts, (id, _, now) => {
    now?.closing is none or after.held_by(id).is_empty()
  })
    and orders.all_changes(before.orders, (_, _, now) => {
      order = now else return true
      shift_id = order.stage.shift_id() else return true
      is_late or (shifts.get(shift_id) is some(shift) and shift.closing is none)
    })

  kept_closed_has_no_jobs = tx.keeps_rule("only an open shift has jobs", closed_has_no_jobs)
  proved require kept_closed_has_no_jobs

  // This stands apart from the next rule because only a bill's lines need the excuse. With the
  // excuse on all of an order's lines, the proof for receiving a payout runs past its limit.
  bills_have_lines = order_sums_lines(before, after, :fronted, order => -bill_fronted(order))
  kept_bills_have_lines =
    tx.keeps_rule("an order's lines add up to its bill", is_late or bills_have_lines)
  proved require kept_bills_have_lines

  orders_have_lines = order_sums_lines(before, after, :bill_collected, bill_collected)
    and order_sums_lines(before, after, :fee_collected, cash_fee)
    and entries.totals_match(
      before.entries,
      key: entry => entry.order_id else "",
      amount: entry => if entry.movement is :repaid { entry.amount } else { 0 },
      totals: repayments,
      totals_before: before.repayments,
      total: repayment => if repayment.receipt?.shift_id is none { 0 } else { repayment.amount },
    )
  kept_orders_have_lines =
    tx.keeps_rule("an order's lines add up to the cash that it moved", orders_have_lines)
  proved require kept_orders_have_lines
}

// Whether a change only corrects abandoned purchases whose shifts have closed, and leaves every
// shift and cash book alone.
inline fn is_late_correction(before: State, after: State) -> Bool {
  after.shifts.all_changes(before.shifts, (_, _, _) => false)
    and after.entries.all_changes(before.entries, (_, _, _) => false)
    and after.orders.all_changes(before.orders, (_, was, now) => {
      earlier = was else return false
      order = now else return false
      order.stage is :abandoned(shift_id, _, _)
        and is_correction(earlier, order)
        and before.shifts.get(shift_id)?.closing is not none
    })
}

// Whether a total in each shift's pocket has moved by as much as its orders' parts of that total.
inline fn pocket_sums_orders(
  before: State,
  after: State,
  part: fn(Order) -> Int,
  total: fn(Pocket) -> Int,
) -> Bool {
  after.orders.totals_match(
    before.orders,
    key: order => shift_of(order),
    amount: order => part(order),
    totals: after.shifts,
    totals_before: before.shifts,
    total: shift => total(shift.pocket),
  )
}

// Whether the lines of one kind that name each order have moved by as much as its `total` has.
inline fn order_sums_lines(
  before: State,
  after: State,
  movement: Movement,
  total: fn(Order) -> Int,
) -> Bool {
  after.entries.totals_match(
    before.entries,
    key: entry => entry.order_id else "",
    amount: entry => if entry.movement == movement { entry.amount } else { 0 },
    totals: after.orders,
    totals_before: before.orders,
    total: order => total(order),
  )
}

// ## Each order's part of its shift's totals
// These are worked out apart from job.stet's steps, so that a slip in one of those breaks a rule.

fn committed_to(order: Order) -> Int {
  if order.errand is :purchase(budget)
      and order.stage is :offered(..) | :accepted(_) | :recalled(_) {
    budget
  } else {
    0
  }
}

fn bill_fronted(order: Order) -> Int { order.stage.paid() else 0 }

fn bill_collected(order: Order) -> Int {
  if order.stage is :delivered(_, some(paid)) { paid } else { 0 }
}

fn bill_lost(order: Order) -> Int {
  if order.stage is :abandoned(_, paid, _) { paid } else { 0 }
}

fn cash_fee(order: Order) -> Int {
  is_cash = order.errand is :fare(:cash) | :parcel(:cash) | :purchase(_)
  if is_cash and order.stage is :delivered(..) { order.fee } else { 0 }
}

fn prepaid_fee(order: Order) -> Int {
  is_prepaid = order.errand is :fare(:prepaid) | :parcel(:prepaid)
  if is_prepaid and order.stage is :delivered(..) { order.fee } else { 0 }
}

// ## The money that a shift has tied up

// All the money that a shift has tied up is for purchases that it has under way. This is about rows
// that a change doesn't read, so it's only proved, and never tested as the server runs.
pub spec fn State.is_balanced(self) -> Bool {
  every id: Text { @tied_up(id) == @total_under_way(id) }
}

pub proof fn new_state_is_balanced() { claim State {}.is_balanced() }

pub spec fn State.tied_up(self, shift_id: Str) -> Int {
  pocket = @shifts.row(shift_id)?.pocket else return 0
  pocket.committed + pocket.in_goods
}

spec fn State.total_under_way(self, shift_id: Str) -> Int {
  @orders.sum(order => under_way(order, shift_id))
}

spec fn under_way(order: Order, shift_id: Str) -> Int {
  if order.stage.shift_id() != shift_id { return 0 }
  if order.stage is :bought(_, paid) { paid } else { committed_to(order) }
}
