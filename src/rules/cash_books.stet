// The rules for a shift's cash book. jobs.stet has those that compare its lines with the orders.
part of state

fn keep_cash_book_rules(before: State, after: State, edit tx: Tx) {
  State { shifts, entries, .. } = after

  book_adds_up = entries.totals_match(
    before.entries,
    key: entry => entry.shift_id,
    amount: entry => entry.amount,
    totals: shifts,
    totals_before: before.shifts,
    total: shift => shift.pocket.cash,
  )
  kept_book_adds_up = tx.keeps_rule("a shift's cash is the sum of its cash book", book_adds_up)
  proved require kept_book_adds_up

  book_is_fixed = entries.all_old_rows(before.entries, _ => false)
  kept_book_is_fixed = tx.keeps_rule("a line in a cash book never changes", book_is_fixed)
  proved require kept_book_is_fixed

  kinds_add_up = pocket_sums_lines(before, after, :starting_cash, pocket => pocket.starting_cash)
    and pocket_sums_lines(before, after, :added, pocket => pocket.added)
    and pocket_sums_lines(before, after, :spent, pocket => -pocket.spent)
    and pocket_sums_lines(before, after, :fronted, pocket => -pocket.fronted)
    and pocket_sums_lines(before, after, :bill_collected, pocket => pocket.bills_collected)
    and pocket_sums_lines(before, after, :fee_collected, pocket => pocket.cash_fees)
  kept_kinds_add_up = tx.keeps_rule("each kind of line adds up to its own total", kinds_add_up)
  proved require kept_kinds_add_up

  // This is the rest of that rule, whose proof is too large in one piece.
  office_kinds_add_up = pocket_sums_lines(before, after, :repaid, pocket => pocket.repaid)
    and pocket_sums_lines(before, after, :fees_paid, pocket => pocket.fees_paid)
  kept_office_kinds_add_up =
    tx.keeps_rule("each kind of line from the office adds up too", office_kinds_add_up)
  proved require kept_office_kinds_add_up

  // Two lines that cancel out would leave the cash alone, and still change the settlement.
  only_own_lines = entries.all_changes(before.entries, (_, _, now) => {
    now is some(entry) and shifts.get(entry.shift_id)?.rider_id == tx.user_id
  })

  kept_only_own_lines = tx.keeps_rule("only its rider writes in a cash book", only_own_lines)
  proved require kept_only_own_lines

  lines_are_true = entries.all_changes(before.entries, (_, _, now) => {
    now is some(entry) and has_just_happened(before, after, entry)
  })

  kept_lines_are_true =
    tx.keeps_rule("a line records what has just happened to its order", lines_are_true)
  proved require kept_lines_are_true
}

// Whether a total in each shift's pocket has moved by as much as its cash book's lines of one kind.
inline fn pocket_sums_lines(
  before: State,
  after: State,
  movement: Movement,
  total: fn(Pocket) -> Int,
) -> Bool {
  after.entries.totals_match(
    before.entries,
    key: entry => entry.shift_id,
    amount: entry => if entry.movement == movement { entry.amount } else { 0 },
    totals: after.shifts,
    totals_before: before.shifts,
    total: shift => total(shift.pocket),
  )
}

// Whether this change took the step that a new line records, in that line's shift and for the order
// that it names. A line for the rider's own money, or for a payout's fees, names none.
inline fn has_just_happened(before: State, after: State, entry: Entry) -> Bool {
  // These add up to the fees that were just received, so it's enough that none cancels another.
  if entry.movement is :fees_paid { return entry.order_id is none and entry.amount > 0 }

  id = entry.order_id
    else return entry.movement is :added | :spent
      or (entry.movement is :starting_cash and not before.shifts.has(entry.shift_id))

  if entry.movement is :repaid {
    return before.repayments.get(id)?.receipt is none
      and after.repayments.get(id)?.receipt?.shift_id == entry.shift_id
  }

  was = before.orders.get(id)?.stage else return false
  now = after.orders.get(id)?.stage else return false
  now.shift_id() == entry.shift_id and match entry.movement {
    :fronted => was.paid() != now.paid() and now.paid() is not none
    :bill_collected | :fee_collected => was is not :delivered(..) and now is :delivered(..)
    else => false
  }
}
