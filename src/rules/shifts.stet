// The rules for who changes a shift, and how it closes. jobs.stet has those that compare its totals
// with its orders, and cash_books.stet those that compare them with its lines.
part of state

fn keep_shift_rules(before: State, after: State, edit tx: Tx) {
  only_own_cash = after.shifts.all_changes(before.shifts, (_, was, now) => {
    now is some(shift)
      and (was is none or was?.rider_id == shift.rider_id)
      and (was?.pocket.cash == shift.pocket.cash or shift.rider_id == tx.user_id)
  })

  kept_only_own_cash = tx.keeps_rule("only its rider changes a shift's cash", only_own_cash)
  proved require kept_only_own_cash

  closed_is_final = after.shifts.all_old_rows(before.shifts, shift => shift.closing is none)
  kept_closed_is_final = tx.keeps_rule("a closed shift never changes", closed_is_final)
  proved require kept_closed_is_final

  closed_by_rider = after.shifts.all_changes(before.shifts, (_, _, now) => {
    now?.closing is none or now?.rider_id == tx.user_id
  })

  kept_closed_by_rider = tx.keeps_rule("only its rider closes a shift", closed_by_rider)
  proved require kept_closed_by_rider

  closes_with_repayments = after.shifts.all_changes(before.shifts, (_, _, now) => {
    shift = now else return true
    shift.closing is none or shift.closing?.owed == after.owed_to(shift.rider_id)
  })

  kept_closes_with_repayments =
    tx.keeps_rule("a closing records all that the rider is owed", closes_with_repayments)
  proved require kept_closes_with_repayments
}
