// The rules that every change has to follow. Each is proved for every route, and is tested again
// before a change is saved.
part of state

pub State is saved_state.Stored {
  keeps_members = true

  fn rules(before: State, after: State, edit tx: Tx) {
    // A new table won't compile until it's listed here.
    State { shifts, entries, orders: _ } = after

    only_own_cash = shifts.all_changes(before.shifts, (_, was, now) => {
      now is some(shift)
        and (was is none or was?.rider_id == shift.rider_id)
        and (was?.pocket.cash == shift.pocket.cash or shift.rider_id == tx.user_id)
    })

    kept_only_own_cash = tx.keeps_rule("only its rider changes a shift's cash", only_own_cash)
    proved require kept_only_own_cash

    book_adds_up = entries.totals_match(
      before.entries,
      key: entry => entry.shift_id,
      amount: entry => entry.amount,
      totals: shifts,
      totals_before: before.shifts,
      total: shift => shift.pocket.cash,
    )
    kept_book_adds_up = tx.keeps_rule("a shift's cash is the sum of its cash book", book_adds_up)
    proved require kept_book_adds_up

    book_is_fixed = entries.all_old_rows(before.entries, _ => false)
    kept_book_is_fixed = tx.keeps_rule("a line in a cash book never changes", book_is_fixed)
    proved require kept_book_is_fixed
  }
}
