// The rules that every change has to follow. Each is proved for every route, and is tested again
// before a change is saved.
part of state

pub State is saved_state.Stored {
  keeps_members = true

  fn rules(before: State, after: State, edit tx: Tx) {
    // A new table won't compile until it's listed here.
    State { shifts, entries, orders, repayments, fees, payouts } = after

    only_own_cash = shifts.all_changes(before.shifts, (_, was, now) => {
      now is some(shift)
        and (was is none or was?.rider_id == shift.rider_id)
        and (was?.pocket.cash == shift.pocket.cash or shift.rider_id == tx.user_id)
    })

    kept_only_own_cash = tx.keeps_rule("only its rider changes a shift's cash", only_own_cash)
    proved require kept_only_own_cash

    closed_is_final = shifts.all_old_rows(before.shifts, shift => shift.closing is none)
    kept_closed_is_final = tx.keeps_rule("a closed shift never changes", closed_is_final)
    proved require kept_closed_is_final

    closes_with_repayments = shifts.all_changes(before.shifts, (_, _, now) => {
      shift = now else return true
      shift.closing is none or shift.closing?.owed == after.owed_to(shift.rider_id)
    })

    kept_closes_with_repayments =
      tx.keeps_rule("a closing records all that the rider is owed", closes_with_repayments)
    proved require kept_closes_with_repayments

    closed_by_rider = shifts.all_changes(before.shifts, (_, _, now) => {
      now?.closing is none or now?.rider_id == tx.user_id
    })

    kept_closed_by_rider = tx.keeps_rule("only its rider closes a shift", closed_by_rider)
    proved require kept_closed_by_rider

    keep_repayment_rules(before, after, edit tx)
    keep_payout_rules(before, after, edit tx)
    keep_fee_rules(before, after, edit tx)
    keep_order_rules(before, after, edit tx)
    keep_cash_book_rules(before, after, edit tx)
    keep_job_rules(before, after, edit tx)
  }
}

// Whether a purchase that's bought or abandoned has changed in nothing but its bill.
fn is_correction(was: Order, now: Order) -> Bool {
  paid = now.stage.paid() else return false
  match was.stage {
    :bought(shift_id, _) => now == Order { ..was, stage: :bought(shift_id, paid) }
    :abandoned(shift_id, _, cause) => now
      == Order { ..was, stage: :abandoned(shift_id, paid, cause) }
    else => false
  }
}

fn shift_of(order: Order) -> Text { order.stage.shift_id() else "" }

fn rider_of(state: State, order: Order) -> Text? { state.shifts.get(shift_of(order))?.rider_id }
