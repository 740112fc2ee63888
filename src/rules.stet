// The rules that every change has to follow. Each is proved for every route, and is tested again
// before a change is saved. Each subject has a file in rules/, with its tests beside it.
part of state

pub State is saved_state.Stored {
  keeps_members = true

  fn rules(before: State, after: State, edit tx: Tx) {
    // A new table won't compile until it's listed here, so that it isn't left without rules.
    State { shifts: _, entries: _, orders: _, repayments: _, fees: _, payouts: _ } = after

    // Only the first rule that a change breaks is reported, so the tests depend on this order.
    keep_shift_rules(before, after, edit tx)
    keep_repayment_rules(before, after, edit tx)
    keep_payout_rules(before, after, edit tx)
    keep_fee_rules(before, after, edit tx)
    keep_offer_rules(before, after, edit tx)
    keep_step_rules(before, after, edit tx)
    keep_amendment_rules(before, after, edit tx)
    keep_cash_book_rules(before, after, edit tx)
    keep_job_rules(before, after, edit tx)

    // A function only hands its callees' rules on to the routes to prove if it has a
    // `proved require` of its own. So this one stays here, and each of those is called directly.
    if not tx.skips_proof {
      proved require if before.is_balanced() { after.is_balanced() }
    }
  }
}

// ## What several subjects share

// Whether a purchase that's bought or abandoned has changed in nothing but its bill.
fn is_correction(was: Order, now: Order) -> Bool {
  paid = now.stage.paid() else return false
  match was.stage {
    :bought(shift_id, _) => now == Order { ..was, stage: :bought(shift_id, paid) }
    :abandoned(shift_id, _, cause) => now
      == Order { ..was, stage: :abandoned(shift_id, paid, cause) }
    else => false
  }
}

fn shift_of(order: Order) -> Text { order.stage.shift_id() else "" }

fn rider_of(state: State, order: Order) -> Text? { state.shifts.get(shift_of(order))?.rider_id }
