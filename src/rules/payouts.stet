// The rules for payouts, and for the prepaid fees that they pay.
part of state

fn keep_payout_rules(before: State, after: State, edit tx: Tx) {
  State { repayments, payouts, .. } = after

  paid_by_another = payouts.all_changes(before.payouts, (_, was, now) => {
    if was is not none { return true }
    now?.stage is some(:paid)
      and now?.paid_by == tx.user_id
      and tx.role >= Role.cashier.rank
      and now?.rider_id != tx.user_id
  })

  kept_paid_by_another =
    tx.keeps_rule("a payout is made by a cashier who isn't its rider", paid_by_another)
  proved require kept_paid_by_another

  payout_is_fixed = payouts.all_changes(before.payouts, (_, was, now) => {
    earlier = was else return true
    now is some(payout) and payout == Payout { ..earlier, stage: payout.stage }
  })

  kept_payout_is_fixed = tx.keeps_rule("what was paid out never changes", payout_is_fixed)
  proved require kept_payout_is_fixed

  payout_ends_once = payouts.all_changes(before.payouts, (_, was, now) => {
    earlier = was else return true
    payout = now else return false
    earlier.stage is :paid and match payout.stage {
      :paid => true
      :received(_) => earlier.rider_id == tx.user_id
      :voided(cashier_id, _) => cashier_id == tx.user_id
        and cashier_id != earlier.rider_id
        and tx.role
          >= if cashier_id == earlier.paid_by { Role.cashier.rank } else { Role.admin.rank }
    }
  })

  kept_payout_ends_once =
    tx.keeps_rule("a payout ends once, and only by someone who may end it", payout_ends_once)
  proved require kept_payout_ends_once

  was_payable = payouts.all_changes(before.payouts, (_, was, now) => {
    was is not none or (now is some(payout) and is_made_of_payable(before, payout))
  })

  kept_was_payable =
    tx.keeps_rule("a payout is its fees plus whole repayments that were payable", was_payable)
  proved require kept_was_payable

  received_together = repayments.all_changes(before.repayments, (id, was, now) => {
    now?.receipt == was?.receipt or not after.is_in_payout(id)
  })
    and payouts.all_changes(before.payouts, (_, _, now) => {
      payout = now else return true
      :received(receipt) = payout.stage else return true
      payout.repayment_ids.all(id => {
        before.repayments.get(id)?.receipt is none and repayments.get(id)?.receipt == receipt
      })
    })

  kept_received_together =
    tx.keeps_rule("a payout and its repayments are received together", received_together)
  proved require kept_received_together

  payout_reaches_pocket = payouts.all_changes(before.payouts, (id, _, now) => {
    some(:received(receipt)) = now?.stage else return true
    (shift_id, _) = before.open_shift(tx.user_id) else return receipt.shift_id is none
    if receipt.shift_id is none { id < shift_id } else { receipt.shift_id == shift_id }
  })

  kept_payout_reaches_pocket = tx.keeps_rule(
    "a payout goes into its rider's open shift, unless it was made before that",
    payout_reaches_pocket,
  )
  proved require kept_payout_reaches_pocket
}

// Whether a new payout adds up, and has only its rider's payable repayments. Their ids have to
// rise, so that none is there twice.
fn is_made_of_payable(state: State, payout: Payout) -> Bool {
  ids = payout.repayment_ids
  for at in 1..ids.size {
    if ids[at - 1] >= ids[at] { return false }
  }

  are_payable = ids.all(id => {
    state.repayments.get(id) is some(repayment)
      and repayment.rider_id == payout.rider_id
      and repayment.approval is not none
      and repayment.receipt is none
      and not state.is_in_payout(id)
  })

  are_payable
    and payout.amount == payout.fees + ids.sum(id => state.repayments.get(id)?.amount else 0)
}

fn keep_fee_rules(before: State, after: State, edit tx: Tx) {
  State { shifts, fees, payouts, .. } = after

  fees_are_earned = shifts.totals_match(
    before.shifts,
    key: shift => shift.rider_id,
    amount: shift => if shift.closing is none { 0 } else { shift.pocket.prepaid_fees },
    totals: fees,
    totals_before: before.fees,
    total: row => row.earned,
  )
  kept_fees_are_earned =
    tx.keeps_rule("a rider earns a shift's prepaid fees when it closes", fees_are_earned)
  proved require kept_fees_are_earned

  // `Fees` keeps that total within what was earned.
  fees_add_up = payouts.totals_match(
    before.payouts,
    key: payout => payout.rider_id,
    amount: payout => if payout.stage is :voided(..) { 0 } else { payout.fees },
    totals: fees,
    totals_before: before.fees,
    total: row => row.paid_out,
  )
  kept_fees_add_up = tx.keeps_rule("the fees paid out are the sum of the payouts'", fees_add_up)
  proved require kept_fees_add_up

  fees_paid_add_up = payouts.totals_match(
    before.payouts,
    key: payout => credited_shift(payout) else "",
    amount: payout => if credited_shift(payout) is none { 0 } else { payout.fees },
    totals: shifts,
    totals_before: before.shifts,
    total: shift => shift.pocket.fees_paid,
  )
  kept_fees_paid_add_up =
    tx.keeps_rule("a shift is paid the fees of the payouts that went into it", fees_paid_add_up)
  proved require kept_fees_paid_add_up
}

fn credited_shift(payout: Payout) -> Text? {
  if payout.stage is :received(receipt) { receipt.shift_id } else { none }
}
