// The rules that every change has to follow. Each is proved for every route, and is tested again
// before a change is saved.
part of state

pub State is saved_state.Stored {
  keeps_members = true

  fn rules(before: State, after: State, edit tx: Tx) {
    // A new table won't compile until it's listed here.
    State { shifts, entries, orders, repayments, fees, payouts } = after

    only_own_cash = shifts.all_changes(before.shifts, (_, was, now) => {
      now is some(shift)
        and (was is none or was?.rider_id == shift.rider_id)
        and (was?.pocket.cash == shift.pocket.cash or shift.rider_id == tx.user_id)
    })

    kept_only_own_cash = tx.keeps_rule("only its rider changes a shift's cash", only_own_cash)
    proved require kept_only_own_cash

    closed_is_final = shifts.all_old_rows(before.shifts, shift => shift.closing is none)
    kept_closed_is_final = tx.keeps_rule("a closed shift never changes", closed_is_final)
    proved require kept_closed_is_final

    owed_in_full = orders.all_changes(before.orders, (id, _, now) => {
      order = now else return true
      :abandoned(_, paid, _) = order.stage else return true
      repayments.get(id) is some(repayment)
        and repayment.amount == paid
        and rider_of(after, order) == repayment.rider_id
    })

    kept_owed_in_full =
      tx.keeps_rule("an abandoned purchase is owed in full to its rider", owed_in_full)
    proved require kept_owed_in_full

    repayment_is_true = repayments.all_changes(before.repayments, (id, was, now) => {
      repayment = now else return false
      is_its_bill =
        orders.get(id)?.stage is some(:abandoned(_, paid, _)) and paid == repayment.amount
      earlier = was else return is_its_bill
      is_corrected = is_its_bill and repayment.rider_id == tx.user_id and earlier.approval is none
      repayment.rider_id == earlier.rider_id
        and (repayment.amount == earlier.amount or is_corrected)
    })

    kept_repayment_is_true = tx.keeps_rule(
      "a repayment is never made up or removed, and only its rider corrects it, before approval",
      repayment_is_true,
    )
    proved require kept_repayment_is_true

    first_is_fixed = repayments.all_changes(before.repayments, (_, was, now) => {
      repayment = now else return false
      repayment.first_amount == (was?.first_amount else repayment.amount)
    })

    kept_first_is_fixed =
      tx.keeps_rule("a repayment keeps the amount that was first owed", first_is_fixed)
    proved require kept_first_is_fixed

    approved_once = repayments.all_changes(before.repayments, (_, was, now) => {
      if now?.approval == was?.approval { return true }
      was?.approval is none
        and now?.approval?.cashier_id == tx.user_id
        and tx.role >= Role.cashier.rank
        and now?.rider_id != tx.user_id
    })

    kept_approved_once =
      tx.keeps_rule("a repayment is approved once, by a cashier who isn't its rider", approved_once)
    proved require kept_approved_once

    received_once = repayments.all_changes(before.repayments, (_, was, now) => {
      if now?.receipt == was?.receipt { return true }
      was?.receipt is none and was?.approval is not none and was?.rider_id == tx.user_id
    })

    kept_received_once =
      tx.keeps_rule("a repayment is received once, by its rider, after approval", received_once)
    proved require kept_received_once

    repaid_adds_up = repayments.totals_match(
      before.repayments,
      key: repayment => repayment.receipt?.shift_id else "",
      amount: repayment => if repayment.receipt?.shift_id is none { 0 } else { repayment.amount },
      totals: shifts,
      totals_before: before.shifts,
      total: shift => shift.pocket.repaid,
    )
    kept_repaid_adds_up = tx.keeps_rule("a shift is repaid the sum of its receipts", repaid_adds_up)
    proved require kept_repaid_adds_up

    // One that's in a payout has that payout's receipt, which has a rule of its own.
    reaches_pocket = repayments.all_changes(before.repayments, (repayment_id, was, now) => {
      if now?.receipt == was?.receipt { return true }
      credited = now?.receipt?.shift_id
      (id, shift) = before.open_shift(tx.user_id) else return credited is none
      if credited is not none { return credited == id }
      before.is_in_payout(repayment_id)
        or (was?.approval is some(approval) and approval.is_before(id, shift))
    })

    kept_reaches_pocket = tx.keeps_rule(
      "a receipt goes into its rider's open shift, unless it was approved before that",
      reaches_pocket,
    )
    proved require kept_reaches_pocket

    closes_with_repayments = shifts.all_changes(before.shifts, (_, _, now) => {
      shift = now else return true
      shift.closing is none or shift.closing?.owed == after.owed_to(shift.rider_id)
    })

    kept_closes_with_repayments =
      tx.keeps_rule("a closing records all that the rider is owed", closes_with_repayments)
    proved require kept_closes_with_repayments

    closed_by_rider = shifts.all_changes(before.shifts, (_, _, now) => {
      now?.closing is none or now?.rider_id == tx.user_id
    })

    kept_closed_by_rider = tx.keeps_rule("only its rider closes a shift", closed_by_rider)
    proved require kept_closed_by_rider

    fees_are_earned = shifts.totals_match(
      before.shifts,
      key: shift => shift.rider_id,
      amount: shift => if shift.closing is none { 0 } else { shift.pocket.prepaid_fees },
      totals: fees,
      totals_before: before.fees,
      total: row => row.earned,
    )
    kept_fees_are_earned =
      tx.keeps_rule("a rider earns a shift's prepaid fees when it closes", fees_are_earned)
    proved require kept_fees_are_earned

    paid_by_another = payouts.all_changes(before.payouts, (_, was, now) => {
      if was is not none { return true }
      now?.stage is some(:paid)
        and now?.paid_by == tx.user_id
        and tx.role >= Role.cashier.rank
        and now?.rider_id != tx.user_id
    })

    kept_paid_by_another =
      tx.keeps_rule("a payout is made by a cashier who isn't its rider", paid_by_another)
    proved require kept_paid_by_another

    payout_is_fixed = payouts.all_changes(before.payouts, (_, was, now) => {
      earlier = was else return true
      now is some(payout) and payout == Payout { ..earlier, stage: payout.stage }
    })

    kept_payout_is_fixed = tx.keeps_rule("what was paid out never changes", payout_is_fixed)
    proved require kept_payout_is_fixed

    payout_ends_once = payouts.all_changes(before.payouts, (_, was, now) => {
      earlier = was else return true
      payout = now else return false
      earlier.stage is :paid and match payout.stage {
        :paid => true
        :received(_) => earlier.rider_id == tx.user_id
        :voided(cashier_id, _) => cashier_id == tx.user_id
          and cashier_id != earlier.rider_id
          and tx.role
            >= if cashier_id == earlier.paid_by { Role.cashier.rank } else { Role.admin.rank }
      }
    })

    kept_payout_ends_once =
      tx.keeps_rule("a payout ends once, and only by someone who may end it", payout_ends_once)
    proved require kept_payout_ends_once

    // `Fees` keeps that total within what was earned.
    fees_add_up = payouts.totals_match(
      before.payouts,
      key: payout => payout.rider_id,
      amount: payout => if payout.stage is :voided(..) { 0 } else { payout.fees },
      totals: fees,
      totals_before: before.fees,
      total: row => row.paid_out,
    )
    kept_fees_add_up = tx.keeps_rule("the fees paid out are the sum of the payouts'", fees_add_up)
    proved require kept_fees_add_up

    was_payable = payouts.all_changes(before.payouts, (_, was, now) => {
      was is not none or (now is some(payout) and is_made_of_payable(before, payout))
    })

    kept_was_payable =
      tx.keeps_rule("a payout is its fees plus whole repayments that were payable", was_payable)
    proved require kept_was_payable

    received_together = repayments.all_changes(before.repayments, (id, was, now) => {
      now?.receipt == was?.receipt or not after.is_in_payout(id)
    })
      and payouts.all_changes(before.payouts, (_, _, now) => {
        payout = now else return true
        :received(receipt) = payout.stage else return true
        payout.repayment_ids.all(id => {
          before.repayments.get(id)?.receipt is none and repayments.get(id)?.receipt == receipt
        })
      })

    kept_received_together =
      tx.keeps_rule("a payout and its repayments are received together", received_together)
    proved require kept_received_together

    payout_reaches_pocket = payouts.all_changes(before.payouts, (id, _, now) => {
      some(:received(receipt)) = now?.stage else return true
      (shift_id, _) = before.open_shift(tx.user_id) else return receipt.shift_id is none
      if receipt.shift_id is none { id < shift_id } else { receipt.shift_id == shift_id }
    })

    kept_payout_reaches_pocket = tx.keeps_rule(
      "a payout goes into its rider's open shift, unless it was made before that",
      payout_reaches_pocket,
    )
    proved require kept_payout_reaches_pocket

    fees_paid_add_up = payouts.totals_match(
      before.payouts,
      key: payout => credited_shift(payout) else "",
      amount: payout => if credited_shift(payout) is none { 0 } else { payout.fees },
      totals: shifts,
      totals_before: before.shifts,
      total: shift => shift.pocket.fees_paid,
    )
    kept_fees_paid_add_up =
      tx.keeps_rule("a shift is paid the fees of the payouts that went into it", fees_paid_add_up)
    proved require kept_fees_paid_add_up

    keep_order_rules(before, after, edit tx)
    keep_cash_book_rules(before, after, edit tx)
    keep_job_rules(before, after, edit tx)
  }
}

// Whether a purchase that's bought or abandoned has changed in nothing but its bill.
fn is_correction(was: Order, now: Order) -> Bool {
  paid = now.stage.paid() else return false
  match was.stage {
    :bought(shift_id, _) => now == Order { ..was, stage: :bought(shift_id, paid) }
    :abandoned(shift_id, _, cause) => now
      == Order { ..was, stage: :abandoned(shift_id, paid, cause) }
    else => false
  }
}

// Whether a new payout adds up, and has only its rider's payable repayments. Their ids have to
// rise, so that none is there twice.
fn is_made_of_payable(state: State, payout: Payout) -> Bool {
  ids = payout.repayment_ids
  for at in 1..ids.size {
    if ids[at - 1] >= ids[at] { return false }
  }

  are_payable = ids.all(id => {
    state.repayments.get(id) is some(repayment)
      and repayment.rider_id == payout.rider_id
      and repayment.approval is not none
      and repayment.receipt is none
      and not state.is_in_payout(id)
  })

  are_payable
    and payout.amount == payout.fees + ids.sum(id => state.repayments.get(id)?.amount else 0)
}

fn credited_shift(payout: Payout) -> Text? {
  if payout.stage is :received(receipt) { receipt.shift_id } else { none }
}

fn shift_of(order: Order) -> Text { order.stage.shift_id() else "" }

fn rider_of(state: State, order: Order) -> Text? { state.shifts.get(shift_of(order))?.rider_id }
