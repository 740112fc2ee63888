// The rules for what a rider is owed for an abandoned purchase, until they have it back.
part of state

fn keep_repayment_rules(before: State, after: State, edit tx: Tx) {
  State { shifts, orders, repayments, .. } = after

  owed_in_full = orders.all_changes(before.orders, (id, _, now) => {
    order = now else return true
    :abandoned(_, paid, _) = order.stage else return true
    repayments.get(id) is some(repayment)
      and repayment.amount == paid
      and rider_of(after, order) == repayment.rider_id
  })

  kept_owed_in_full =
    tx.keeps_rule("an abandoned purchase is owed in full to its rider", owed_in_full)
  proved require kept_owed_in_full

  repayment_is_true = repayments.all_changes(before.repayments, (id, was, now) => {
    repayment = now else return false
    is_its_bill = orders.get(id)?.stage is some(:abandoned(_, paid, _)) and paid == repayment.amount
    earlier = was else return is_its_bill
    is_corrected = is_its_bill and repayment.rider_id == tx.user_id and earlier.approval is none
    repayment.rider_id == earlier.rider_id and (repayment.amount == earlier.amount or is_corrected)
  })

  kept_repayment_is_true = tx.keeps_rule(
    "a repayment is never made up or removed, and only its rider corrects it, before approval",
    repayment_is_true,
  )
  proved require kept_repayment_is_true

  first_is_fixed = repayments.all_changes(before.repayments, (_, was, now) => {
    repayment = now else return false
    repayment.first_amount == (was?.first_amount else repayment.amount)
  })

  kept_first_is_fixed =
    tx.keeps_rule("a repayment keeps the amount that was first owed", first_is_fixed)
  proved require kept_first_is_fixed

  approved_once = repayments.all_changes(before.repayments, (_, was, now) => {
    if now?.approval == was?.approval { return true }
    was?.approval is none
      and now?.approval?.cashier_id == tx.user_id
      and tx.role >= Role.cashier.rank
      and now?.rider_id != tx.user_id
  })

  kept_approved_once =
    tx.keeps_rule("a repayment is approved once, by a cashier who isn't its rider", approved_once)
  proved require kept_approved_once

  received_once = repayments.all_changes(before.repayments, (_, was, now) => {
    if now?.receipt == was?.receipt { return true }
    was?.receipt is none and was?.approval is not none and was?.rider_id == tx.user_id
  })

  kept_received_once =
    tx.keeps_rule("a repayment is received once, by its rider, after approval", received_once)
  proved require kept_received_once

  repaid_adds_up = repayments.totals_match(
    before.repayments,
    key: repayment => repayment.receipt?.shift_id else "",
    amount: repayment => if repayment.receipt?.shift_id is none { 0 } else { repayment.amount },
    totals: shifts,
    totals_before: before.shifts,
    total: shift => shift.pocket.repaid,
  )
  kept_repaid_adds_up = tx.keeps_rule("a shift is repaid the sum of its receipts", repaid_adds_up)
  proved require kept_repaid_adds_up

  // One that's in a payout has that payout's receipt, which has a rule of its own.
  reaches_pocket = repayments.all_changes(before.repayments, (repayment_id, was, now) => {
    if now?.receipt == was?.receipt { return true }
    credited = now?.receipt?.shift_id
    (id, shift) = before.open_shift(tx.user_id) else return credited is none
    if credited is not none { return credited == id }
    before.is_in_payout(repayment_id)
      or (was?.approval is some(approval) and approval.is_before(id, shift))
  })

  kept_reaches_pocket = tx.keeps_rule(
    "a receipt goes into its rider's open shift, unless it was approved before that",
    reaches_pocket,
  )
  proved require kept_reaches_pocket
}
