// What `mark_received` has done so far, which the proofs of the rules need.
part of receipts

spec fn has_received(
  before: State,
  after: State,
  rider_id: Str,
  ids: [Text],
  receipt: Receipt,
) -> Bool {
  repayments_have_receipt = every id: Text {
    if ids.has(id) {
      before.repayments.row(id) is some(repayment)
        and repayment.rider_id == rider_id
        and repayment.approval is not none
        and repayment.receipt is none
        and after.repayments.row(id) == Repayment { ..repayment, receipt }
    } else {
      after.repayments.row(id) == before.repayments.row(id)
    }
  }

  shift_is_repaid = every id: Text {
    if receipt.shift_id == id and before.shifts.row(id) is some(was) {
      after.shifts.row(id) is some(now)
        and now.rider_id == was.rider_id
        and now.closing == was.closing
        and now.pocket.is_only_repaid_since(was.pocket)
    } else {
      after.shifts.row(id) == before.shifts.row(id)
    }
  }

  lines_are_added = every id: Text {
    if before.entries.row(id) is none and after.entries.row(id) is some(line) {
      line.movement is :repaid
        and receipt.shift_id == line.shift_id
        and line.order_id is some(order_id)
        and ids.has(order_id)
    } else {
      after.entries.row(id) == before.entries.row(id)
    }
  }

  repayments_have_receipt
    and shift_is_repaid
    and lines_are_added
    and if receipt.shift_id is none {
      identical(after.shifts, before.shifts) and identical(after.entries, before.entries)
    }
}

spec fn lines_match_shifts(before: State, after: State) -> Bool {
  every id: Text {
    every movement: Movement {
      repaid =
        (after.shifts.row(id)?.pocket.repaid else 0) - (before.shifts.row(id)?.pocket.repaid else 0)
      after.entries.sum_change(before.entries, line => {
        if line.shift_id == id and line.movement == movement { line.amount } else { 0 }
      }) == if movement is :repaid { repaid } else { 0 }
    }
  }
}

spec fn lines_match_repayments(before: State, after: State) -> Bool {
  every id: Text {
    every movement: Movement {
      after.entries.sum_change(before.entries, line => {
        if (line.order_id else "") == id and line.movement == movement { line.amount } else { 0 }
      }) == if movement is :repaid { in_pocket(after, id) - in_pocket(before, id) } else { 0 }
    }
  }
}

spec fn in_pocket(state: State, id: Str) -> Int {
  if state.repayments.row(id) is some(repayment) and repayment.receipt?.shift_id is not none {
    repayment.amount
  } else {
    0
  }
}
