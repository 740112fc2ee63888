// A rider's word that they have the money for a repayment or a payout. It has to count once in
// their cash, however late it comes.
part proofs/receipts

import error
import json { Json }
import server/saved_state { Tx }
import ./state { Movement, Receipt, Repayment, Shift, State }

pub data Confirmation is Json { in_starting_cash: Bool? = none }

// The id of the shift whose cash the money adds to. There's none if the rider has already declared
// it, or is between shifts, when it's part of the cash that they next declare.
//
// `event` is what made the money available, such as "paid", and `is_before` says whether that came
// before a shift.
pub fn shift_to_credit(
  state: State,
  rider_id: Str,
  in_starting_cash: Bool?,
  event: Literal,
  is_before: fn(Str, Shift) -> Bool,
) -> Text? {
  open = state.open_shift(rider_id)
  is_ambiguous = open is some((id, shift)) and is_before(id, shift)
  match (is_ambiguous, in_starting_cash) {
    (true, none) =>
      fail error.conflict("Say whether this was in your starting cash.", code: "ambiguous_receipt")
    (true, some(true)) => none
    (false, some(true)) => fail error.conflict(
      "You have no open shift that began after this was {event}.",
      code: "not_in_starting_cash",
    )
    else => open.map(((id, _)) => id)
  }
}

// Saves the receipt for each of these repayments, and adds them to the shift that it names, if any.
pub fn mark_received(edit state: State, edit tx: Tx, ids: [Text], receipt: Receipt) {
  for done, id in ids {
    invariant has_received(old state, state, tx.user_id, ids[..done], receipt)
    invariant lines_match_shifts(old state, state)
    invariant lines_match_repayments(old state, state)

    var repayment = state.repayments.get(id) else panic("repayments are never removed")

    // Nothing else is passed in, but the proofs of the rules can't tell that of a payout's ids.
    if repayment.rider_id != tx.user_id or repayment.status() != :approved {
      panic("only the rider's own approved repayments are received")
    }

    if receipt.shift_id is some(shift_id) {
      var shift = state.shifts.get(shift_id) else panic("shifts are never removed")
      shift.pocket.repay(repayment.amount)
      state.shifts.put(shift_id, shift)
      state.record(edit tx, shift_id, :repaid, repayment.amount, order_id: id)
    }

    repayment.receipt = receipt
    state.repayments.put(id, repayment)
  }
}
