// Proves that what access.stet finds for a rider, or how it refuses them, depends on nothing but
// that rider's own rows. Nothing calls this code. access.tests compares the whole replies.
import error
import ./access { Member, Role }
import ./order { Order }
import ./state { Payout, Repayment, Shift, State }

// The two states may differ in any row that isn't this rider's, and in whether it exists. These
// don't call access.stet, or a slip there would change the rule along with the code.
spec fn differ_only_in_others(a: State, b: State, rider_id: Str) -> Bool {
  (every id: Text { own_shift(a, rider_id, id) == own_shift(b, rider_id, id) })
    and (every id: Text { own_order(a, rider_id, id) == own_order(b, rider_id, id) })
    and (every id: Text {
      own_repayment(a, rider_id, id) == own_repayment(b, rider_id, id)
    })
    and (every id: Text { own_payout(a, rider_id, id) == own_payout(b, rider_id, id) })
}

spec fn own_shift(state: State, rider_id: Str, id: Str) -> Shift? {
  if state.shifts.row(id) is some(shift) and shift.rider_id == rider_id { shift } else { none }
}

spec fn own_order(state: State, rider_id: Str, id: Str) -> Order? {
  order = try state.orders.row(id)
  if own_shift(state, rider_id, try order.stage.shift_id()) is none { none } else { order }
}

spec fn own_repayment(state: State, rider_id: Str, id: Str) -> Repayment? {
  if state.repayments.row(id) is some(repayment) and repayment.rider_id == rider_id {
    repayment
  } else {
    none
  }
}

spec fn own_payout(state: State, rider_id: Str, id: Str) -> Payout? {
  if state.payouts.row(id) is some(payout) and payout.rider_id == rider_id { payout } else { none }
}

type Outcome<T> = found(T) | refused(error.Error)

fn outcome<T>(find: fn() -> T fails error.Error) -> Outcome<T> {
  :found(find() catch refusal { return :refused(refusal) })
}

pub fn jobs_are_private(a: State, b: State, rider_id: Str, id: Str) -> ProofOnly<Bool>
    fails nothing {
  claim result

  in_a = outcome(() => access.own_job(a, rider_id, id))
  in_b = outcome(() => access.own_job(b, rider_id, id))
  proof_only(not differ_only_in_others(a, b, rider_id) or identical(in_a, in_b))
}

pub fn repayments_are_private(a: State, b: State, rider_id: Str, id: Str) -> ProofOnly<Bool>
    fails nothing {
  claim result

  in_a = outcome(() => access.own_repayment(a, rider_id, id))
  in_b = outcome(() => access.own_repayment(b, rider_id, id))
  proof_only(not differ_only_in_others(a, b, rider_id) or identical(in_a, in_b))
}

pub fn open_shifts_are_private(a: State, b: State, rider_id: Str) -> ProofOnly<Bool> fails nothing {
  claim result

  in_a = outcome(() => access.own_shift(a, rider_id))
  in_b = outcome(() => access.own_shift(b, rider_id))
  proof_only(not differ_only_in_others(a, b, rider_id) or identical(in_a, in_b))
}

// This is how a cash book or a settlement is found. A cashier may see anyone's.
pub fn books_are_private(a: State, b: State, caller: Member, id: Str) -> ProofOnly<Bool>
    fails nothing {
  claim result

  if caller.role >= Role.cashier.rank { return proof_only(true) }
  in_a = outcome(() => access.shift(a, caller, id))
  in_b = outcome(() => access.shift(b, caller, id))
  proof_only(not differ_only_in_others(a, b, caller.id) or identical(in_a, in_b))
}

pub fn payouts_are_private(a: State, b: State, caller: Member, id: Str) -> ProofOnly<Bool>
    fails nothing {
  claim result

  if caller.role >= Role.cashier.rank { return proof_only(true) }
  in_a = (
    outcome(() => access.payout(a, caller, id)),
    outcome(() => access.own_payout(a, caller.id, id)),
  )
  in_b = (
    outcome(() => access.payout(b, caller, id)),
    outcome(() => access.own_payout(b, caller.id, id)),
  )
  proof_only(not differ_only_in_others(a, b, caller.id) or identical(in_a, in_b))
}
