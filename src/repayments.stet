// What the office owes riders for purchases that were abandoned. A cashier approves a repayment,
// and its rider then confirms that they have the money. Only that adds to their recorded cash, or a
// rider on the road would be offered purchases against money that's still in the office.
import error
import json { Json }
import server/http { Body, Later, Request, Response }
import server/verbs { Verbs }
import ./access { Cashier, Member, Role }
import ./order { Cause }
import ./paging { PageSize, Paging }
import ./state { Approval, database, Progress, Receipt, Repayment, State }
import ./pocket { Rupiah }

pub fn add_routes(edit router: http.Router<Text>) {
  router.read("GET /me/repayments", list_own)
  router.read("GET /repayments", list)
  router.write("POST /repayments/:id/approve", approve)
  router.write("POST /repayments/:id/receive", receive)
}

// Its id is its order's.
data RepaymentView is Json {
  id: Text,
  rider_id: Text,
  rider_name: Text,
  amount: Int,
  budget: Int,
  cause: Cause,
  owed_since: Moment,
  status: Progress,
  approved_by: Text?,
  approved_at: Moment?,
  received_at: Moment?,
}

fn view(state: State, id: Str, repayment: Repayment) -> RepaymentView {
  Repayment { rider_id, rider_name, amount, cause, owed_since, approval, receipt } = repayment
  budget =
    state.orders.read(id, order => order.errand.to_front()) else panic("orders are never removed")
  RepaymentView {
    id,
    rider_id,
    rider_name,
    amount,
    budget,
    cause,
    owed_since,
    status: repayment.progress(),
    approved_by: approval?.cashier_id,
    approved_at: approval?.at,
    received_at: receipt?.at,
  }
}

data OwnRepayments { owed: Int, repayments: List<RepaymentView>, next: Text? }
OwnRepayments is Json { writes_null = true }

// The newest order's comes first.
fn list_own(caller: Member, request: Request, wanted: Paging) -> OwnRepayments {
  // The total is all that the caller is owed, whichever page this is.
  claim if succeeds {
    any State.owed_to(_, rider_id) returned owed { rider_id == caller.id and result.owed == owed }
  }

  database.read(request, state => {
    rows = state.repayments.all_with_key(it => it.rider, caller.id).reversed()
    page = rows.page(wanted.from, wanted.limit, (id, repayment) => view(state, id, repayment))
    OwnRepayments { owed: state.owed_to(caller.id), repayments: page.items, next: page.next }
  })
}

data Wanted is http.Query { status: Progress = :pending, from: Text = "", limit: PageSize = 50 }

data RepaymentList { repayments: List<RepaymentView>, next: Text? }
RepaymentList is Json { writes_null = true }

// The oldest order's comes first, since this is the cashier's queue.
fn list(_: Cashier, request: Request, wanted: Wanted) -> RepaymentList {
  database.read(request, state => {
    rows = state.repayments.all_with_key(it => it.progress, wanted.status.name)
    page = rows.page(wanted.from, wanted.limit, (id, repayment) => view(state, id, repayment))
    RepaymentList { repayments: page.items, next: page.next }
  })
}

pub fn check_progress(repayment: Repayment, needed: Progress) {
  if repayment.progress() != needed {
    fail error.conflict("That repayment is {repayment.progress()}.", code: "wrong_status")
  }
}

// The amount that the cashier saw, which its rider may since have corrected.
data Seen is Json { amount: Rupiah? = none }

fn approve(
  cashier: Cashier,
  request: Request,
  id: Str,
  body: Body,
  fields: Later<Seen>,
) -> Response {
  seen = if body.bytes.is_empty() { Seen {} } else { fields.read() }
  database.write(request, cashier.caller, (state, tx) => {
    // What's approved is what the cashier saw.
    claim if succeeds and seen.amount is some(amount) { state.repayments.row(id)?.amount == amount }

    // Any other cashier can approve a debt that's pending, unless they saw another amount.
    claim if (old state).repayments.row(id) is some(debt)
        and debt.approval is none
        and debt.receipt is none
        and (seen.amount is none or seen.amount == debt.amount)
        and old tx.role >= Role.cashier.rank
        and debt.rider_id != old tx.user_id {
      succeeds and state.repayments.row(id)?.approval is not none
    }

    var repayment = access.repayment_to_approve(state, tx, id)
    check_progress(repayment, :pending)
    if seen.amount is some(amount) and amount != repayment.amount {
      fail error.conflict("That repayment is now Rp {repayment.amount}.", code: "amount_changed")
    }

    repayment.approval = Approval { cashier_id: tx.user_id, at: tx.now }
    state.repayments.put(id, repayment)
    http.json_of(200, view(state, id, repayment))
  })
}

fn receive(caller: Member, request: Request, id: Str) -> Response {
  database.write(request, caller, (state, tx) => {
    // Its rider can receive a debt that's approved, and is still owed the others.
    claim if (old state).repayments.row(id) is some(debt)
        and debt.approval is not none
        and debt.receipt is none
        and debt.rider_id == old tx.user_id {
      succeeds and state.repayments.row(id)?.receipt is not none
    }

    claim state.repayments.differs_only_at(old state.repayments, id)

    var repayment = access.own_repayment(state, tx.user_id, id)
    check_progress(repayment, :approved)
    var receipt = Receipt { at: tx.now }

    // Between shifts, the money is simply part of the cash that the rider next declares.
    if state.open_shift(tx.user_id) is some((shift_id, _)) {
      _ = state.shifts.update(shift_id, shift => shift.pocket.repay(repayment.amount))
      state.record(edit tx, shift_id, :repaid, repayment.amount, order_id: id)
      receipt.shift_id = shift_id
    }

    repayment.receipt = receipt
    state.repayments.put(id, repayment)
    http.json_of(200, view(state, id, repayment))
  })
}
