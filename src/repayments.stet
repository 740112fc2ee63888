// What the office owes riders for purchases that were abandoned. A cashier approves a repayment,
// and its rider then confirms that they have the money. Only that adds to their recorded cash, or a
// rider on the road would be offered purchases against money that's still in the office.
import error
import json { Json }
import server/http { Later, Request, Response }
import server/verbs { Verbs }
import ./access { Cashier, Member, Role }
import ./inputs { OnlyBody, OnlyQuery, optional_body }
import ./order { Cause }
import ./paging { PageSize, Paging, default_page_size }
import ./pocket { Rupiah }
import ./receipts { Confirmation, mark_received, shift_to_credit }
import ./state { Approval, database, Receipt, Repayment, RepaymentStatus, State }

pub fn add_routes(edit router: http.Router<Text>) {
  router.read("GET /me/repayments", list_own)
  router.read("GET /repayments", list)
  router.write("POST /repayments/:id/approve", approve)
  router.write("POST /repayments/:id/receive", receive)
}

// Its id is its order's.
data RepaymentView is Json {
  id: Text,
  rider_id: Text,
  rider_name: Text,
  amount: Int,
  first_amount: Int,
  budget: Int,
  cause: Cause,
  owed_since: Moment,
  status: RepaymentStatus,
  approved_by: Text?,
  approved_at: Moment?,
  received_at: Moment?,
}

fn view(state: State, id: Str, repayment: Repayment) -> RepaymentView {
  Repayment { rider_id, rider_name, amount, first_amount, cause, owed_since, approval, receipt } =
    repayment
  budget =
    state.orders.read(id, order => order.errand.to_front()) else panic("orders are never removed")
  RepaymentView {
    id,
    rider_id,
    rider_name,
    amount,
    first_amount,
    budget,
    cause,
    owed_since,
    status: repayment.status(),
    approved_by: approval?.cashier_id,
    approved_at: approval?.at,
    received_at: receipt?.at,
  }
}

data OwnRepayments { owed: Int, repayments: List<RepaymentView>, next: Text? }
OwnRepayments is Json { writes_null = true }

// The newest order's comes first.
fn list_own(
  caller: Member,
  request: Request,
  wanted: Paging,
  _: OnlyQuery<Paging>,
) -> OwnRepayments {
  // The total is all that the caller is owed, whichever page this is.
  claim if succeeds {
    any State.owed_to(_, rider_id) returned owed { rider_id == caller.id and result.owed == owed }
  }

  database.read(request, state => {
    rows = state.repayments.all_with_key(it => it.rider, caller.id).reversed()
    page = rows.page(wanted.from, wanted.limit, (id, repayment) => view(state, id, repayment))
    OwnRepayments { owed: state.owed_to(caller.id), repayments: page.items, next: page.next }
  })
}

data Wanted is http.Query {
  status: RepaymentStatus = :pending,
  from: Text = "",
  limit: PageSize = default_page_size,
}

data RepaymentList { repayments: List<RepaymentView>, next: Text? }
RepaymentList is Json { writes_null = true }

// The oldest order's comes first, since this is the cashier's queue.
fn list(_: Cashier, request: Request, wanted: Wanted, _: OnlyQuery<Wanted>) -> RepaymentList {
  database.read(request, state => {
    rows = state.repayments.all_with_key(it => it.progress, wanted.status.name)
    page = rows.page(wanted.from, wanted.limit, (id, repayment) => view(state, id, repayment))
    RepaymentList { repayments: page.items, next: page.next }
  })
}

pub fn check_status(repayment: Repayment, needed: RepaymentStatus) {
  if repayment.status() != needed {
    fail error.conflict("That repayment is {repayment.status()}.", code: "wrong_status")
  }
}

// The amount that the cashier saw, which its rider may since have corrected.
data Seen { amount: Rupiah? = none }
Seen is Json { null_is_none = false }

fn approve(
  cashier: Cashier,
  request: Request,
  id: Str,
  body: Later<Seen>,
  _: OnlyBody,
) -> Response {
  seen = optional_body(request, body) else Seen {}
  database.write(request, cashier.caller, (state, tx) => {
    // What's approved is what the cashier saw.
    claim if succeeds and seen.amount is some(amount) { state.repayments.row(id)?.amount == amount }

    // Any other cashier can approve a repayment that's pending, unless they saw another amount.
    claim if (old state).repayments.row(id) is some(repayment)
        and repayment.approval is none
        and repayment.receipt is none
        and (seen.amount is none or seen.amount == repayment.amount)
        and old tx.role >= Role.cashier.rank
        and repayment.rider_id != old tx.user_id {
      succeeds and state.repayments.row(id)?.approval is not none
    }

    var repayment = access.repayment_to_approve(state, tx, id)
    check_status(repayment, :pending)
    if seen.amount is some(amount) and amount != repayment.amount {
      fail error.conflict("That repayment is now Rp {repayment.amount}.", code: "amount_changed")
    }

    repayment.approval = Approval { id: tx.new_id(), cashier_id: tx.user_id, at: tx.now }
    state.repayments.put(id, repayment)
    http.json_of(200, view(state, id, repayment))
  })
}

fn receive(
  caller: Member,
  request: Request,
  id: Str,
  body: Later<Confirmation>,
  _: OnlyBody,
) -> Response {
  in_starting_cash = optional_body(request, body)?.in_starting_cash
  database.write(request, caller, (state, tx) => {
    claim succeeds == may_receive(old state, old tx.user_id, id, in_starting_cash)

    // That repayment is received, and the rider is still owed the others.
    claim if succeeds { state.repayments.row(id)?.receipt is not none }
    claim state.repayments.differs_only_at(old state.repayments, id)

    // It counts once: it's added to the open shift's cash, unless it was there from the start.
    claim every shift_id: Text {
      if succeeds and in_starting_cash != true and (old state).is_open_shift(shift_id, tx.user_id) {
        state.repayments.row(id)?.receipt?.shift_id == shift_id
      }
    }

    claim if in_starting_cash == true {
      identical(state.shifts, old state.shifts) and identical(state.entries, old state.entries)
    }

    repayment = access.own_repayment(state, tx.user_id, id)
    check_status(repayment, :approved)
    if state.is_in_payout(id) {
      fail error.conflict("Receive the payout that this is in.", code: "in_payout")
    }

    shift_id = shift_to_credit(
      state,
      tx.user_id,
      in_starting_cash,
      "approved",
      (open_id, shift) => {
        repayment.approval is some(approval) and approval.is_before(open_id, shift)
      },
    )

    receipt = Receipt { at: tx.now, shift_id }
    mark_received(edit state, edit tx, [id], receipt)
    http.json_of(200, view(state, id, Repayment { ..repayment, receipt }))
  })
}

// Its rider may receive a repayment that's approved, and isn't in a payout. If it was approved
// before their open shift began, they have to say whether it was in the starting cash. Otherwise it
// can't have been.
spec fn may_receive(state: State, rider_id: Str, id: Str, in_starting_cash: Bool?) -> Bool {
  repayment = state.repayments.row(id) else return false
  approval = repayment.approval else return false
  is_ambiguous = any shift_id: Text {
    state.is_open_shift(shift_id, rider_id)
      and state.shifts.row(shift_id) is some(shift)
      and approval.is_before(shift_id, shift)
  }

  repayment.rider_id == rider_id
    and repayment.receipt is none
    and not state.is_in_payout(id)
    and if is_ambiguous { in_starting_cash is not none } else { in_starting_cash != true }
}
