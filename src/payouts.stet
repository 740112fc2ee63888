// The record of each time that a cashier hands a rider their fees and repayments.
import error
import json { Json }
import time
import server/http { Body, Created, Later, Reply, Request, Response }
import server/verbs { Verbs }
import ./access { Cashier, Member }
import ./balances { payable_repayments }
import ./paging { PageSize, Paging }
import ./pocket { Rupiah }
import ./repayments { Confirmation, mark_received, shift_to_credit }
import ./state { database, Payout, PayoutAmount, PayoutStatus, payout_status, Receipt, Repayment }

pub fn add_routes(edit router: http.Router<Text>) {
  router.write("POST /payouts", hand_over)
  router.read("GET /payouts", list)
  router.read("GET /me/payouts", list_own)
  router.read("GET /payouts/:id", show)
  router.write("POST /payouts/:id/void", void)
  router.write("POST /payouts/:id/receive", receive)
}

data PayoutView is Json {
  id: Text,
  rider_id: Text,
  rider_name: Text,
  amount: Int,
  fees: Int,
  repayment_ids: List<Text>,
  paid_by: Text,
  paid_at: Moment,
  status: PayoutStatus,
  voided_by: Text?,
  voided_at: Moment?,
  received_at: Moment?,
}

fn view(id: Str, payout: Payout) -> PayoutView {
  Payout { rider_id, rider_name, amount, fees, repayment_ids, paid_by, paid_at, stage } = payout
  PayoutView {
    id,
    rider_id,
    rider_name,
    amount,
    fees,
    repayment_ids,
    paid_by,
    paid_at,
    status: payout_status(stage),
    voided_by: if stage is :voided(cashier_id, _) { cashier_id } else { none },
    voided_at: if stage is :voided(_, at) { at } else { none },
    received_at: if stage is :received(receipt) { receipt.at } else { none },
  }
}

fn show(caller: Member, request: Request, id: Str) -> PayoutView {
  database.read(request, state => view(id, access.payout(state, caller, id)))
}

data OwnPayouts { payouts: List<PayoutView>, next: Text? }
OwnPayouts is Json { writes_null = true }

// The latest comes first.
fn list_own(caller: Member, request: Request, wanted: Paging) -> OwnPayouts {
  database.read(request, state => {
    rows = state.payouts.all_with_key(it => it.rider, caller.id).reversed()
    page = rows.page(wanted.from, wanted.limit, (id, payout) => view(id, payout))
    OwnPayouts { payouts: page.items, next: page.next }
  })
}

data Wanted {
  rider_id: Text?,
  paid_by: Text?,
  status: PayoutStatus?,
  date: time.Date?,
  from: Text = "",
  limit: PageSize = 50,
}

// A blank filter isn't ignored, or a day's total could turn into the total of all time.
Wanted is http.Query { null_is_none = false }

fn date_in_bandung(at: Moment) -> time.Date { time.date(at + 7h) }

fn Wanted.matches(self, payout: Payout) -> Bool {
  (@rider_id is none or @rider_id == payout.rider_id)
    and (@paid_by is none or @paid_by == payout.paid_by)
    and (@status is none or @status == payout_status(payout.stage))
    and (@date is none or @date == date_in_bandung(payout.paid_at))
}

data PayoutList { total: Int, payouts: List<PayoutView>, next: Text? }
PayoutList is Json { writes_null = true }

// The latest comes first. `total` is what has left the drawer, over all of the pages.
fn list(_: Cashier, request: Request, wanted: Wanted) -> PayoutList {
  database.read(request, state => {
    var total = 0
    for row in state.payouts.all() {
      total += row.read(payout => {
        if wanted.matches(payout) and payout.stage is not :voided(..) { payout.amount } else { 0 }
      })
    }

    page = state.payouts.all().reversed().page(wanted.from, wanted.limit, (id, payout) => {
      if wanted.matches(payout) { some(view(id, payout)) } else { none }
    })

    PayoutList { total, payouts: page.items, next: page.next }
  })
}

// Shares an amount out to whole repayments in turn, and then to fees. Returns how many repayments
// it covers, and what's left for fees.
fn share_out(amount: PayoutAmount, debts: [(Text, Repayment)], fees: Size) -> (Size, Rupiah) {
  if amount > fees + debts.sum(((_, debt)) => debt.amount) {
    fail error.conflict("That's more than is payable.", code: "more_than_payable")
  }

  var left: Rupiah = amount
  for count, (_, debt) in debts {
    if debt.amount > left {
      if left == 0 { return (count, 0) }
      fail error.conflict("That would pay only part of a repayment.", code: "splits_repayment")
    }

    left -= debt.amount
  }

  (debts.size, left)
}

data NewPayout is Json { rider_id: Text, amount: PayoutAmount }

fn hand_over(cashier: Cashier, request: Request, new: NewPayout) -> Response {
  database.write(request, cashier.caller, (state, tx) => {
    rider = access.member_to_pay(tx, new.rider_id)
    debts = payable_repayments(state, new.rider_id)
    var totals = state.fees_of(new.rider_id)
    (count, fees) = share_out(new.amount, debts, totals.payable())
    payout = Payout {
      rider_id: new.rider_id,
      rider_name: rider.name,
      amount: new.amount,
      fees,
      repayment_ids: debts[..count].map(((id, _)) => id),
      paid_by: tx.user_id,
      paid_at: tx.now,
    }

    totals.paid_out += fees
    state.fees.put(new.rider_id, totals)
    id = tx.new_id()
    state.payouts.insert(id, payout)
    Created(view(id, payout)).respond()
  })
}

fn check_still_paid(payout: Payout) {
  if payout.stage is not :paid {
    fail error.conflict("That payout is {payout_status(payout.stage)}.", code: "wrong_status")
  }
}

fn void(cashier: Cashier, request: Request, id: Str) -> Response {
  database.write(request, cashier.caller, (state, tx) => {
    var payout = access.payout_to_void(state, tx, id)
    check_still_paid(payout)
    payout.stage = :voided(tx.user_id, tx.now)
    state.payouts.put(id, payout)

    var totals = state.fees_of(payout.rider_id)
    totals.paid_out -= payout.fees
    state.fees.put(payout.rider_id, totals)
    http.json_of(200, view(id, payout))
  })
}

fn receive(
  caller: Member,
  request: Request,
  id: Str,
  body: Body,
  fields: Later<Confirmation>,
) -> Response {
  in_starting_cash = if body.bytes.is_empty() { none } else { fields.read().in_starting_cash }
  database.write(request, caller, (state, tx) => {
    var payout = access.own_payout(state, tx.user_id, id)
    check_still_paid(payout)

    // Ids stay in order even if two times tie, or the clock is set back.
    credited =
      shift_to_credit(state, tx.user_id, in_starting_cash, :paid, (open_id, _) => id < open_id)
    receipt = Receipt { at: tx.now, shift_id: credited }
    payout.stage = :received(receipt)
    state.payouts.put(id, payout)
    for repayment_id in payout.repayment_ids {
      _ = mark_received(edit state, edit tx, repayment_id, receipt)
    }

    if credited is some(shift_id) and payout.fees > 0 {
      _ = state.shifts.update(shift_id, shift => shift.pocket.receive_fees(payout.fees))
      state.record(edit tx, shift_id, :fees_paid, payout.fees)
    }

    http.json_of(200, view(id, payout))
  })
}
