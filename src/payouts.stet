// The record of each time that a cashier hands a rider their fees and repayments.
import error
import json { Json }
import time
import server/http { Created, Later, Reply, Request, Response }
import server/verbs { Verbs }
import ./access { Cashier, Member }
import ./balances { payable_repayments }
import ./inputs { NoInput, OnlyBody, OnlyQuery, optional_body }
import ./paging { PageSize, Paging, default_page_size }
import ./pocket { Rupiah }
import ./receipts { Confirmation, mark_received, shift_to_credit }
import ./state {
  State, database, Payout, PayoutAmount, PayoutStatus, payout_status, Receipt, Repayment,
}

pub fn add_routes(edit router: http.Router<Text>) {
  router.write("POST /payouts", hand_over)
  router.read("GET /payouts", list)
  router.read("GET /me/payouts", list_own)
  router.read("GET /payouts/:id", show)
  router.write("POST /payouts/:id/void", void)
  router.write("POST /payouts/:id/receive", receive)
}

data PayoutView is Json {
  id: Text,
  rider_id: Text,
  rider_name: Text,
  amount: Int,
  fees: Int,
  repayment_ids: List<Text>,
  paid_by: Text,
  paid_at: Moment,
  status: PayoutStatus,
  voided_by: Text?,
  voided_at: Moment?,
  received_at: Moment?,
}

fn view(id: Str, payout: Payout) -> PayoutView {
  Payout { rider_id, rider_name, amount, fees, repayment_ids, paid_by, paid_at, stage } = payout
  PayoutView {
    id,
    rider_id,
    rider_name,
    amount,
    fees,
    repayment_ids,
    paid_by,
    paid_at,
    status: payout_status(stage),
    voided_by: if stage is :voided(cashier_id, _) { cashier_id } else { none },
    voided_at: if stage is :voided(_, at) { at } else { none },
    received_at: if stage is :received(receipt) { receipt.at } else { none },
  }
}

fn show(caller: Member, request: Request, id: Str, _: NoInput) -> PayoutView {
  database.read(request, state => view(id, access.payout(state, caller, id)))
}

data OwnPayouts { payouts: List<PayoutView>, next: Text? }
OwnPayouts is Json { writes_null = true }

// The latest comes first.
fn list_own(caller: Member, request: Request, wanted: Paging, _: OnlyQuery<Paging>) -> OwnPayouts {
  database.read(request, state => {
    rows = state.payouts.all_with_key(it => it.rider, caller.id).reversed()
    page = rows.page(wanted.from, wanted.limit, (id, payout) => view(id, payout))
    OwnPayouts { payouts: page.items, next: page.next }
  })
}

data Wanted {
  rider_id: Text?,
  paid_by: Text?,
  status: PayoutStatus?,
  date: time.Date?,
  from: Text = "",
  limit: PageSize = default_page_size,
}

// A blank filter isn't ignored, or a day's total could turn into the total of all time.
Wanted is http.Query { null_is_none = false }

fn date_in_bandung(at: Moment) -> time.Date { time.date(at + 7h) }

fn Wanted.matches(self, payout: Payout) -> Bool {
  (@rider_id is none or @rider_id == payout.rider_id)
    and (@paid_by is none or @paid_by == payout.paid_by)
    and (@status is none or @status == payout_status(payout.stage))
    and (@date is none or @date == date_in_bandung(payout.paid_at))
}

data PayoutList { total: Int, payouts: List<PayoutView>, next: Text? }
PayoutList is Json { writes_null = true }

fn check_is_member(filter: Str, id: Text?) {
  if id is some(sent) and database.members().get(sent) is none {
    fail error.with_field(error.bad_request("must be a member's id"), filter)
  }
}

// The latest comes first. `total` is what has left the drawer, over all of the pages.
fn list(_: Cashier, request: Request, wanted: Wanted, _: OnlyQuery<Wanted>) -> PayoutList {
  check_is_member("rider_id", wanted.rider_id)
  check_is_member("paid_by", wanted.paid_by)
  database.read(request, state => {
    var total = 0
    for row in state.payouts.all() {
      total += row.read(payout => {
        if wanted.matches(payout) and payout.stage is not :voided(..) { payout.amount } else { 0 }
      })
    }

    page = state.payouts.all().reversed().page(wanted.from, wanted.limit, (id, payout) => {
      if wanted.matches(payout) { some(view(id, payout)) } else { none }
    })

    PayoutList { total, payouts: page.items, next: page.next }
  })
}

// Shares an amount out to whole repayments in turn, and then to fees. Returns how many repayments
// it covers, and what's left for fees.
fn share_out(amount: PayoutAmount, payable: [(Text, Repayment)], fees: Size) -> (Size, Rupiah) {
  // No rupiah is lost or made up, and fees only get what every repayment has left.
  claim if succeeds {
    result.0 <= payable.size
      and amount == total_of(payable[..result.0]) + result.1
      and result.1 <= fees
      and (result.1 == 0 or result.0 == payable.size)
  }

  claim if total_of(payable) <= amount <= total_of(payable) + fees { succeeds }

  if amount > fees + payable.sum(((_, repayment)) => repayment.amount) {
    fail error.conflict("That's more than is payable.", code: "more_than_payable")
  }

  var left: Rupiah = amount
  for count, (_, repayment) in payable {
    if repayment.amount > left {
      if left == 0 { return (count, 0) }
      fail error.conflict("That would pay only part of a repayment.", code: "splits_repayment")
    }

    left -= repayment.amount
  }

  (payable.size, left)
}

spec fn total_of(payable: [(Text, Repayment)]) -> Int {
  payable.sum(((_, repayment)) => repayment.amount)
}

data NewPayout is Json { rider_id: Text, amount: PayoutAmount }

fn hand_over(cashier: Cashier, request: Request, new: NewPayout, _: OnlyBody) -> Response {
  database.write(request, cashier.caller, (state, tx) => {
    // The payout that's saved is the one that was sent.
    claim every id: Text {
      if (old state).payouts.row(id) is none and state.payouts.row(id) is some(payout) {
        payout.rider_id == new.rider_id and payout.amount == new.amount
      }
    }

    claim leaves_cash_and_repayments(old state, state)

    rider = access.member_to_pay(tx, new.rider_id)
    payable = payable_repayments(state, new.rider_id)
    var totals = state.fees_of(new.rider_id)
    (count, fees) = share_out(new.amount, payable, totals.payable())
    payout = Payout {
      rider_id: new.rider_id,
      rider_name: rider.name,
      amount: new.amount,
      fees,
      repayment_ids: payable[..count].map(((id, _)) => id),
      paid_by: tx.user_id,
      paid_at: tx.now,
    }

    totals.paid_out += fees
    state.fees.put(new.rider_id, totals)
    id = tx.new_id()
    state.payouts.insert(id, payout)
    Created(view(id, payout)).respond()
  })
}

// Only its rider's word that they have the money changes their cash, or what they're owed.
spec fn leaves_cash_and_repayments(before: State, after: State) -> Bool {
  identical(after.shifts, before.shifts) and identical(after.repayments, before.repayments)
}

fn check_still_paid(payout: Payout) {
  if payout.stage is not :paid {
    fail error.conflict("That payout is {payout_status(payout.stage)}.", code: "wrong_status")
  }
}

fn void(cashier: Cashier, request: Request, id: Str, _: NoInput) -> Response {
  database.write(request, cashier.caller, (state, tx) => {
    claim if succeeds { state.payouts.row(id)?.stage is some(:voided(..)) }
    claim leaves_cash_and_repayments(old state, state)

    var payout = access.payout_to_void(state, tx, id)
    check_still_paid(payout)
    payout.stage = :voided(tx.user_id, tx.now)
    state.payouts.put(id, payout)

    var totals = state.fees_of(payout.rider_id)
    totals.paid_out -= payout.fees
    state.fees.put(payout.rider_id, totals)
    http.json_of(200, view(id, payout))
  })
}

fn receive(
  caller: Member,
  request: Request,
  id: Str,
  body: Later<Confirmation>,
  _: OnlyBody,
) -> Response {
  in_starting_cash = optional_body(request, body)?.in_starting_cash
  database.write(request, caller, (state, tx) => {
    claim succeeds == may_receive(old state, old tx.user_id, id, in_starting_cash)
    claim if succeeds { state.payouts.row(id)?.stage is some(:received(_)) }

    // It counts once: it's added to the open shift's cash, unless it was there from the start.
    claim every shift_id: Text {
      if succeeds
          and in_starting_cash != true
          and (old state).is_open_shift(shift_id, old tx.user_id) {
        state.payouts.row(id)?.stage is some(:received(saved)) and saved.shift_id == shift_id
      }
    }

    claim if in_starting_cash == true {
      identical(state.shifts, old state.shifts) and identical(state.entries, old state.entries)
    }

    var payout = access.own_payout(state, tx.user_id, id)
    check_still_paid(payout)

    // Ids stay in order even if two times tie, or the clock is set back.
    credited =
      shift_to_credit(state, tx.user_id, in_starting_cash, "paid", (open_id, _) => id < open_id)
    receipt = Receipt { at: tx.now, shift_id: credited }
    mark_received(edit state, edit tx, payout.repayment_ids, receipt)
    if credited is some(shift_id) and payout.fees > 0 {
      _ = state.shifts.update(shift_id, shift => shift.pocket.receive_fees(payout.fees))
      state.record(edit tx, shift_id, :fees_paid, payout.fees)
    }

    payout.stage = :received(receipt)
    state.payouts.put(id, payout)

    // This can't happen, since a payout only takes repayments that are in no other. But a proof
    // starts from any rows at all, so it needs this test to show that "a payout and its repayments
    // are received together" is kept.
    if payout.repayment_ids.any(repayment_id => state.is_in_payout(repayment_id)) {
      panic("a repayment is in one payout at a time")
    }

    http.json_of(200, view(id, payout))
  })
}

// Its rider may receive a payout that's still `paid`. If it was made before their open shift began,
// they have to say whether it was in the starting cash. Otherwise it can't have been.
spec fn may_receive(state: State, rider_id: Str, id: Str, in_starting_cash: Bool?) -> Bool {
  payout = state.payouts.row(id) else return false
  is_ambiguous = any shift_id: Text { state.is_open_shift(shift_id, rider_id) and id < shift_id }
  payout.rider_id == rider_id
    and payout.stage is :paid
    and if is_ambiguous { in_starting_cash is not none } else { in_starting_cash != true }
}
