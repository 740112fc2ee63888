// The stored data. rules.stet has the rules that every change to it has to follow.
part rules
part rules/shifts
part rules/repayments
part rules/payouts
part rules/orders
part rules/cash_books
part rules/jobs
part proofs/state

import server/saved_state { Tx }
import server/store { InMemory, Table }
import ./access { Role }
import ./dispatch
import ./job { Job }
import ./order { Cause, Errand, Order, Stage, status_of }
import ./pocket { Pocket, Rupiah }

// `owed` is all that the rider had yet to be repaid, from this shift and earlier ones.
pub data Closing { at: Moment, counted_cash: Rupiah, owed: Size }

// A rider's working day, from declaring their cash to settling it.
pub data Shift {
  rider_id: Text,
  rider_name: Text,
  opened_at: Moment,
  pocket: Pocket,
  last_turned_away: Moment? = none,  // when the rider last asked for work, if they got none
  closing: Closing? = none,
} where closing is none or (pocket.in_goods == 0 and pocket.committed == 0)

pub data ShiftIndexes {
  open_by_rider: store.Index<Text>,
  low_and_waiting: store.Index<Moment>,
  closed_at: store.Index<Moment>,
}

pub ShiftIndexes is store.Indexes<Text, Shift> {
  fn add_keys(edit self, _id: Text, shift: Shift) {
    if shift.closing is some(closing) { return @closed_at.add(closing.at) }

    @open_by_rider.add_unique(shift.rider_id)
    if shift.last_turned_away is some(at) and dispatch.is_low(shift.pocket.free_cash()) {
      @low_and_waiting.add(at)
    }
  }
}

pub type Movement =
  | starting_cash
  | added
  | spent
  | fronted
  | bill_collected
  | fee_collected
  | repaid
  | fees_paid

// A line in a shift's cash book. `amount` is negative for money that left the pocket.
pub data Entry {
  shift_id: Text,
  at: Moment,
  movement: Movement,
  amount: Int,
  order_id: Text? = none,
  note: Text? = none,
}

pub data EntryIndexes { shift: store.Index<Text> }

pub EntryIndexes is store.Indexes<Text, Entry> {
  fn add_keys(edit self, _id: Text, entry: Entry) { @shift.add(entry.shift_id) }
}

pub data OrderIndexes {
  status: store.Index<Text>,
  held_by: store.Index<Text>,
  fare_held_by: store.Index<Text>,
  offer_lapses: store.Due,
}

pub OrderIndexes is store.Indexes<Text, Order> {
  fn add_keys(edit self, _id: Text, order: Order) {
    status = status_of(order.stage)
    @status.add(status.name)
    if status.is_held and order.stage.shift_id() is some(shift_id) {
      @held_by.add(shift_id)
      if order.errand is :fare(_) { @fare_held_by.add(shift_id) }
    }

    if order.stage is :offered(_, lapses_at) { @offer_lapses.add(lapses_at) }
  }
}

// `id` comes from `tx.new_id()`. An approval that an earlier version saved has none.
pub data Approval { cashier_id: Text, at: Moment, id: Text? = none }

// Whether it was given before this shift began, so that the money may be in its starting cash. Ids
// stay in order even if two times tie, or the clock is set back.
pub fn Approval.is_before(self, shift_id: Str, shift: Shift) -> Bool {
  if @id is some(id) { id < shift_id } else { @at <= shift.opened_at }
}

// The rider's word that they have the money, and the shift whose pocket it went into, if any.
pub data Receipt { at: Moment, shift_id: Text? = none }

// What a rider is owed for an abandoned purchase.
pub data Repayment {
  rider_id: Text,
  rider_name: Text,
  amount: Rupiah,
  first_amount: Rupiah,  // the bill at the moment that it became owed
  cause: Cause,
  owed_since: Moment,
  approval: Approval? = none,
  receipt: Receipt? = none,
}

pub Repayment is store.Row {
  version = 2
  fn upgrade(take old: RepaymentV1) -> Repayment {
    RepaymentV1 { rider_id, rider_name, amount, cause, owed_since, approval, receipt } = take old
    first_amount = amount
    Repayment { rider_id, rider_name, amount, first_amount, cause, owed_since, approval, receipt }
  }
}

// A repayment as it was saved by the versions without `first_amount`.
data RepaymentV1 {
  rider_id: Text,
  rider_name: Text,
  amount: Rupiah,
  cause: Cause,
  owed_since: Moment,
  approval: Approval? = none,
  receipt: Receipt? = none,
}

pub RepaymentV1 is store.Row

pub type RepaymentStatus = pending | approved | received

pub fn Repayment.status(self) -> RepaymentStatus {
  if @receipt is not none {
    :received
  } else if @approval is not none {
    :approved
  } else {
    :pending
  }
}

// `progress` finds them by status. It keeps that name because a page's `next` depends on it, so
// renaming it would send a client who is partway through a list back to the first page.
pub data RepaymentIndexes {
  rider: store.Index<Text>,
  progress: store.Index<Text>,
  owed_to: store.Index<Text>,
}

pub RepaymentIndexes is store.Indexes<Text, Repayment> {
  fn add_keys(edit self, _id: Text, repayment: Repayment) {
    @rider.add(repayment.rider_id)
    @progress.add(repayment.status().name)
    if repayment.receipt is none { @owed_to.add(repayment.rider_id) }
  }
}

// A rider's prepaid fees over all their closed shifts, and how much of that is in payouts that
// aren't voided. Shifts that were closed before there were payouts added nothing here.
pub data Fees { earned: Size = 0, paid_out: Size = 0 } where paid_out <= earned

pub fn Fees.payable(self) -> Size { @earned - @paid_out }

pub type PayoutAmount = Rupiah where it >= 1

pub type PayoutStage = paid | voided(cashier_id: Text, at: Moment) | received(Receipt)

// A PayoutStage without its details, as clients see it.
pub type PayoutStatus = paid | voided | received

pub table payout_status(stage: PayoutStage) -> PayoutStatus {
  :paid        => :paid
  :voided(..)  => :voided
  :received(_) => :received
}

// Money that a cashier has handed to a rider. What isn't `fees` is for whole repayments.
pub data Payout {
  rider_id: Text,
  rider_name: Text,
  amount: PayoutAmount,
  fees: Rupiah,
  repayment_ids: List<Text>,
  paid_by: Text,
  paid_at: Moment,
  stage: PayoutStage = :paid,
}

pub data PayoutIndexes {
  rider: store.Index<Text>,
  unconfirmed_by: store.Index<Text>,
  covers: store.Index<Text>,  // its repayments' ids, while it's unconfirmed
}

pub PayoutIndexes is store.Indexes<Text, Payout> {
  fn add_keys(edit self, _id: Text, payout: Payout) {
    claim every id: Text {
      @covers.has(id)
        == ((old @covers).has(id) or (payout.stage is :paid and payout.repayment_ids.has(id)))
    }

    claim every id: Text {
      @unconfirmed_by.has(id)
        == ((old @unconfirmed_by).has(id) or (payout.stage is :paid and id == payout.rider_id))
    }

    @rider.add(payout.rider_id)
    if payout.stage is not :paid { return }

    @unconfirmed_by.add(payout.rider_id)
    for id in payout.repayment_ids { @covers.add(id) }
  }
}

// Keys come from `tx.new_id()`, so rows are in the order that they were made. A repayment has its
// order's key, so an order can't have two, and fees are kept under their rider's id.
pub type State {
  pub shifts: Table<Text, Shift, InMemory, ShiftIndexes> = Table(),
  pub readonly entries: Table<Text, Entry, InMemory, EntryIndexes> = Table(),
  pub orders: Table<Text, Order, InMemory, OrderIndexes> = Table(),
  pub repayments: Table<Text, Repayment, InMemory, RepaymentIndexes> = Table(),
  pub fees: Table<Text, Fees> = Table(),
  pub payouts: Table<Text, Payout, InMemory, PayoutIndexes> = Table(),
}

pub State is store.Tables

pub const database = saved_state.Database<State>.new()

// The rider's open shift and its id, if they have one.
pub fn State.open_shift(self, rider_id: Str) -> (Text, Shift)? {
  @shifts.find(it => it.open_by_rider, rider_id)
}

// Whether `id` is the rider's open shift.
pub spec fn State.is_open_shift(self, id: Str, rider_id: Str) -> Bool {
  @shifts.row(id) is some(shift) and shift.rider_id == rider_id and shift.closing is none
}

// The orders that a shift has been offered or is working on, with their ids.
pub fn State.held_by(self, shift_id: Str) -> List<(Text, Order)> {
  claim every (id, order) in result { @orders.row(id) == order and is_in_hand(order, shift_id) }
  claim every id: Text {
    if @orders.row(id) is some(order) and is_in_hand(order, shift_id) { result.has((id, order)) }
  }

  @orders.all_with_key(it => it.held_by, shift_id).to_list()
}

// Whether a shift has been offered a fare, or is carrying one.
pub fn State.holds_fare(self, shift_id: Str) -> Bool {
  claim result == any id: Text {
    @orders.row(id) is some(order) and order.errand is :fare(_) and is_in_hand(order, shift_id)
  }

  @orders.count_by(it => it.fare_held_by, shift_id) > 0
}

spec fn is_in_hand(order: Order, shift_id: Str) -> Bool {
  order.stage is :offered(id, _) | :accepted(id) | :recalled(id) | :bought(id, _) and id == shift_id
}

// The job that an order is part of, if a shift has it or has finished it.
pub fn State.job(self, order_id: Str) -> Job? {
  order = try @orders.get(order_id)
  shift_id = try order.stage.shift_id()
  shift = @shifts.get(shift_id) else panic("shifts are never removed")
  Job { order_id, order, shift_id, shift }
}

// The total of the repayments that the rider hasn't received.
pub fn State.owed_to(self, rider_id: Str) -> Size {
  claim result == @repayments.sum(repayment => still_owed(repayment, rider_id))

  // A proof can't follow `sum_by`, and a rider is owed few at a time, so this adds them up.
  owed = @repayments.all_with_key(it => it.owed_to, rider_id).to_list()
  proof sum_of_found(@repayments.contents(), owed, repayment => still_owed(repayment, rider_id))
  proof sum_same(owed, row => still_owed(row.1, rider_id), row => row.1.amount)
  owed.sum(((_, repayment)) => repayment.amount)
}

spec fn still_owed(repayment: Repayment, rider_id: Str) -> Int {
  if repayment.rider_id == rider_id and repayment.receipt is none { repayment.amount } else { 0 }
}

pub fn State.fees_of(self, rider_id: Str) -> Fees { @fees.get(rider_id) else Fees {} }

// Whether a repayment is in a payout that's still `paid`.
pub fn State.is_in_payout(self, repayment_id: Str) -> Bool {
  claim result == any id: Text {
    @payouts.row(id) is some(payout)
      and payout.stage is :paid
      and payout.repayment_ids.has(repayment_id)
  }

  @payouts.count_by(it => it.covers, repayment_id) > 0
}

// Saves a step of a job, along with the repayment if the step abandoned a purchase.
pub fn State.save(edit self, job: Job, now: Moment) {
  require job.shift.closing is none  // A shift can't be closed while it holds a job.

  @orders.put(job.order_id, job.order)
  @shifts.put(job.shift_id, job.shift)
  if job.order.stage is :abandoned(_, amount, cause) {
    @repayments.insert(job.order_id, Repayment {
      rider_id: job.shift.rider_id,
      rider_name: job.shift.rider_name,
      amount,
      first_amount: amount,
      cause,
      owed_since: now,
    })
  }
}

// Saves a job whose bill was corrected. That isn't a step, as `save` expects: an abandoned purchase
// already has its repayment, and its shift may have closed, after which it's never saved again.
pub fn State.save_correction(edit self, job: Job) {
  @orders.put(job.order_id, job.order)
  if job.shift.closing is none { @shifts.put(job.shift_id, job.shift) }
  if job.order.stage is :abandoned(_, amount, _) {
    var repayment = @repayments.get(job.order_id) else panic("an abandoned purchase is owed")
    repayment.amount = amount
    @repayments.put(job.order_id, repayment)
  }
}

// Adds a line to a shift's cash book.
pub fn State.record(
  edit self,
  edit tx: Tx,
  shift_id: Str,
  movement: Movement,
  amount: Int,
  take order_id: Text? = none,
  take note: Text? = none,
) {
  @entries.insert(tx.new_id(), Entry { shift_id, at: tx.now, movement, amount, order_id, note })
}
