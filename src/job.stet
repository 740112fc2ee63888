// An order together with the shift that has it. Each step changes both, so that the pocket follows
// the order.
import error
import ./order { Cause, Order, Pass, Stage, payment_for, status_of }
import ./pocket { Rupiah }
import ./state { Shift }

const time_to_accept = 1m
const length_of_pass = 10m

pub data Job { order_id: Text, order: Order, shift_id: Text, shift: Shift }

pub fn wrong_status(order: Order) -> error.Error {
  error.conflict(
    "That can't be done to an order that's {status_of(order.stage)}.",
    code: "wrong_status",
  )
}

// The budget is committed from the moment of the offer, so that accepting can't fail for want of
// it.
pub fn Job.offer(edit self, now: Moment) {
  require @order.stage is :waiting

  @shift.pocket.commit(@order.errand.to_front())
  @order.stage = :offered(@shift_id, now + time_to_accept)
}

pub fn Job.accept(edit self) {
  if @order.stage is not :offered(..) { fail wrong_status(@order) }
  @order.stage = :accepted(@shift_id)
}

// Puts the order back in the queue, where it keeps its place, unless it has been recalled. That
// ends it, along with the chance to report a bill, so the rider has to say that there's none.
pub fn Job.give_back(edit self, now: Moment, nothing_bought: Bool = false) {
  match @order.stage {
    :offered(..) | :accepted(_) => {
      @release_budget(:waiting)
      @order.passes.retain(pass => now < pass.until)
      @order.passes.push(Pass { rider_id: @shift.rider_id, until: now + length_of_pass })
    }
    :recalled(_) if nothing_bought => @release_budget(:canceled)
    :recalled(_) => fail error.conflict(
      "This was canceled. Report any bill with `buy`, or send `nothing_bought` if there's none.",
      code: "ambiguous_give_back",
    )
    else => fail wrong_status(@order)
  }
}

pub fn Job.buy(edit self, paid: Rupiah, over_budget: Bool) {
  // A cancellation that gets here first doesn't cost the rider the bill.
  claim if old @order.stage is :recalled(_) and @order.errand is :purchase(most) and paid <= most {
    succeeds and @order.stage == :abandoned(@shift_id, paid, :reported_after_cancel)
  }

  if @order.errand is not :purchase(_) {
    fail error.conflict("There's nothing to buy for this job.", code: "not_a_purchase")
  }

  if @order.stage is not :accepted(_) | :recalled(_) { fail wrong_status(@order) }
  @check_budget(paid, over_budget)
  @check_free_cash(paid - @order.errand.to_front())

  was_recalled = @order.stage is :recalled(_)
  @release_budget(:bought(@shift_id, paid))
  @shift.pocket.front(paid)
  if was_recalled { @abandon(paid, :reported_after_cancel) }
}

// Replaces the bill in an open shift, and returns how much more that takes from the pocket.
pub fn Job.correct_bill(edit self, paid: Rupiah, over_budget: Bool) -> Int {
  require @shift.closing is none

  if @order.stage is :delivered(..) { fail wrong_status(@order) }
  wrong = @order.stage.paid() else fail wrong_status(@order)
  @check_budget(paid, over_budget)
  @check_free_cash(paid - wrong)

  if @order.stage is :abandoned(_, _, cause) {
    @shift.pocket.correct_loss(wrong, paid)
    @order.stage = :abandoned(@shift_id, paid, cause)
  } else {
    @shift.pocket.correct_bill(wrong, paid)
    @order.stage = :bought(@shift_id, paid)
  }

  paid - wrong
}

// A closed shift's cash has been counted, so its pocket keeps the bill as it was at closing, and
// only the order changes.
pub fn Job.correct_bill_after_closing(edit self, paid: Rupiah, over_budget: Bool) {
  :abandoned(_, _, cause) = @order.stage else fail wrong_status(@order)
  @check_budget(paid, over_budget)
  @order.stage = :abandoned(@shift_id, paid, cause)
}

fn Job.check_budget(self, paid: Rupiah, over_budget: Bool) {
  budget = @order.errand.to_front()
  if paid > budget and not over_budget {
    fail error.conflict("The budget is Rp {budget}.", code: "over_budget")
  }
}

// `extra` is how far a bill goes beyond what's already committed or paid for it.
fn Job.check_free_cash(self, extra: Int) {
  if extra > @shift.pocket.free_cash() {
    fail error.conflict("That takes more than your uncommitted cash.", code: "not_enough_cash")
  }
}

pub fn Job.deliver(edit self) {
  match @order.stage {
    :bought(_, paid) => @shift.pocket.collect_bill(paid)
    :accepted(_) if @order.errand is not :purchase(_) => {}
    else => fail wrong_status(@order)
  }

  match payment_for(@order.errand) {
    :cash => @shift.pocket.collect_fee(@order.fee)
    :prepaid => @shift.pocket.earn_prepaid_fee(@order.fee)
  }

  @order.stage = :delivered(@shift_id, @order.stage.paid())
}

// The customer didn't turn up, or wouldn't take what the rider brought.
pub fn Job.refuse(edit self) {
  claim if old @order.stage is :bought(_, paid) {
    succeeds and @order.stage == :abandoned(@shift_id, paid, :refused)
  }

  match @order.stage {
    :bought(_, paid) => @abandon(paid, :refused)
    :accepted(_) if @order.errand is not :purchase(_) => @order.stage = :refused(@shift_id)
    else => fail wrong_status(@order)
  }
}

pub fn Job.cancel(edit self) {
  claim if old @order.stage is :bought(_, paid) {
    succeeds and @order.stage == :abandoned(@shift_id, paid, :canceled)
  }

  match @order.stage {
    :bought(_, paid) => @abandon(paid, :canceled)
    :accepted(_) if @order.errand is :purchase(_) => @order.stage = :recalled(@shift_id)
    :offered(..) | :accepted(_) => @release_budget(:canceled)
    else => fail wrong_status(@order)
  }
}

fn Job.abandon(edit self, paid: Rupiah, cause: Cause) {
  @shift.pocket.lose(paid)
  @order.stage = :abandoned(@shift_id, paid, cause)
}

// Moves on from a stage in which the budget is committed.
fn Job.release_budget(edit self, take next: Stage) {
  @shift.pocket.release(@order.errand.to_front())
  @order.stage = next
}
