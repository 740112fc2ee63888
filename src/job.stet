// An order together with the shift that has it. Each step changes both, so that the pocket follows
// the order.
import error
import ./order { Order, Pass, Stage, status_of }
import ./state { Shift }

const time_to_accept = 1m
const length_of_pass = 10m

pub data Job { order_id: Text, order: Order, shift_id: Text, shift: Shift }

pub fn wrong_status(order: Order) -> error.Error {
  error.conflict(
    "That can't be done to an order that's {status_of(order.stage)}.",
    code: "wrong_status",
  )
}

// The budget is committed from the moment of the offer, so that accepting can't fail for want of
// it.
pub fn Job.offer(edit self, now: Moment) {
  require @order.stage is :waiting

  @shift.pocket.commit(@order.errand.to_front())
  @order.stage = :offered(@shift_id, now + time_to_accept)
}

pub fn Job.accept(edit self) {
  if @order.stage is not :offered(..) { fail wrong_status(@order) }
  @order.stage = :accepted(@shift_id)
}

// Puts the order back in the queue, where it keeps its place.
pub fn Job.give_back(edit self, now: Moment) {
  match @order.stage {
    :offered(..) | :accepted(_) => {
      @let_go(:waiting)
      @order.passes.retain(pass => now < pass.until)
      @order.passes.push(Pass { rider_id: @shift.rider_id, until: now + length_of_pass })
    }
    :waiting | :canceled => fail wrong_status(@order)
  }
}

pub fn Job.cancel(edit self) {
  match @order.stage {
    :offered(..) | :accepted(_) => @let_go(:canceled)
    :waiting | :canceled => fail wrong_status(@order)
  }
}

fn Job.let_go(edit self, take next: Stage) {
  @shift.pocket.release(@order.errand.to_front())
  @order.stage = next
}
