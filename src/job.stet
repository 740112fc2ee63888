// An order together with the shift that has it. Each step changes both, so that the pocket follows
// the order.
import error
import ./order { Order, Stage, status_of }
import ./state { Shift }

pub data Job { order_id: Text, order: Order, shift_id: Text, shift: Shift }

pub fn wrong_status(order: Order) -> error.Error {
  error.conflict(
    "That can't be done to an order that's {status_of(order.stage)}.",
    code: "wrong_status",
  )
}

// The budget is committed from the moment of the offer, so that accepting can't fail for want of
// it.
pub fn Job.offer(edit self) {
  require @order.stage is :waiting

  @shift.pocket.commit(@order.errand.to_front())
  @order.stage = :offered(@shift_id)
}

pub fn Job.accept(edit self) {
  if @order.stage is not :offered(_) { fail wrong_status(@order) }
  @order.stage = :accepted(@shift_id)
}

pub fn Job.cancel(edit self) {
  match @order.stage {
    :offered(_) | :accepted(_) => @let_go(:canceled)
    :waiting | :canceled => fail wrong_status(@order)
  }
}

fn Job.let_go(edit self, take next: Stage) {
  @shift.pocket.release(@order.errand.to_front())
  @order.stage = next
}
