// The rules for an order: who may be offered it, the steps that it takes, and how it's amended.
part of state

fn keep_offer_rules(before: State, after: State, edit tx: Tx) {
  can_front = after.orders.all_changes(before.orders, (_, was, now) => {
    order = now else return true
    if order.stage is not :offered(..) or was?.stage == order.stage { return true }
    before.shifts.get(shift_of(order)) is some(shift)
      and committed_to(order) <= shift.pocket.cash - shift.pocket.committed
  })

  kept_can_front = tx.keeps_rule("a rider is only offered what they can front", can_front)
  proved require kept_can_front

  // Only a new offer is tested, since saved data may have a rider who holds several fares.
  one_passenger = after.orders.all_changes(before.orders, (id, was, now) => {
    order = now else return true
    if order.stage is not :offered(..) or was?.stage == order.stage { return true }
    order.errand is not :fare(_)
      or after.held_by(shift_of(order))
        .all(((held_id, held)) => held_id == id or held.errand is not :fare(_))
  })

  kept_one_passenger =
    tx.keeps_rule("a rider who holds a fare isn't offered another", one_passenger)
  proved require kept_one_passenger
}

fn keep_step_rules(before: State, after: State, edit tx: Tx) {
  stays_with_rider = after.orders.all_changes(before.orders, (_, was, now) => {
    earlier = was else return true
    order = now else return false

    // An offer can lapse, so turning a job back into one would be a way to take it away.
    if order.stage is :offered(..) and earlier.stage is not :waiting | :offered(..) { return false }

    if earlier.stage.shift_id() is none or shift_of(order) == shift_of(earlier) { return true }
    is_free_to_go = earlier.stage is :offered(..) or rider_of(before, earlier) == tx.user_id
    match order.stage {
      :waiting => is_free_to_go
      :canceled => is_free_to_go or earlier.errand is not :purchase(_)
      else => false
    }
  })

  kept_stays_with_rider = tx.keeps_rule(
    "a job stays with its rider until they give it back or it's canceled",
    stays_with_rider,
  )
  proved require kept_stays_with_rider

  bill_is_kept = after.orders.all_changes(before.orders, (_, was, now) => {
    if was is some(earlier) and now is some(order) and is_correction(earlier, order) { return true }

    match (was?.stage, now?.stage) {
      (some(:bought(_, paid)), some(:delivered(_, collected))) => collected == paid
      (some(:bought(_, paid)), some(:abandoned(_, lost, _))) => lost == paid
      (some(:bought(..) | :delivered(..) | :abandoned(..) | :refused(_) | :canceled), _) =>
        was == now
      else => true
    }
  })

  kept_bill_is_kept =
    tx.keeps_rule("a bill is collected or abandoned in full, and an ending is final", bill_is_kept)
  proved require kept_bill_is_kept

  steps_in_turn = after.orders.all_changes(before.orders, (_, was, now) => {
    order = now else return false
    earlier = was else return order.stage is :waiting
    if order.stage == earlier.stage { return true }
    if is_correction(earlier, order) { return rider_of(before, earlier) == tx.user_id }
    match who_may_move(earlier.errand, earlier.stage, order.stage) {
      :anyone => true
      :its_rider => rider_of(before, earlier) == tx.user_id
      :nobody => false
    }
  })

  kept_steps_in_turn = tx.keeps_rule(
    "an order takes its steps in turn, and nobody takes a rider's step for them",
    steps_in_turn,
  )
  proved require kept_steps_in_turn
}

// Whose request may move an order on. `anyone` leaves that to the route, or to the clock.
type Mover = anyone | its_rider | nobody

// A step that isn't listed is refused, since it could keep a rider at the till from reporting the
// bill.
table who_may_move(errand: Errand, was: Stage, now: Stage) -> Mover {
  _                      | :waiting     | :offered(..) or :canceled          => :anyone
  _                      | :offered(..) | :waiting or :canceled              => :anyone
  _                      | :offered(..) | :accepted(_)                       => :its_rider
  _                      | :accepted(_) | :waiting                           => :its_rider
  :fare(_) or :parcel(_) | :accepted(_) | :delivered(_, none) or :refused(_) => :its_rider
  :fare(_) or :parcel(_) | :accepted(_) | :canceled                          => :anyone
  :purchase(_)           | :accepted(_) | :bought(..)                        => :its_rider
  :purchase(_)           | :accepted(_) | :recalled(_)                       => :anyone
  _                      | :recalled(_) | :abandoned(..) or :canceled        => :its_rider
  _                      | :bought(..)  | :abandoned(_, _, :canceled)        => :anyone
  _                      | :bought(..)  | :abandoned(..) or :delivered(..)   => :its_rider
  _                      | _            | _                                  => :nobody
}

fn keep_amendment_rules(before: State, after: State, edit tx: Tx) {
  // An errand holds the budget and the way of payment.
  terms_are_fixed = after.orders.all_changes(before.orders, (_, was, now) => {
    earlier = was else return true
    earlier.stage is :waiting or (now?.fee == earlier.fee and now?.errand == earlier.errand)
  })

  kept_terms_are_fixed =
    tx.keeps_rule("an order keeps the terms on which it was offered", terms_are_fixed)
  proved require kept_terms_are_fixed

  // The queue goes by id, which can't change. `placed_at` only starts a cash fare's two minutes.
  amended_in_place = after.orders.all_changes(before.orders, (_, was, now) => {
    earlier = was else return true
    order = now else return false
    if order == Order { ..earlier, stage: order.stage, passes: order.passes } { return true }
    earlier.stage is :waiting | :offered(..)
      and order.stage == earlier.stage
      and order.passes == earlier.passes
      and order.placed_at == earlier.placed_at
      and is_same_kind(earlier.errand, order.errand)
  })

  kept_amended_in_place = tx.keeps_rule(
    "an order is only amended until it's accepted, and keeps its kind and its place",
    amended_in_place,
  )
  proved require kept_amended_in_place
}

table is_same_kind(was: Errand, now: Errand) -> Bool {
  :fare(_)     | :fare(_)     => true
  :parcel(_)   | :parcel(_)   => true
  :purchase(_) | :purchase(_) => true
  _            | _            => false
}
