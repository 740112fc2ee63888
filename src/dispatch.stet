// Which of the waiting orders a rider is offered.

// A rider is running low if they have less than this that isn't committed.
const low_cash = 50_000

// For this long, a cash fare is left for riders who are running low. After that it takes its turn
// with the other orders, so that the passenger isn't kept waiting.
const head_start = 2m

pub fn is_low(free_cash: Int) -> Bool { free_cash < low_cash }

// A waiting order. Ids rise in the order that they were entered, whatever the clock says.
pub data Candidate {
  id: Text,
  to_front: Size,
  is_fare: Bool,
  is_cash_fare: Bool,
  placed_at: Moment,
  passed_by: List<Text>,  // the ids of the riders who have lately passed it up
}

// A rider's request for work. `low_riders` has the ids of those who are low, are waiting for some,
// and hold no fare.
pub data Ask {
  rider_id: Text,
  free_cash: Size,
  holds_fare: Bool,
  at: Moment,
  low_riders: List<Text>,
}

type Priority = first | in_turn | last | not_offered

fn priority(order: Candidate, ask: Ask) -> Priority {
  if order.to_front > ask.free_cash or order.passed_by.has(ask.rider_id) { return :not_offered }
  if order.is_fare and ask.holds_fare { return :not_offered }
  if not order.is_cash_fare { return :in_turn }
  if is_low(ask.free_cash) { return :first }
  if ask.at - order.placed_at >= head_start { return :in_turn }
  if ask.low_riders.all(id => order.passed_by.has(id)) { :last } else { :not_offered }
}

spec fn can_take(order: Candidate, ask: Ask) -> Bool {
  order.to_front <= ask.free_cash
    and not order.passed_by.has(ask.rider_id)
    and not (order.is_fare and ask.holds_fare)
}

spec fn is_new_cash_fare(order: Candidate, ask: Ask) -> Bool {
  order.is_cash_fare and ask.at - order.placed_at < 2m
}

spec fn is_kept_for_another(order: Candidate, ask: Ask) -> Bool {
  is_new_cash_fare(order, ask)
    and ask.free_cash >= 50_000
    and any id in ask.low_riders { not order.passed_by.has(id) }
}

pub fn choose(waiting: [Candidate], ask: Ask) -> Candidate? {
  // The rider can front it, hasn't passed it up, and has a seat if it's a fare.
  claim if result is some(chosen) { waiting.has(chosen) and can_take(chosen, ask) }

  // A rider who is running low gets a cash fare if there is one.
  claim every order in waiting {
    if ask.free_cash < 50_000 and order.is_cash_fare and can_take(order, ask) {
      result is some(chosen) and chosen.is_cash_fare and chosen.id <= order.id
    }
  }

  // Anyone else doesn't take a new cash fare from under them.
  claim if result is some(chosen) { not is_kept_for_another(chosen, ask) }

  // Apart from that, a rider is never sent away while there's an order that they can take.
  claim every order in waiting {
    if result is none and can_take(order, ask) { is_kept_for_another(order, ask) }
  }

  // Nobody jumps the queue, except to get a cash fare to a rider who is low.
  claim every older in waiting {
    if result is some(chosen) and older.id < chosen.id and can_take(older, ask) {
      if ask.free_cash < 50_000 {
        chosen.is_cash_fare and not older.is_cash_fare
      } else {
        is_kept_for_another(older, ask)
          or (is_new_cash_fare(older, ask) and not is_new_cash_fare(chosen, ask))
      }
    }
  }

  waiting
    .filter(order => priority(order, ask) != :not_offered)
    .min_by(order => (Int(priority(order, ask)), order.id[..]))
}
