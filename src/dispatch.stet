// Which of the waiting orders a rider is offered.

// A rider is running low if they have less than this that isn't committed.
const low_cash = 50_000

// For this long, a cash fare is left for riders who are running low. After that it takes its turn
// with the other orders, so that the passenger isn't kept waiting.
const head_start = 2m

pub fn is_low(free_cash: Int) -> Bool { free_cash < low_cash }

// A waiting order.
pub data Candidate { id: Text, to_front: Size, is_cash_fare: Bool, placed_at: Moment }

// A rider's request for work.
pub data Ask { free_cash: Size, at: Moment, is_low_rider_waiting: Bool }

type Priority = first | in_turn | last | not_offered

fn priority(order: Candidate, ask: Ask) -> Priority {
  if order.to_front > ask.free_cash { return :not_offered }
  if not order.is_cash_fare { return :in_turn }
  if is_low(ask.free_cash) { return :first }
  if ask.at - order.placed_at >= head_start { return :in_turn }
  if ask.is_low_rider_waiting { :not_offered } else { :last }
}

pub fn choose(waiting: [Candidate], ask: Ask) -> Candidate? {
  // The rider can front it.
  claim if result is some(chosen) { waiting.has(chosen) and chosen.to_front <= ask.free_cash }

  // A rider who is running low gets a cash fare if there is one.
  claim every order in waiting {
    if ask.free_cash < 50_000 and order.is_cash_fare and order.to_front == 0 {
      result is some(chosen) and chosen.is_cash_fare and chosen.placed_at <= order.placed_at
    }
  }

  // Anyone else doesn't take a new cash fare from under them.
  claim if result is some(chosen) and ask.free_cash >= 50_000 and ask.is_low_rider_waiting {
    not chosen.is_cash_fare or ask.at - chosen.placed_at >= 2m
  }

  // Apart from that, a rider is never sent away while there's an order that they can front.
  claim every order in waiting {
    if result is none and order.to_front <= ask.free_cash {
      order.is_cash_fare and ask.is_low_rider_waiting and ask.at - order.placed_at < 2m
    }
  }

  waiting
    .filter(order => priority(order, ask) != :not_offered)
    .min_by(order => (Int(priority(order, ask)), order.placed_at))
}
