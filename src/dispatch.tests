const noon = Moment.from_seconds(1_800_000_000)

// An order that's waiting, and what these tests call it. Only a cash fare's `age` matters.
data Queued { name: Text, to_front: Size = 0, age: Duration = 1s, passed_by: List<Text> = [] }

const parcel = Queued { name: "parcel" }

fn cash_fare(age: Duration) -> Queued { Queued { name: "cash fare", age } }

// The name of the order that Budi is offered. `queue` starts with the one that was entered first.
fn chosen(
  queue: [Queued],
  free_cash: Size,
  take low_riders: List<Text> = [],
  holds_fare: Bool = false,
) -> Text {
  waiting = List.filled_by(queue.size, at => Candidate {
    id: at.zero_pad(2),
    to_front: queue[at].to_front,
    is_fare: queue[at].name.contains("fare"),
    is_cash_fare: queue[at].name.contains("cash fare"),
    placed_at: noon - queue[at].age,
    passed_by: queue[at].passed_by,
  })

  // Only the ids say which is older, so it makes no difference how they're listed.
  ask = Ask { rider_id: "budi", free_cash, holds_fare, at: noon, low_riders }
  choice = choose(waiting, ask)
  expect choose(waiting.reversed(), ask) == choice
  found = waiting.find_where(order => order == choice) else return "nothing"
  queue[found].name
}

expect chosen([], 100_000) == "nothing"

test "a purchase goes to a rider who has all of its budget" {
  queue = [Queued { name: "lunch", to_front: 80_000 }, parcel]
  expect chosen(queue, 80_000) == "lunch"
  expect chosen(queue, 79_999) == "parcel"
}

test "a rider who is running low gets the oldest cash fare, ahead of older work" {
  queue = [parcel, cash_fare(2s), Queued { name: "newer cash fare" }]
  expect chosen(queue, 49_999) == "cash fare"
  expect chosen(queue, 50_000) == "parcel"
}

test "other riders get a new cash fare last, and not if someone who is low is waiting" {
  fresh = cash_fare(119s)
  expect chosen([fresh, parcel], 50_000) == "parcel"
  expect chosen([fresh], 50_000) == "cash fare"
  expect chosen([fresh], 50_000, low_riders: ["asep"]) == "nothing"
}

test "a new cash fare is kept until each rider who is low has passed it up" {
  queue = [Queued { ..cash_fare(1s), passed_by: ["asep"] }]
  expect chosen(queue, 50_000, low_riders: ["asep", "cecep"]) == "nothing"
  expect chosen(queue, 50_000, low_riders: ["asep"]) == "cash fare"
}

test "after two minutes, a cash fare takes its turn" {
  expect chosen([cash_fare(2m), parcel], 50_000, low_riders: ["asep"]) == "cash fare"
  expect chosen([parcel, cash_fare(2m)], 50_000, low_riders: ["asep"]) == "parcel"
}

test "a rider who holds a fare gets any work but another" {
  free_cash: Size = each(10_000, 100_000)
  fares = [cash_fare(1h), Queued { name: "prepaid fare" }]
  expect chosen(fares, free_cash, holds_fare: true) == "nothing"
  for other in [parcel, Queued { name: "lunch", to_front: 10_000 }] {
    expect chosen(fares + [other], free_cash, holds_fare: true) == other.name
  }
}

test "the order that was entered first is offered first, whatever the clock said" {
  queue = [Queued { name: "first", age: 1m }, Queued { name: "second", age: each(1s, 1m, 1h) }]
  expect chosen(queue, 0) == "first"
}

test "an order from the future, as after the clock is set back, is still offered" {
  expect chosen([cash_fare(-24h)], 50_000) == "cash fare"
}
