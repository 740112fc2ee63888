const noon = Moment.from_seconds(1_800_000_000)

fn waited(id: Str, age: Duration, to_front: Size = 0) -> Candidate {
  Candidate {
    id,
    to_front,
    is_fare: id.contains("fare"),
    is_cash_fare: id.starts_with("cash fare"),
    placed_at: noon - age,
    passed_by: [],
  }
}

fn chosen(
  waiting: [Candidate],
  free_cash: Size,
  take low_riders: List<Text> = [],
  holds_fare: Bool = false,
) -> Text {
  choose(waiting, Ask { rider_id: "budi", free_cash, holds_fare, at: noon, low_riders })?.id
    else "nothing"
}

expect chosen([], 100_000) == "nothing"

test "a purchase goes to a rider who has all of its budget" {
  waiting = [waited("parcel", 1m), waited("lunch", 5m, to_front: 80_000)]
  expect chosen(waiting, 80_000) == "lunch"
  expect chosen(waiting, 79_999) == "parcel"
}

test "a rider who is running low gets the oldest cash fare, ahead of older work" {
  waiting = [waited("cash fare 2", 1s), waited("parcel", 1h), waited("cash fare 1", 2s)]
  expect chosen(waiting, 49_999) == "cash fare 1"
  expect chosen(waiting, 50_000) == "parcel"
}

test "other riders get a new cash fare last, and not if someone who is low is waiting" {
  fresh = waited("cash fare", 119s)
  expect chosen([fresh, waited("parcel", 1s)], 50_000) == "parcel"
  expect chosen([fresh], 50_000) == "cash fare"
  expect chosen([fresh], 50_000, low_riders: ["asep"]) == "nothing"
}

test "a new cash fare is kept until each rider who is low has passed it up" {
  waiting = [Candidate { ..waited("cash fare", 1s), passed_by: ["asep"] }]
  expect chosen(waiting, 50_000, low_riders: ["asep", "cecep"]) == "nothing"
  expect chosen(waiting, 50_000, low_riders: ["asep"]) == "cash fare"
}

test "after two minutes, a cash fare takes its turn" {
  waiting = [waited("parcel", 1m), waited("cash fare", 2m)]
  expect chosen(waiting, 50_000, low_riders: ["asep"]) == "cash fare"
}

test "a rider who holds a fare gets any work but another" {
  free_cash: Size = each(10_000, 100_000)
  fares = [waited("cash fare", 1h), waited("prepaid fare", 1h)]
  expect chosen(fares, free_cash, holds_fare: true) == "nothing"
  for other in [waited("parcel", 1s), waited("lunch", 1s, to_front: 10_000)] {
    expect chosen(fares + [other], free_cash, holds_fare: true) == other.id
  }
}

test "a tie goes to the one that was entered first" {
  expect chosen([waited("a", 1m), waited("b", 1m)], 0) == "a"
  expect chosen([waited("b", 1m), waited("a", 1m)], 0) == "a"
}

test "an order from the future, as after the clock is set back, is still offered" {
  expect chosen([waited("cash fare", -24h)], 50_000) == "cash fare"
}
