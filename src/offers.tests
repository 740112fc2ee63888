import tasks
import server/scenarios { move_clock, wait }
import ./scenes {
  appoint, cancel, deliver, fare, hire, offered, on_shift, parcel, purchase, refusal, restart, step,
  take_job, with_server,
}

with scenarios

test "cash that's committed to one purchase isn't offered another" {
  with_server(() => {
    (dewi, asep) = (hire("dewi", "clerk"), on_shift("asep", 100_000))
    (first, _, last) = (purchase(dewi, 70_000), purchase(dewi, 30_001), purchase(dewi, 30_000))
    expect offered(asep) == first
    expect asep.get("/shift").int_at("free_cash") == 30_000
    expect offered(asep) == first  // Asking again repeats the offer.
    expect step(asep, first, "accept").text_at("status") == "accepted"
    expect refusal(step(asep, first, "accept")) == "409 wrong_status"

    expect offered(asep) == last
    _ = step(asep, last, "accept")
    expect offered(asep) == "nothing"
    shift = asep.get("/shift")
    expect shift.int_at("committed") == 100_000 and shift.int_at("jobs.size") == 2
    expect refusal(asep.post("/shift/spend-cash", `{"amount":1}`)) == "409 not_enough_cash"
  })
}

test "a canceled offer frees its cash" {
  with_server(() => {
    (dewi, asep) = (hire("dewi", "clerk"), on_shift("asep", 100_000))
    lunch = purchase(dewi, 70_000)
    expect offered(asep) == lunch
    expect cancel(dewi, lunch).text_at("status") == "canceled"
    expect asep.get("/shift").int_at("free_cash") == 100_000
    expect step(asep, lunch, "accept").status() == 404
  })
}

test "a cash fare is kept for a rider who is low and waiting, unless they stop asking" {
  with_server(() => {
    dewi = hire("dewi", "clerk")
    (asep, budi) = (on_shift("asep", 49_999), on_shift("budi", 50_000))
    expect offered(asep) == "nothing"
    (prepaid, cash) = (fare(dewi, 15_000, "prepaid"), fare(dewi, 15_000))
    expect offered(budi) == prepaid
    for name in ["accept", "deliver"] { _ = step(budi, prepaid, name) }
    expect offered(budi) == "nothing"
    expect step(budi, cash, "accept").status() == 404

    wait(61s)
    expect offered(budi) == cash
    expect step(asep, cash, "accept").status() == 404
  })
}

test "a cash fare isn't kept for a rider who has passed it up" {
  with_server(() => {
    (dewi, asep, budi) = (hire("dewi", "clerk"), on_shift("asep", 0), on_shift("budi", 100_000))
    too_far = fare(dewi, 15_000)
    expect offered(asep) == too_far
    if each("declines", "ignores") == "declines" {
      _ = step(asep, too_far, "give-back")
    } else {
      wait(61s)
    }

    expect offered(asep) == "nothing"
    expect offered(budi) == too_far
  })
}

test "a cash fare isn't kept for a rider who has been dismissed" {
  with_server(() => {
    (dewi, asep, budi) = (hire("dewi", "clerk"), on_shift("asep", 0), on_shift("budi", 100_000))
    expect offered(asep) == "nothing"
    appoint(asep, "newcomer")
    ride = fare(dewi, 15_000)
    expect offered(budi) == ride
  })
}

test "a cash fare isn't kept for a rider who left before the clock was set back" {
  with_server(() => {
    (dewi, asep, budi) = (hire("dewi", "clerk"), on_shift("asep", 0), on_shift("budi", 100_000))
    expect offered(asep) == "nothing"
    wait(5m)
    move_clock(-1h)
    ride = fare(dewi, 15_000)
    expect offered(budi) == ride
  })
}

test "a rider holds at most ten jobs" {
  with_server(() => {
    (dewi, asep) = (hire("dewi", "clerk"), on_shift("asep", 0))
    for _ in 0..11 { _ = parcel(dewi, 8_000) }
    for _ in 0..10 { expect step(asep, offered(asep), "accept").status() == 200 }
    expect refusal(asep.post("/shift/ask", "")) == "409 hands_full"
  })
}

test "when riders ask at the same time, an order goes to only one" {
  with_server(() => {
    lunch = purchase(hire("dewi", "clerk"), 70_000)
    riders = ["asep", "budi", "cecep"].map(name => on_shift(name, 100_000))
    offers = simulate(only: [], () => tasks.map_index(3, i => offered(riders[i])))
    expect offers.count(id => id == lunch) == 1 and offers.count(id => id == "nothing") == 2
  })
}

test "an offer lapses after a minute, even across a crash, and an accepted job doesn't" {
  with_server(() => {
    dewi = hire("dewi", "clerk")
    (asep, budi) = (on_shift("asep", 100_000), on_shift("budi", 100_000))
    (taken, ignored) = (purchase(dewi, 10_000), purchase(dewi, 70_000))
    expect step(asep, offered(asep), "accept").text_at("id") == taken
    expect offered(asep) == ignored
    wait(55s)
    expect offered(budi) == "nothing"

    restart()
    wait(7s)
    expect asep.get("/shift").int_at("committed") == 10_000
    expect step(asep, ignored, "accept").status() == 404
    expect offered(asep) == "nothing" and offered(budi) == ignored
  })
}

test "of two riders who are low, each gets a fare" {
  with_server(() => {
    (dewi, asep, budi) = (hire("dewi", "clerk"), on_shift("asep", 0), on_shift("budi", 0))
    rides = List.filled_by(10, _ => fare(dewi, 9_000))
    for _ in rides { _ = step(asep, offered(asep), "accept") }
    expect offered(budi) == rides[1]
  })
}

test "a rider with a passenger still gets parcels, but no fare is offered to them or kept for them" {
  with_server(() => {
    (dewi, asep, budi) = (hire("dewi", "clerk"), on_shift("asep", 0), on_shift("budi", 100_000))
    (first, second) = (fare(dewi, 9_000), fare(dewi, 9_000))
    take_job(asep, first)
    expect offered(asep) == "nothing"
    expect offered(budi) == second

    (prepaid, box) = (fare(dewi, 9_000, "prepaid"), parcel(dewi, 9_000))
    take_job(asep, box)
    _ = step(asep, first, "deliver")
    expect offered(asep) == prepaid
  })
}

test "the order that was entered first is offered first, even if the clock was set back" {
  (kind, restarts) = (each("parcel", "cash fare"), each(false, true))
  with_server(() => {
    (citra, budi) = (hire("citra", "cashier"), on_shift("budi", 100_000))
    if kind == "cash fare" { _ = budi.post("/shift/spend-cash", `{"amount":100000}`) }
    older = if kind == "parcel" { parcel(citra, 9_000) } else { fare(citra, 9_000) }
    move_clock(-1h)
    if restarts { restart() }

    newer = if kind == "parcel" { parcel(citra, 9_000) } else { fare(citra, 9_000) }
    expect citra.get("/orders/{newer}").text_at("placed_at")
      < citra.get("/orders/{older}").text_at("placed_at")
    expect offered(budi) == older
  })
}

type Interlude = nothing | clock_goes_back | clock_goes_forward | restart
data Arrival { after: Interlude, is_cash_fare: Bool }

test "whatever the clock does, a rider who is low gets cash fares and then the rest, each in turn" (
  arrivals: [Arrival; 5],
) {
  set_time_limit(5m)
  with_server(() => {
    (dewi, asep) = (hire("dewi", "clerk"), on_shift("asep", 0))
    var fares = List<Text>(), parcels = List<Text>()
    for arrival in arrivals {
      match arrival.after {
        :nothing => {}
        :clock_goes_back => move_clock(-1h)
        :clock_goes_forward => move_clock(40m)
        :restart => restart()
      }

      if arrival.is_cash_fare { fares.push(fare(dewi, 0)) } else { parcels.push(parcel(dewi, 0)) }
    }

    for id in fares + parcels { deliver(asep, id) }
  })
}
