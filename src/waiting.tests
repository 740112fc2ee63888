// A passenger mustn't be kept waiting for a rider who can't have their fare. This doesn't use the
// rule for who gets what, since model.tests would share a mistake in that.
import server/scenarios { TestClient, move_clock, wait }
import ./scenes { appoint, close_shift, fare, hire, on_shift, step, with_server }

with scenarios

type Who = asep | cecep

type Event =
  | fare_comes_in
  | asks(Who)
  | declines_a_fare(Who)
  | takes_a_fare(who: Who, is_prepaid: Bool)
  | tops_up(Who)
  | goes_home(Who)
  | is_dismissed(Who)
  | minute_passes
  | clock_is_set_back

data Rider { client: TestClient, has_just_asked: Bool = false }

// Returns the offer's id. It's none as well if the rider may not ask.
fn Rider.ask(edit self) -> Text? {
  @has_just_asked = true
  reply = @client.post("/shift/ask", "")
  if reply.status() is 403 | 409 or reply.json_at("offer") == "null" { return none }
  reply.text_at("offer.id")
}

// Each passenger fails to turn up, which frees the seat and leaves the rider's cash as it was.
fn Rider.take_all_offers(edit self) {
  while @ask() is some(id) {
    for name in ["accept", "refuse"] { expect step(@client, id, name).status() == 200 }
  }
}

fn play(event: Event, clerk: TestClient, edit riders: List<Rider>) {
  match event {
    :fare_comes_in => _ = fare(clerk, 15_000)
    :asks(who) => _ = riders[Int(who)].ask()
    :declines_a_fare(who) => {
      _ = fare(clerk, 15_000)
      edit rider = riders[Int(who)]
      if rider.ask() is some(id) { _ = step(rider.client, id, "give-back") }
      _ = rider.ask()
    }
    :takes_a_fare(who, is_prepaid) => {
      _ = fare(clerk, 15_000, if is_prepaid { "prepaid" } else { "cash" })
      edit rider = riders[Int(who)]
      if rider.ask() is some(id) { _ = step(rider.client, id, "accept") }
      _ = rider.ask()
    }
    :tops_up(who) => _ = riders[Int(who)].client.post("/shift/add-cash", `{"amount":50000}`)
    :goes_home(who) => _ = close_shift(riders[Int(who)].client, 0)
    :is_dismissed(who) => appoint(riders[Int(who)].client, "newcomer")
    :minute_passes => {
      wait(61s)
      for edit rider in riders { rider.has_just_asked = false }
    }
    :clock_is_set_back => move_clock(-1h)
  }
}

test "a fare that's kept from one rider goes to another who is waiting" (events: [Event; 6]) {
  set_time_limit(5m)
  with_server(() => {
    dewi = hire("dewi", "clerk")
    var low_riders = Who.all.map(who => Rider { client: on_shift(who.name, 0) })
    var budi = Rider { client: on_shift("budi", 100_000) }
    _ = low_riders[0].ask()
    for event in events { play(event, dewi, edit low_riders) }
    _ = fare(dewi, 15_000)

    budi.take_all_offers()
    for edit rider in low_riders {
      if rider.has_just_asked { rider.take_all_offers() }
    }

    expect dewi.get("/orders?status=waiting").int_at("orders.size") == 0
  })
}
