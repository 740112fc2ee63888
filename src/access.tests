// These tests play a day twice, with Asep's cash or jobs different, and fail if any route sends
// another rider anything different, whether it's a reply or a refusal.
import server/scenarios { Reply, TestClient, anonymous }
import server/two_worlds
import ./scenes {
  accepted_purchase, approve, cancel, close_shift, correct_bill, deliver, fare, give_back_unbought,
  hire, id_of, offered, on_shift, open_shift, over_budget, parcel, pay, pay_shop, purchase, receive,
  receive_payout, refused_purchase, step, take_job, void_payout, with_server,
}

with scenarios

// A rider with repayments and jobs, so that each of his own requests has something to work on. The
// ids are of a repayment that's pending, and a purchase that he has yet to pay for.
data Onlooker { client: TestClient, repayment_id: Text, job_id: Text }

fn Onlooker.new(office: TestClient) -> Onlooker {
  client = on_shift("budi", 100_000)
  too_far = parcel(office, 3_000)
  take_job(client, too_far)
  _ = give_back_unbought(client, too_far)
  _ = cancel(office, too_far)

  _ = approve(office, refused_purchase(office, client, 2_000))
  _ = pay(office, id_of(client), 2_000)
  _ = approve(office, refused_purchase(office, client, 1_000))
  bought = accepted_purchase(office, client, budget: 5_000)
  _ = pay_shop(client, bought, 400)
  _ = correct_bill(client, bought, 4_000)

  repayment_id = refused_purchase(office, client, 3_000)
  job_id = accepted_purchase(office, client, budget: 20_000)
  Onlooker { client, repayment_id, job_id }
}

// Along with a rider who can open a shift, one who can close theirs, and a stranger.
fn Onlooker.and_others(self) -> List<TestClient> {
  [@client, hire("cecep", "rider"), on_shift("dadang", 60_000), anonymous()]
}

// Requests that are made up seldom get as far as these refusals.
fn Onlooker.get_refused(self) {
  for reply in [
    open_shift(@client, 1),
    close_shift(@client, 1),
    @client.post("/shift/spend-cash", `{"amount":999999}`),
    pay_shop(@client, @job_id, 20_001),
    over_budget(@client, @job_id, "buy", 999_999),
    over_budget(@client, @repayment_id, "correct-bill", 999_999),
    step(@client, @job_id, "deliver"),
    receive(@client, @repayment_id),
  ] {
    expect reply.status() == 409
  }
}

fn Onlooker.try_to_work_on(self, id: Str) {
  for name in ["accept", "give-back", "deliver", "refuse"] { _ = step(@client, id, name) }
  for paid in [1, 999_999] {
    _ = pay_shop(@client, id, paid)
    _ = correct_bill(@client, id, paid)
  }

  _ = receive(@client, id)
}

test "other riders can't tell what cash a rider has, or that they've been on shift" {
  set_time_limit(5m)
  two_worlds.run(with_server, worlds => {
    (citra, asep) = (hire("citra", "cashier"), hire("asep", "rider"))
    budi = Onlooker(citra)
    _ = fare(citra, 15_000)
    _ = worlds.secretly(owner: asep, outsiders: budi.and_others(), () => {
      _ = open_shift(asep, 80_000)
      _ = asep.post("/shift/spend-cash", `{"amount":45000,"note":"fuel"}`)
      _ = close_shift(asep, 34_000)
      open_shift(asep, 34_000)
    })

    budi.get_refused()
  })
}

// Leaves six purchases delivered, abandoned, bought, recalled, accepted and offered.
fn work_through(office: TestClient, rider: TestClient, ids: [Text]) -> Reply {
  for id in ids[..5] { take_job(rider, id) }
  for id in ids[..3] { expect pay_shop(rider, id, 9_000).status() == 200 }
  _ = step(rider, ids[0], "deliver")
  _ = step(rider, ids[1], "refuse")
  _ = approve(office, ids[1])
  _ = cancel(office, ids[3])
  rider.post("/shift/ask", "")
}

test "other riders can't tell a rider's jobs and repayments from orders that were canceled" {
  set_time_limit(5m)
  two_worlds.run(with_server, worlds => {
    (citra, asep) = (hire("citra", "cashier"), on_shift("asep", 80_000))
    budi = Onlooker(citra)
    ids = List.filled_by(6, _ => purchase(citra, 10_000))
    _ = worlds.secretly_either(
      owner: asep,
      outsiders: budi.and_others(),
      () => work_through(citra, asep, ids),
      () => {
        for id in ids { _ = cancel(citra, id) }
        asep.get("/shift")
      },
    )

    for id in ids { budi.try_to_work_on(id) }
    budi.get_refused()
  })
}

test "other riders can't tell what a rider has been paid" {
  set_time_limit(5m)
  two_worlds.run(with_server, worlds => {
    (citra, asep) = (hire("citra", "cashier"), on_shift("asep", 80_000))
    (budi, asep_id) = (Onlooker(citra), id_of(asep))
    deliver(asep, parcel(citra, 9_000, "prepaid"))
    _ = worlds.secretly(owner: asep, outsiders: [budi.client], () => {
      _ = close_shift(asep, 80_000)
      _ = void_payout(citra, pay(citra, asep_id, 1_000).text_at("id"))
      _ = receive_payout(asep, pay(citra, asep_id, 2_000).text_at("id"))
      pay(citra, asep_id, 3_000)
    })

    _ = budi.client.get("/balances/{asep_id}")
  })
}

// Asep is waiting for work, with one of these amounts, when an order comes in.
fn hides_cash_while_waiting(first: Int, second: Int, place: concurrent fn(TestClient) -> Text) {
  two_worlds.run(with_server, worlds => {
    (citra, asep) = (hire("citra", "cashier"), hire("asep", "rider"))
    budi = Onlooker(citra)
    _ = worlds.secretly_either(
      owner: asep,
      outsiders: budi.and_others(),
      () => open_shift(asep, first),
      () => open_shift(asep, second),
    )

    expect offered(asep) == "nothing"
    _ = place(citra)
    _ = offered(budi.client)
  })
}

test "a cash fare doesn't show how low a waiting rider is" {
  set_time_limit(5m)
  hides_cash_while_waiting(0, 49_999, office => fare(office, 15_000))
}

test "other work doesn't show whether a waiting rider is low" {
  set_time_limit(5m)
  hides_cash_while_waiting(0, 500_000, office => {
    _ = purchase(office, 10_000)
    _ = fare(office, 15_000, "prepaid")
    parcel(office, 8_000)
  })
}

// This is where the rule stops, since the spec gives cash fares to those who are running low.
test "a new cash fare does show whether someone who is waiting is low" {
  cash = each(49_999, 50_000)
  with_server(() => {
    (dewi, asep, budi) = (hire("dewi", "clerk"), on_shift("asep", cash), on_shift("budi", 100_000))
    expect offered(asep) == "nothing"
    ride = fare(dewi, 15_000)
    expect offered(budi) == if cash == 49_999 { "nothing" } else { ride }
  })
}
