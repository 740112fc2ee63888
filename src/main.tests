// Tests of the whole server. The first two find each route by themselves.
import json
import tasks
import server/access_test { Customer }
import server/request_search
import server/scenarios { power_loss, start }
import ./scenes {
  Payday, accepted_purchase, amend, amounts, approve, balance, cancel, cash_book, close_shift,
  correct_bill, deliver, give_back_unbought, hire, id_of, new_session, offered, on_shift,
  open_shift, owed, parcel, pay, pay_shop, payday, receive, receive_payout, refused_purchase,
  take_job, with_server,
}

with scenarios

// To these tests, each rider is a customer whose data is kept from the others.
fn set_up_rider(name: Str) -> Customer {
  password = "{name} password"
  change = json.object().put("old_password", password).put("new_password", password).finish()
  _ = hire(name, "rider").post("/password", change)
  (rider, spare) = (new_session(name), new_session(name))
  admin = new_session("admin")
  _ = open_shift(rider, 1_000)

  // Riders share one queue, to which an earlier rider's offer returns once it has lapsed.
  waiting = admin.get("/orders")
  for i in 0..waiting.int_at("orders.size") { _ = cancel(admin, waiting.text_at("orders.{i}.id")) }

  deliver(rider, parcel(admin, 20_000, "prepaid"))
  _ = close_shift(rider, 1_000)
  _ = open_shift(rider, 100_000)

  too_far = parcel(admin, 3_000)
  _ = amend(admin, too_far, `{"fee":4000,"payment":"prepaid","dropoff":"Riau 7"}`)
  take_job(rider, too_far)
  _ = give_back_unbought(rider, too_far)
  _ = cancel(admin, too_far)

  repaid = refused_purchase(admin, rider, 6_000)
  _ = approve(admin, repaid, amount: 6_000)
  _ = receive(rider, repaid, in_starting_cash: false)
  expect approve(admin, refused_purchase(admin, rider, 5_000)).status() == 200
  rider_id = id_of(rider)
  _ = pay(admin, rider_id, 6_000)
  _ = receive_payout(rider, pay(admin, rider_id, 2_000).text_at("id"), in_starting_cash: false)
  expect approve(admin, refused_purchase(admin, rider, 5_000)).status() == 200
  _ = refused_purchase(admin, rider, 4_000)

  lunch = accepted_purchase(admin, rider, budget: 20_000)
  _ = pay_shop(rider, lunch, 1_500)
  _ = correct_bill(rider, lunch, 15_000)

  _ = accepted_purchase(admin, rider, budget: 10_000)
  box = parcel(admin, 8_000, "prepaid")
  expect offered(rider) == box
  Customer {
    people: [rider],
    staff: [admin],
    staff_only: [
      "/members/*", "/orders/*", "/shifts", "/settlements", "/repayments",
      "/repayments/:id/approve", "/balances", "/payouts", "/payouts/:id/void",
    ],
    leavers: [(spare, spare.new_request("POST", "/logout", ""))],
  }
}

test "each route keeps riders apart" {
  set_time_limit(5m)
  access_test.run(with_server, set_up_rider)
}

test "no sequence of requests breaks a rule" (seed: request_search.Seed) {
  set_time_limit(5m)
  request_search.run(with_server, seed, set_up_rider)
}

// This runs many times, with a crash, a power loss or a bad disk at each write in turn.
test "whatever fails, a cancellation leaves its repayment, and a retry moves no money twice" {
  set_time_limit(5m)
  with_server(() => {
    (dewi, asep) = (hire("dewi", "clerk"), on_shift("asep", 100_000))
    lunch = accepted_purchase(dewi, asep)
    _ = pay_shop(asep, lunch, 65_000)
    calls = [
      (dewi.with_header("idempotency-key", "a"), "/orders/{lunch}/cancel", ""),
      (asep.with_header("idempotency-key", "b"), "/shift/spend-cash", `{"amount":10000}`),
    ]

    replies = simulate(() => tasks.map_index(2, i => calls[i].0.post(calls[i].1, calls[i].2)))
    is_abandoned = dewi.get("/orders/{lunch}").text_at("status") == "abandoned"
    expect asep.get("/me/repayments").int_at("owed") == if is_abandoned { 65_000 } else { 0 }
    if replies[0].end is :status(200) { expect is_abandoned }
    if replies[1].end is :status(200) { expect asep.get("/shift").int_at("cash") == 25_000 }

    for (client, path, body) in calls { expect client.post(path, body).status() == 200 }
    power_loss()
    start([])
    settlement = close_shift(asep, 25_000)
    expect settlement.int_at("difference") == 0 and settlement.int_at("owed_at_closing") == 65_000
  })
}

test "whatever fails, a payout is received whole or not at all, and a retry pays nothing twice" {
  set_time_limit(5m)
  with_server(() => {
    Payday { citra, asep, .. } = payday()
    (asep_id, shift_id) = (id_of(asep), open_shift(asep, 55_000).text_at("id"))
    first = pay(citra, asep_id, 50_000).text_at("id")
    second = json.object().put("rider_id", asep_id).put("amount", 10_000).finish()
    calls = [
      (asep.with_header("idempotency-key", "a"), "/payouts/{first}/receive", ""),
      (citra.with_header("idempotency-key", "b"), "/payouts", second),
    ]

    replies = simulate(() => tasks.map_index(2, i => calls[i].0.post(calls[i].1, calls[i].2)))
    is_received = asep.get("/payouts/{first}").text_at("status") == "received"
    expect (asep.get("/shift").int_at("cash"), owed(asep))
      == if is_received { (105_000, 0) } else { (55_000, 45_000) }
    if replies[0].end is :status(200) { expect is_received }
    if replies[1].end is :status(201) { expect balance(asep).int_at("payable") == 15_000 }

    expect calls.map(((client, path, body)) => client.post(path, body).status()) == [200, 201]
    power_loss()
    start([])
    expect amounts(balance(asep), "payable unconfirmed") == [15_000, 10_000]
    expect cash_book(asep, shift_id) == ["starting_cash 55000", "repaid 45000", "fees_paid 5000"]
  })
}
