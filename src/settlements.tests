import server/scenarios { wait }
import ./scenes {
  accepted_purchase, appoint, approve, cancel, close_shift, fare, give_back_unbought, hire, offered,
  on_shift, open_shift, pay_shop, purchase, receive, refusal, refused_purchase, step, take_job,
  with_server,
}

with scenarios

test "a day's settlement has every line" {
  with_server(() => {
    (citra, asep) = (hire("citra", "cashier"), on_shift("asep", 150_000))
    for id in [fare(citra, 22_000, "prepaid"), fare(citra, 15_000)] {
      take_job(asep, id)
      _ = step(asep, id, "deliver")
    }

    lunch = accepted_purchase(citra, asep)
    _ = pay_shop(asep, lunch, 62_500)
    _ = step(asep, lunch, "deliver")
    coffee = refused_purchase(citra, asep, 18_001)
    _ = refused_purchase(citra, asep, 40_000)
    _ = approve(citra, coffee)
    _ = receive(asep, coffee)
    _ = asep.post("/shift/spend-cash", `{"amount":20000}`)
    _ = asep.post("/shift/add-cash", `{"amount":3000}`)

    closed = close_shift(asep, 116_500)
    for (line, amount) in [
      ("starting_cash", 150_000),
      ("added", 3_000),
      ("spent", 20_000),
      ("fronted", 120_501),
      ("bills_collected", 62_500),
      ("lost", 58_001),
      ("cash_fees", 24_000),
      ("repaid", 18_001),
      ("expected_cash", 117_000),
      ("counted_cash", 116_500),
      ("difference", -500),
      ("prepaid_fees", 22_000),
      ("owed_at_closing", 40_000),
    ] {
      expect closed.int_at(line) == amount
    }

    expect citra.get("/settlements").json_at("settlements.0") == closed.body
  })
}

test "a shift can't be closed over an offer or a job" {
  with_server(() => {
    (dewi, asep) = (hire("dewi", "clerk"), on_shift("asep", 100_000))
    lunch = purchase(dewi, 70_000)
    expect offered(asep) == lunch and refusal(close_shift(asep, 0)) == "409 jobs_open"
    _ = step(asep, lunch, "accept")
    _ = cancel(dewi, lunch)
    expect refusal(close_shift(asep, 0)) == "409 jobs_open"
    _ = give_back_unbought(asep, lunch)
    expect close_shift(asep, 100_000).int_at("difference") == 0
    expect refusal(close_shift(asep, 0)) == "409 no_shift"
    expect refusal(asep.post("/shift/ask", "")) == "409 no_shift"
  })
}

test "a repayment outlasts its shift, and repaying it leaves that settlement alone" {
  with_server(() => {
    (citra, asep) = (hire("citra", "cashier"), on_shift("asep", 100_000))
    (lunch, dinner) = (refused_purchase(citra, asep, 60_000), refused_purchase(citra, asep, 1_000))
    monday = close_shift(asep, 39_000)
    for id in [lunch, dinner] { _ = approve(citra, id) }
    expect receive(asep, dinner).status() == 200

    wait(1s)
    _ = open_shift(asep, 40_000)
    _ = receive(asep, lunch, in_starting_cash: false)
    tuesday = close_shift(asep, 100_000)
    expect tuesday.int_at("repaid") == 60_000 and tuesday.int_at("difference") == 0
    expect tuesday.int_at("owed_at_closing") == 0
    expect asep.get("/settlements/{monday.text_at("id")}").body == monday.body
    expect citra.get("/settlements").text_at("settlements.0.id") == tuesday.text_at("id")
  })
}

test "a rider who is dismissed gets no more work, but can settle and be repaid" {
  with_server(() => {
    (citra, asep) = (hire("citra", "cashier"), on_shift("asep", 100_000))
    lunch = accepted_purchase(citra, asep)
    appoint(asep, "newcomer")
    expect asep.post("/shift/ask", "").status() == 403
    _ = pay_shop(asep, lunch, 60_000)
    _ = cancel(citra, lunch)
    expect close_shift(asep, 40_000).int_at("owed_at_closing") == 60_000
    _ = approve(citra, lunch)
    expect receive(asep, lunch).status() == 200
  })
}

test "a rider who has gone home isn't kept a cash fare" {
  with_server(() => {
    (dewi, asep, budi) = (hire("dewi", "clerk"), on_shift("asep", 0), on_shift("budi", 100_000))
    expect offered(asep) == "nothing"
    _ = close_shift(asep, 0)
    ride = fare(dewi, 15_000)
    expect offered(budi) == ride
  })
}
