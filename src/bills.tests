// Bills that are over the budget, or were mistyped.
import server/scenarios { TestClient }
import ./scenes {
  close_shift, correct_bill, hire, on_shift, over_budget, owed, pay_shop, purchase, step, take_job,
  with_server,
}

with scenarios

// Returns a cashier, a rider with 100,000, and the id of a purchase for 50,000 that he has
// accepted.
fn at_the_shop() -> (TestClient, TestClient, Text) {
  (citra, asep) = (hire("citra", "cashier"), on_shift("asep", 100_000))
  lunch = purchase(citra, 50_000, fee: 9_000)
  take_job(asep, lunch)
  (citra, asep, lunch)
}

test "a rider who paid over the budget is owed all of it" {
  with_server(() => {
    (citra, asep, lunch) = at_the_shop()
    _ = over_budget(asep, lunch, "buy", 52_000)
    _ = citra.post("/orders/{lunch}/cancel", "")
    expect owed(asep) == 52_000
  })
}

test "a rider who mistyped a bill is owed what they really paid" {
  with_server(() => {
    (citra, asep, lunch) = at_the_shop()
    _ = pay_shop(asep, lunch, 4_500)
    _ = citra.post("/orders/{lunch}/cancel", "")
    _ = correct_bill(asep, lunch, 45_000)
    expect owed(asep) == 45_000
  })
}

// ## Whatever the rider types first, they get back what they really paid

type Affordable = Int where 0 <= it <= 60_000
type Typo = Int where 0 <= it <= 120_000
type Ending = canceled | refused | delivered

// Reports a bill as an app would, whether or not it's the first. The server may refuse it.
fn report(office: TestClient, rider: TestClient, id: Str, paid: Int) {
  is_first = ["accepted", "recalled"].has(office.get("/orders/{id}").text_at("status"))
  _ = if paid > 50_000 {
    over_budget(rider, id, if is_first { "buy" } else { "correct-bill" }, paid)
  } else if is_first {
    pay_shop(rider, id, paid)
  } else {
    correct_bill(rider, id, paid)
  }
}

test "no purchase leaves its rider out of pocket, or unable to pay for the next" (
  paid: Affordable,
  typos: [Typo?; 2],
  ending: Ending,
  notices_in_time: Bool,
) {
  set_time_limit(5m)
  with_server(() => {
    (citra, asep, lunch) = at_the_shop()
    dinner = purchase(citra, 40_000, fee: 0)
    take_job(asep, dinner)
    for typo in typos {
      if typo is some(amount) { report(citra, asep, lunch, amount) }
    }

    if notices_in_time or ending is :delivered { report(citra, asep, lunch, paid) }
    _ = match ending {
      :canceled => citra.post("/orders/{lunch}/cancel", "")
      :refused => step(asep, lunch, "refuse")
      :delivered => step(asep, lunch, "deliver")
    }

    if not notices_in_time { report(citra, asep, lunch, paid) }
    if ending is :refused { _ = step(asep, lunch, "refuse") }  // in case it had no bill before

    expect pay_shop(asep, dinner, 40_000).status() == 200
    _ = step(asep, dinner, "deliver")
    (pocket, debt) = if ending is :delivered { (109_000, 0) } else { (100_000 - paid, paid) }
    settlement = close_shift(asep, pocket)
    expect settlement.int_at("difference") == 0 and settlement.int_at("owed_at_closing") == debt
    expect settlement.int_at("fronted") == paid + 40_000
  })
}
