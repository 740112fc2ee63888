// Bills that are over the budget, or were mistyped.
import server/scenarios { TestClient }
import ./scenes {
  correct_bill, hire, on_shift, over_budget, owed, pay_shop, purchase, take_job, with_server,
}

with scenarios

// Returns a cashier, a rider with 100,000, and the id of a purchase for 50,000 that he has
// accepted.
fn at_the_shop() -> (TestClient, TestClient, Text) {
  (citra, asep) = (hire("citra", "cashier"), on_shift("asep", 100_000))
  lunch = purchase(citra, 50_000, fee: 9_000)
  take_job(asep, lunch)
  (citra, asep, lunch)
}

test "a rider who paid over the budget is owed all of it" {
  with_server(() => {
    (citra, asep, lunch) = at_the_shop()
    _ = over_budget(asep, lunch, "buy", 52_000)
    _ = citra.post("/orders/{lunch}/cancel", "")
    expect owed(asep) == 52_000
  })
}

test "a rider who mistyped a bill is owed what they really paid" {
  with_server(() => {
    (citra, asep, lunch) = at_the_shop()
    _ = pay_shop(asep, lunch, 4_500)
    _ = citra.post("/orders/{lunch}/cancel", "")
    _ = correct_bill(asep, lunch, 45_000)
    expect owed(asep) == 45_000
  })
}
