// A rider may confirm a repayment long after it was handed over, and it still has to count once.
import server/scenarios { TestClient }
import ./scenes {
  close_shift, hire, offered, on_shift, open_shift, purchase, receive, refused_purchase,
  with_server,
}

with scenarios

// Returns a cashier, a rider who has closed his shift with 55,000, and the id of the 45,000 that
// he's owed.
fn after_a_loss() -> (TestClient, TestClient, Text) {
  (citra, asep) = (hire("citra", "cashier"), on_shift("asep", 100_000))
  lunch = refused_purchase(citra, asep, 45_000)
  expect close_shift(asep, 55_000).status() == 200
  (citra, asep, lunch)
}

test "a repayment that was declared as starting cash isn't added again" {
  with_server(() => {
    (citra, asep, lunch) = after_a_loss()
    _ = citra.post("/repayments/{lunch}/approve", "")
    _ = open_shift(asep, 100_000)
    _ = receive(asep, lunch)
    expect asep.get("/shift").int_at("cash") == 100_000
    _ = purchase(citra, 140_000)
    expect offered(asep) == "nothing"
  })
}
