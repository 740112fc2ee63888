// Whatever a route doesn't take is refused, and not ignored.
import server/scenarios
import ./scenes {
  approve, fare, hire, id_of, on_shift, pay, pay_shop, purchase, refused_purchase, take_job,
  with_server,
}

with scenarios

test "a rider's step isn't taken if it comes with a field that would be ignored" {
  with_server(() => {
    (citra, budi) = (hire("citra", "cashier"), on_shift("budi", 100_000))
    lunch = purchase(citra, 70_000, fee: 9_000)
    take_job(budi, lunch)
    _ = pay_shop(budi, lunch, 62_500)
    expect budi.post("/jobs/{lunch}/deliver", `{"collected":20000}`).status() == 400
    expect budi.post("/jobs/{lunch}/refuse", `{"paid":5}`).status() == 400
    shift = budi.get("/shift")
    expect shift.text_at("jobs.0.status") == "bought" and shift.int_at("cash") == 37_500
    expect budi.post("/jobs/{lunch}/deliver", `{}`).status() == 200
    expect budi.get("/shift").int_at("cash") == 109_000

    ride = fare(citra, 15_000)
    expect budi.post("/shift/ask", `{"kind":"parcel"}`).status() == 400
    expect citra.get("/orders/{ride}").text_at("status") == "waiting"
  })
}

test "a cashier's amount or filter is either followed or refused" {
  with_server(() => {
    (citra, budi) = (hire("citra", "cashier"), on_shift("budi", 100_000))
    lunch = refused_purchase(citra, budi, 62_500)
    expect citra.post("/repayments/{lunch}/approve?amount=5", "").status() == 400
    expect citra.post("/repayments/{lunch}/approve", `{"amount":null}`).status() == 400
    expect citra.get("/repayments").text_at("repayments.0.status") == "pending"

    approve(citra, lunch)
    payout = "/payouts/{pay(citra, id_of(budi), 62_500).text_at("id")}"
    expect citra.post("{payout}/void", `{"amount":5}`).status() == 400
    expect citra.get(payout).text_at("status") == "paid"

    for query in ["day=2020-01-01", "paid_by=citra", "paid_by=", "rider_id=budi", "rider_id="] {
      expect citra.get("/payouts?{query}").status() == 400
    }

    expect citra.get("/settlements?rider_id={id_of(budi)}").status() == 400
    expect citra.get("/payouts?paid_by={id_of(citra)}").int_at("total") == 62_500
    expect citra.get("/payouts?paid_by={id_of(budi)}").int_at("total") == 0
  })
}
