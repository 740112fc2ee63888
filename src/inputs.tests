// Whatever a route doesn't take is refused, and not ignored.
import server/scenarios { anonymous, as_user }
import ./scenes {
  accepted_purchase, approve, fare, hire, id_of, new_session, on_shift, pay, pay_shop,
  refused_purchase, with_server,
}

with scenarios

test "a rider's step isn't taken if it comes with a field that would be ignored" {
  with_server(() => {
    (citra, budi) = (hire("citra", "cashier"), on_shift("budi", 100_000))
    lunch = accepted_purchase(citra, budi)
    _ = pay_shop(budi, lunch, 62_500)
    expect budi.post("/jobs/{lunch}/deliver", `{"collected":20000}`).status() == 400
    expect budi.post("/jobs/{lunch}/refuse", `{"paid":5}`).status() == 400
    shift = budi.get("/shift")
    expect shift.text_at("jobs.0.status") == "bought" and shift.int_at("cash") == 37_500
    expect budi.post("/jobs/{lunch}/deliver", `{}`).status() == 200
    expect budi.get("/shift").int_at("cash") == 109_000

    ride = fare(citra, 15_000)
    expect budi.post("/shift/ask", `{"kind":"parcel"}`).status() == 400
    expect citra.get("/orders/{ride}").text_at("status") == "waiting"
  })
}

test "a cashier's amount or filter is either followed or refused" {
  with_server(() => {
    (citra, budi) = (hire("citra", "cashier"), on_shift("budi", 100_000))
    lunch = refused_purchase(citra, budi, 62_500)
    expect citra.post("/repayments/{lunch}/approve?amount=5", "").status() == 400
    expect citra.post("/repayments/{lunch}/approve", `{"amount":null}`).status() == 400
    expect citra.get("/repayments").text_at("repayments.0.status") == "pending"

    expect approve(citra, lunch).status() == 200
    payout = "/payouts/{pay(citra, id_of(budi), 62_500).text_at("id")}"
    expect citra.post("{payout}/void", `{"amount":5}`).status() == 400
    expect citra.get(payout).text_at("status") == "paid"

    for query in ["day=2020-01-01", "paid_by=citra", "paid_by=", "rider_id=nobody", "rider_id="] {
      expect citra.get("/payouts?{query}").status() == 400
    }

    expect citra.get("/settlements?rider_id={id_of(budi)}").status() == 400
    expect citra.get("/payouts?paid_by={id_of(citra)}").int_at("total") == 62_500
    expect citra.get("/payouts?paid_by={id_of(budi)}").int_at("total") == 0
  })
}

test "a null note, or a null budget in a new order, counts as left out" {
  with_server(() => {
    (citra, budi) = (hire("citra", "cashier"), on_shift("budi", 100_000))
    expect budi.post("/shift/add-cash", `{"amount":5000,"note":null}`).status() == 200
    fields = `"budget":null,"fee":9000,"pickup":"a","dropoff":"b"`
    for (kind, status) in [("parcel", 201), ("purchase", 400)] {
      expect citra.post("/orders", "\{\"kind\":\"{kind}\",{fields}}").status() == status
    }
  })
}

// Each route, with the query parameters that it takes and a body that suits it.
const routes: List<(Str, Str, Str, Str)> = [
  ("GET", "/me", "", ""),
  ("GET", "/members", "from limit", ""),
  ("PUT", "/members/x/role", "", `"role":"rider"`),
  ("POST", "/shift", "", `"starting_cash":5`),
  ("GET", "/shift", "", ""),
  ("POST", "/shift/add-cash", "", `"amount":5`),
  ("POST", "/shift/spend-cash", "", `"amount":5`),
  ("POST", "/shift/ask", "", ""),
  ("POST", "/shift/close", "", `"counted_cash":5`),
  ("GET", "/shifts", "from limit", ""),
  ("GET", "/shifts/x/cash-book", "from limit", ""),
  ("POST", "/jobs/x/accept", "", ""),
  ("POST", "/jobs/x/give-back", "", `"nothing_bought":true`),
  ("POST", "/jobs/x/buy", "", `"paid":5`),
  ("POST", "/jobs/x/correct-bill", "", `"paid":5`),
  ("POST", "/jobs/x/deliver", "", ""),
  ("POST", "/jobs/x/refuse", "", ""),
  ("POST", "/orders", "", `"kind":"fare","fee":5,"pickup":"a","dropoff":"b"`),
  ("GET", "/orders", "status from limit", ""),
  ("GET", "/orders/x", "", ""),
  ("POST", "/orders/x/amend", "", `"fee":5`),
  ("POST", "/orders/x/cancel", "", ""),
  ("GET", "/me/repayments", "from limit", ""),
  ("GET", "/repayments", "status from limit", ""),
  ("POST", "/repayments/x/approve", "", `"amount":5`),
  ("POST", "/repayments/x/receive", "", `"in_starting_cash":true`),
  ("GET", "/settlements", "from limit", ""),
  ("GET", "/settlements/x", "", ""),
  ("GET", "/balances", "from limit", ""),
  ("GET", "/balances/x", "", ""),
  ("POST", "/payouts", "", `"rider_id":"x","amount":5`),
  ("GET", "/payouts", "rider_id paid_by status date from limit", ""),
  ("GET", "/me/payouts", "from limit", ""),
  ("GET", "/payouts/x", "", ""),
  ("POST", "/payouts/x/void", "", ""),
  ("POST", "/payouts/x/receive", "", `"in_starting_cash":true`),
]

test "every route refuses each name that it doesn't take, in its query or its body" {
  set_time_limit(5m)
  with_server(() => {
    admin = new_session("admin")
    for (method, path, params, fields) in routes {
      body = "\{{fields}}"
      expect admin.call(method, path, body).status() is 200 | 201 | 404 | 409
      for name in ["id", "amount", "limit", "status", "rider_id", "Limit"] {
        if not params.words().has(name) {
          reply = admin.call(method, "{path}?{name}=5", body)
          expect reply.status() == 400 and reply.text_at("field") == name
        }

        if not fields.contains("\"{name}\"") {
          comma = if fields == "" { "" } else { "," }
          reply = admin.call(method, path, "\{{fields}{comma}\"{name}\":null}")
          expect reply.status() == 400 and reply.text_at("field") == name
        }
      }

      for odd in ["null", "[]", "amount=5"] { expect admin.call(method, path, odd).status() == 400 }
    }
  })
}

test "a bad query is reported ahead of a bad body, where the body is optional" {
  with_server(() => {
    admin = new_session("admin")
    for path in [
      "/jobs/x/give-back", "/repayments/x/approve", "/repayments/x/receive", "/payouts/x/receive",
    ] {
      expect admin.post("{path}?in_query=5", `{"in_body":5}`).text_at("field") == "in_query"
    }
  })
}

test "a caller who may not use a route hears that first" {
  with_server(() => {
    budi = hire("budi", "rider")
    for (caller, status) in [(anonymous(), 401), (budi, 403)] {
      expect caller.post("/payouts/x/void?amount=5", `{"amount":5}`).status() == status
    }
  })
}

test "stray input is ignored by /healthz, /join, /login, /password and /logout" {
  with_server(() => {
    login = `{"name":"budi","password":"budi password"}`
    expect anonymous().get("/healthz?probe=1").status() == 200
    expect anonymous().post("/join?app=1", login).status() == 201
    budi = as_user("budi").with_login(anonymous().post("/login?app=1", login))
    change = `{"old_password":"budi password","new_password":"another password"}`
    renewed = budi.post("/password?app=1", change)
    expect as_user("budi").with_login(renewed).post("/logout?app=1", `{"app":1}`).status() == 204
  })
}
