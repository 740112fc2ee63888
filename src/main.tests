// Tests of the whole server, which find each route by themselves.
import json
import server/access_test { Customer }
import server/request_search
import server/scenarios
import ./scenes { hire, new_session, offered, open_shift, parcel, purchase, step, with_server }

with scenarios

// To these tests, each rider is a customer whose data is kept from the others.
fn set_up_rider(name: Str) -> Customer {
  password = "{name} password"
  change = json.object().put("old_password", password).put("new_password", password).finish()
  _ = hire(name, "rider").post("/password", change)
  (rider, spare) = (new_session(name), new_session(name))
  admin = new_session("admin")
  _ = open_shift(rider, 100_000)
  _ = purchase(admin, 40_000)
  _ = parcel(admin, 8_000, "prepaid")
  _ = step(rider, offered(rider), "accept")
  _ = offered(rider)
  Customer {
    people: [rider],
    staff: [admin],
    staff_only: ["/members/*", "/orders/*"],
    leavers: [(spare, spare.new_request("POST", "/logout", ""))],
  }
}

test "each route keeps riders apart" {
  set_time_limit(5m)
  access_test.run(with_server, set_up_rider)
}

test "no sequence of requests breaks a rule" (seed: request_search.Seed) {
  request_search.run(with_server, seed, set_up_rider)
}
