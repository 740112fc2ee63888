import server/scenarios
import ./scenes { fare, hire, purchase, refusal, with_server }

with scenarios

test "a clerk enters orders, lists them and cancels one" {
  with_server(() => {
    dewi = hire("dewi", "clerk")
    (ride, lunch) = (fare(dewi, 15_000), purchase(dewi, 80_000))
    expect dewi.get("/orders/{lunch}").int_at("budget") == 80_000
    expect dewi.get("/orders").text_at("orders.0.id") == lunch

    expect scenes.cancel(dewi, lunch).text_at("status") == "canceled"
    expect refusal(scenes.cancel(dewi, lunch)) == "409 wrong_status"
    expect dewi.get("/orders?status=canceled").text_at("orders.0.id") == lunch
    waiting = dewi.get("/orders")
    expect waiting.int_at("orders.size") == 1 and waiting.text_at("orders.0.id") == ride
  })
}

test "only a purchase has a budget, and it's paid in cash" {
  with_server(() => {
    dewi = hire("dewi", "clerk")
    for (fields, wrong_field) in [
      (`"kind":"purchase"`, "budget"),
      (`"kind":"purchase","budget":0`, "budget"),
      (`"kind":"purchase","budget":1,"payment":"prepaid"`, "payment"),
      (`"kind":"fare","budget":1`, "budget"),
      (`"kind":"parcel","budget":1`, "budget"),
    ] {
      reply = dewi.post("/orders", "\{{fields},\"fee\":1,\"pickup\":\"a\",\"dropoff\":\"b\"}")
      expect reply.status() == 400 and reply.text_at("field") == wrong_field
    }
  })
}
