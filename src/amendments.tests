// A customer rings back, and the clerk changes their order.
import tasks
import server/scenarios { power_loss, start, wait }
import ./scenes {
  accepted_purchase, amend, amounts, balance, cancel, close_shift, fare, hire, offered, on_shift,
  parcel, pay_shop, purchase, refusal, restart, step, take_job, with_server,
}

with scenarios

test "an amended purchase keeps its other fields and its place, and is bought as amended" {
  with_server(() => {
    dewi = hire("dewi", "clerk")
    (lunch, _) = (purchase(dewi, 50_000, 9_000), parcel(dewi, 9_000))
    entered = dewi.get("/orders/{lunch}")
    wait(5s)
    amended = amend(dewi, lunch, `{"budget":80000,"details":"3 portions"}`)
    expect amended.status() == 200 and amended.text_at("status") == "waiting"
    for field in "id placed_at kind payment fee pickup dropoff".words() {
      expect amended.json_at(field) == entered.json_at(field)
    }

    asep = on_shift("asep", 100_000)
    answer = asep.post("/shift/ask", "")
    expect answer.text_at("offer.id") == lunch and answer.text_at("offer.details") == "3 portions"
    expect asep.get("/shift").int_at("committed") == 80_000
    expect step(asep, lunch, "accept").status() == 200
    expect pay_shop(asep, lunch, 78_000).int_at("to_collect") == 87_000
    expect step(asep, lunch, "deliver").status() == 200
    expect asep.get("/shift").int_at("cash") == 109_000
  })
}

test "a purchase is offered once its amended budget can be fronted" {
  with_server(() => {
    (dewi, asep) = (hire("dewi", "clerk"), on_shift("asep", 60_000))
    lunch = purchase(dewi, 70_000, 9_000)
    expect offered(asep) == "nothing"
    expect amend(dewi, lunch, `{"budget":60001}`).status() == 200
    expect offered(asep) == "nothing"
    expect amend(dewi, lunch, `{"budget":60000}`).status() == 200
    expect offered(asep) == lunch and asep.get("/shift").int_at("free_cash") == 0
  })
}

test "a fare that's amended to prepaid is settled as prepaid" {
  with_server(() => {
    dewi = hire("dewi", "clerk")
    ride = fare(dewi, 18_000)
    _ = amend(dewi, ride, `{"payment":"prepaid","fee":20000,"dropoff":"Jl. Riau 7"}`)
    asep = on_shift("asep", 100_000)
    job = step(asep, offered(asep), "accept")
    expect job.text_at("dropoff") == "Jl. Riau 7" and job.int_at("to_collect") == 0
    expect step(asep, ride, "deliver").status() == 200
    expect amounts(close_shift(asep, 100_000), "prepaid_fees cash_fees difference")
      == [20_000, 0, 0]
    expect balance(asep).int_at("payable") == 20_000
  })
}

test "an order that's under way or has ended can't be amended, and one that's given back can" {
  with_server(() => {
    (dewi, asep) = (hire("dewi", "clerk"), on_shift("asep", 100_000))
    lunch = accepted_purchase(dewi, asep, budget: 50_000)
    expect refusal(amend(dewi, lunch, `{"budget":65000}`)) == "409 wrong_status"
    expect refusal(amend(dewi, lunch, `{"details":"hot"}`)) == "409 wrong_status"
    _ = step(asep, lunch, "give-back")
    expect amend(dewi, lunch, `{"budget":65000}`).status() == 200
    expect offered(asep) == "nothing"

    budi = on_shift("budi", 65_000)
    take_job(budi, lunch)
    expect pay_shop(budi, lunch, 65_000).status() == 200
    expect refusal(amend(dewi, lunch, `{"details":"hot"}`)) == "409 wrong_status"
    expect step(budi, lunch, "deliver").status() == 200
    expect refusal(amend(dewi, lunch, `{"details":"hot"}`)) == "409 wrong_status"

    box = parcel(dewi, 9_000)
    _ = cancel(dewi, box)
    expect refusal(amend(dewi, box, `{"details":"hot"}`)) == "409 wrong_status"
  })
}

test "an amendment has the limits of a new order, and one that's refused changes nothing" {
  with_server(() => {
    (dewi, asep) = (hire("dewi", "clerk"), hire("asep", "rider"))
    (lunch, box) = (purchase(dewi, 50_000, 9_000), parcel(dewi, 9_000))
    entered = dewi.get("/orders").body
    for fields in [
      "",
      `{}`,
      `{"kind":"fare"}`,
      `{"kind":"purchase","fee":5000}`,
      `{"status":"canceled","fee":5000}`,
      `{"budget":0}`,
      `{"budget":null,"fee":5000}`,
      `{"fee":1000000001}`,
      `{"pickup":" "}`,
      "\{\"dropoff\":\"{"a".repeat(301)}\"}",
      "\{\"details\":\"{"a".repeat(1_001)}\"}",
      `{"fee":5000,"payment":"prepaid"}`,
    ] {
      expect amend(dewi, lunch, fields).status() == 400
    }

    expect amend(dewi, box, `{"fee":5000,"budget":20000}`).status() == 400
    expect amend(asep, lunch, `{"fee":5000}`).status() == 403
    expect amend(dewi, "unknown", `{"fee":5000}`).status() == 404
    expect dewi.get("/orders").body == entered

    emptied = amend(dewi, box, `{"fee":0,"details":""}`)
    expect emptied.int_at("fee") == 0 and emptied.text_at("details") == ""
    expect dewi.get("/orders/{box}").body == emptied.body
  })
}

test "an offer keeps its fee, budget and way of payment until it's given back or lapses" {
  (kind, fields) = each(
    ("purchase", `{"budget":100001}`),
    ("purchase", `{"budget":49999}`),
    ("purchase", `{"fee":9001,"details":"hot"}`),
    ("fare", `{"payment":"prepaid"}`),
  )
  with_server(() => {
    (dewi, asep) = (hire("dewi", "clerk"), on_shift("asep", 100_000))
    id = if kind == "fare" { fare(dewi, 9_000) } else { purchase(dewi, 50_000, 9_000) }
    expect offered(asep) == id
    shift = asep.get("/shift").body
    expect refusal(amend(dewi, id, fields)) == "409 wrong_status"
    expect asep.get("/shift").body == shift

    if each("declines", "ignores") == "declines" {
      _ = step(asep, id, "give-back")
    } else {
      wait(61s)
    }

    expect amend(dewi, id, fields).status() == 200
    expect step(asep, id, "accept").status() == 404
  })
}

test "an offer's addresses and details can be amended, and it stands as long as it would have" {
  with_server(() => {
    (dewi, asep) = (hire("dewi", "clerk"), on_shift("asep", 100_000))
    lunch = purchase(dewi, 50_000, 9_000)
    offer = asep.post("/shift/ask", "")
    wait(55s)
    expect amend(dewi, lunch, `{"fee":9000,"budget":50000,"payment":"cash"}`).status() == 200
    amended = amend(dewi, lunch, `{"pickup":"Veteran 25","dropoff":"Riau 7","details":"hot"}`)
    for field in "status shift_id offer_lapses_at".words() {
      expect amended.json_at(field) == offer.json_at("offer.{field}")
    }

    if each("accepts", "ignores") == "accepts" {
      job = step(asep, lunch, "accept")
      expect "pickup dropoff details".words().map(field => job.text_at(field))
        == ["Veteran 25", "Riau 7", "hot"]
      expect asep.get("/shift").int_at("committed") == 50_000
    } else {
      wait(6s)
      expect dewi.get("/orders/{lunch}").text_at("status") == "waiting"
    }
  })
}

test "a rider who passed an order up waits the same ten minutes once it's amended" {
  with_server(() => {
    (dewi, asep) = (hire("dewi", "clerk"), on_shift("asep", 100_000))
    box = parcel(dewi, 9_000)
    _ = step(asep, offered(asep), "give-back")
    wait(595s)
    expect amend(dewi, box, `{"fee":20000}`).status() == 200
    expect offered(asep) == "nothing"
    wait(5s)
    expect offered(asep) == box
  })
}

test "orders that were placed at the same moment keep their turns when they're amended" {
  with_server(() => {
    (dewi, asep) = (hire("dewi", "clerk"), on_shift("asep", 100_000))
    ids = tasks.map_index(3, _ => parcel(dewi, 9_000)).sorted()
    times = ids.map(id => dewi.get("/orders/{id}").text_at("placed_at"))
    expect times.all(at => at == times[0])
    expect amend(dewi, ids[each(0..3)], `{"fee":11000}`).status() == 200
    for id in ids { take_job(asep, id) }
  })
}

test "when a rider asks as two clerks amend, the offer can be fronted and no amendment is lost" {
  with_server(() => {
    (dewi, eka) = (hire("dewi", "clerk"), hire("eka", "clerk"))
    asep = on_shift("asep", 60_000)
    lunch = purchase(dewi, 50_000, 9_000)
    calls = [
      (dewi, "/orders/{lunch}/amend", `{"budget":80000}`),
      (eka, "/orders/{lunch}/amend", `{"details":"hot"}`),
      (asep, "/shift/ask", ""),
    ]

    replies =
      simulate(only: [], () => tasks.map_index(3, i => calls[i].0.post(calls[i].1, calls[i].2)))
    order = dewi.get("/orders/{lunch}")
    expect replies[1].status() == 200 and order.text_at("details") == "hot"
    outcome = (replies[0].status(), order.text_at("status"), order.int_at("budget"))
    if replies[2].json_at("offer") == "null" {
      expect outcome == (200, "waiting", 80_000) and asep.get("/shift").int_at("committed") == 0
    } else {
      expect outcome == (409, "offered", 50_000)
      expect asep.get("/shift").int_at("committed") == 50_000
    }
  })
}

test "whatever fails, an amendment is saved whole or not at all, and a late retry undoes nothing" {
  set_time_limit(5m)
  with_server(() => {
    dewi = hire("dewi", "clerk")
    lunch = purchase(dewi, 50_000, 9_000)
    (retrying, fields) = (dewi.with_header("idempotency-key", "a"), `{"budget":80000,"fee":11000}`)
    reply = simulate(() => amend(retrying, lunch, fields))
    terms = amounts(dewi.get("/orders/{lunch}"), "budget fee")
    expect terms == [80_000, 11_000] or (terms == [50_000, 9_000] and reply.end is not :status(200))

    expect amend(retrying, lunch, fields).status() == 200
    expect amend(dewi, lunch, `{"fee":12000}`).status() == 200
    power_loss()
    start([])
    expect amend(retrying, lunch, fields).status() == 200
    expect amounts(dewi.get("/orders/{lunch}"), "budget fee") == [80_000, 12_000]
  })
}

test "the oldest order in a full queue can be amended, and is still first after a restart" {
  set_time_limit(5m)
  with_server(() => {
    dewi = hire("dewi", "clerk")
    oldest = parcel(dewi, 9_000)
    for _ in 1..10_000 { _ = parcel(dewi, 9_000) }
    one_more = dewi.post("/orders", `{"kind":"parcel","fee":9000,"pickup":"a","dropoff":"b"}`)
    expect refusal(one_more) == "409 queue_full"
    expect amend(dewi, oldest, `{"fee":11000}`).status() == 200

    restart()
    answer = on_shift("asep", 100_000).post("/shift/ask", "")
    expect answer.text_at("offer.id") == oldest and answer.int_at("offer.fee") == 11_000
  })
}
