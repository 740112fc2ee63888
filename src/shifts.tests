import server/scenarios
import ./scenes {
  accepted_purchase, cash_book, close_shift, correct_bill, hire, on_shift, open_shift, pay_shop,
  refusal, restart, step, with_server,
}

with scenarios

test "a rider has one shift at a time, which survives a crash" {
  with_server(() => {
    asep = hire("asep", "rider")
    expect open_shift(asep, 150_000).int_at("cash") == 150_000
    restart()
    expect refusal(open_shift(asep, 1)) == "409 shift_open"
  })
}

test "starting cash is a whole number of rupiah, from none to a billion" {
  with_server(() => {
    asep = hire("asep", "rider")
    expect open_shift(asep, -1).status() == 400
    expect open_shift(asep, 1_000_000_001).status() == 400
    expect asep.post("/shift", `{"starting_cash":0.5}`).status() == 400
    expect open_shift(asep, 0).status() == 201
  })
}

test "the cash book follows the rider's own money" {
  with_server(() => {
    asep = hire("asep", "rider")
    expect refusal(asep.get("/shift")) == "409 no_shift"
    id = open_shift(asep, 50_000).text_at("id")
    expect asep.post("/shift/spend-cash", `{"amount":20000,"note":"fuel"}`).int_at("cash") == 30_000
    expect refusal(asep.post("/shift/spend-cash", `{"amount":30001}`)) == "409 not_enough_cash"
    expect asep.post("/shift/add-cash", `{"amount":5000}`).int_at("cash") == 35_000
    expect asep.get("/shift").int_at("cash") == 35_000

    expect cash_book(asep, id) == ["starting_cash 50000", "spent -20000", "added 5000"]
    expect asep.get("/shifts/{id}/cash-book").text_at("entries.1.note") == "fuel"
  })
}

test "a full cash book refuses the rider's own lines, but not an order's" {
  set_time_limit(5m)
  with_server(() => {
    (citra, budi) = (hire("citra", "cashier"), on_shift("budi", 100_000))
    for _ in 0..9_999 {
      expect budi.post("/shift/add-cash", `{"amount":1}`).status() == 200
    }

    for path in ["/shift/add-cash", "/shift/spend-cash"] {
      expect refusal(budi.post(path, `{"amount":1}`)) == "409 book_full"
    }

    lunch = accepted_purchase(citra, budi)
    expect pay_shop(budi, lunch, 6_250).status() == 200
    expect correct_bill(budi, lunch, 62_500).status() == 200
    expect step(budi, lunch, "deliver").status() == 200
    settlement = close_shift(budi, 118_999)
    expect settlement.int_at("difference") == 0

    path = "/shifts/{settlement.text_at("id")}/cash-book?limit=200"
    var page = budi.get(path)
    var lines = page.int_at("entries.size")
    while page.json_at("next") != "null" {
      page = budi.get("{path}&from={page.text_at("next")}")
      lines += page.int_at("entries.size")
    }

    expect lines == 10_004
  })
}

test "a cash book is for its rider and the cashiers" {
  with_server(() => {
    id = open_shift(hire("asep", "rider"), 50_000).text_at("id")
    expect hire("budi", "rider").get("/shifts/{id}/cash-book").status() == 404
    expect hire("dewi", "clerk").get("/shifts/{id}/cash-book").status() == 404
    expect hire("citra", "cashier").get("/shifts/{id}/cash-book").status() == 200
  })
}

test "a cashier sees by name who has settled, and who is still out" {
  with_server(() => {
    (citra, asep, _) = (hire("citra", "cashier"), on_shift("asep", 1_000), on_shift("budi", 2_000))
    _ = close_shift(asep, 1_000)
    out = citra.get("/shifts")
    expect out.int_at("shifts.size") == 1 and out.text_at("shifts.0.rider_name") == "budi"
    expect out.int_at("shifts.0.cash") == 2_000 and out.json_at("shifts.0.is_low") == "true"
    expect citra.get("/settlements").text_at("settlements.0.rider_name") == "asep"
    expect hire("dewi", "clerk").get("/shifts").status() == 403
  })
}
