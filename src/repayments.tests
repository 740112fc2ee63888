import tasks
import server/scenarios
import ./scenes {
  accepted_purchase, amounts, cancel, cash_book, correct_bill, fare, hire, offered, on_shift,
  open_shift, over_budget, owed, pay_shop, purchase, refusal, refused_purchase, step, take_job,
  with_server,
}

with scenarios

test "a purchase that's canceled or refused once it's bought is owed in full" {
  with_server(() => {
    (dewi, asep) = (hire("dewi", "clerk"), on_shift("asep", 100_000))
    lunch = accepted_purchase(dewi, asep)
    expect refusal(step(asep, lunch, "refuse")) == "409 wrong_status"
    bill = each(62_501, 72_000)
    _ = if bill > 70_000 {
      over_budget(asep, lunch, "buy", bill)
    } else {
      pay_shop(asep, lunch, bill)
    }

    cause = each("canceled", "refused")
    ended = if cause == "refused" { step(asep, lunch, "refuse") } else { cancel(dewi, lunch) }

    expect ended.text_at("status") == "abandoned"
    expect refusal(step(asep, lunch, "refuse")) == "409 wrong_status"
    expect refusal(step(asep, lunch, "deliver")) == "409 wrong_status"
    expect refusal(cancel(dewi, lunch)) == "409 wrong_status"

    expect owed(asep) == bill and asep.get("/shift").int_at("cash") == 100_000 - bill
    expect asep.get("/me/repayments").text_at("repayments.0.cause") == cause
  })
}

test "a rider who was at the till when the order was canceled is still owed" {
  with_server(() => {
    (dewi, asep) = (hire("dewi", "clerk"), on_shift("asep", 100_000))
    lunch = accepted_purchase(dewi, asep)
    expect cancel(dewi, lunch).text_at("status") == "recalled"
    shift = asep.get("/shift")
    expect shift.text_at("jobs.0.status") == "recalled" and shift.int_at("committed") == 70_000

    expect pay_shop(asep, lunch, 65_000).text_at("status") == "abandoned"
    expect owed(asep) == 65_000 and asep.get("/shift").int_at("free_cash") == 35_000
    expect asep.get("/me/repayments").text_at("repayments.0.cause") == "reported_after_cancel"
  })
}

test "a fare that's refused or canceled earns nothing and is owed nothing" {
  with_server(() => {
    (dewi, asep) = (hire("dewi", "clerk"), on_shift("asep", 0))
    (no_show, called_off) = (fare(dewi, 15_000), fare(dewi, 15_000))
    take_job(asep, no_show)
    expect step(asep, no_show, "refuse").text_at("status") == "refused"
    take_job(asep, called_off)
    expect cancel(dewi, called_off).text_at("status") == "canceled"
    shift = asep.get("/shift")
    expect owed(asep) == 0 and shift.int_at("cash") == 0 and shift.int_at("jobs.size") == 0
  })
}

test "when a cancellation and a purchase arrive together, the rider is owed in full" {
  with_server(() => {
    (dewi, asep) = (hire("dewi", "clerk"), on_shift("asep", 100_000))
    lunch = accepted_purchase(dewi, asep)
    statuses = simulate(only: [], () => tasks.map_index(2, i => {
      reply = if i == 0 { cancel(dewi, lunch) } else { pay_shop(asep, lunch, 65_000) }

      reply.status()
    }))

    expect statuses == [200, 200] and owed(asep) == 65_000
  })
}

test "a repayment reaches the pocket once it's approved and the rider has it" {
  with_server(() => {
    (citra, asep) = (hire("citra", "cashier"), on_shift("asep", 100_000))
    lunch = refused_purchase(citra, asep, 60_000)
    expect citra.get("/repayments").int_at("repayments.0.amount") == 60_000
    expect citra.get("/repayments").text_at("repayments.0.rider_name") == "asep"
    expect refusal(scenes.receive(asep, lunch)) == "409 wrong_status"

    expect scenes.approve(citra, lunch).text_at("status") == "approved"
    expect citra.get("/repayments").int_at("repayments.size") == 0
    expect citra.get("/repayments?status=approved").text_at("repayments.0.id") == lunch
    dinner = purchase(citra, 100_000)
    expect owed(asep) == 60_000 and offered(asep) == "nothing"

    expect scenes.receive(citra, lunch).status() == 404
    expect scenes.receive(asep, lunch).text_at("status") == "received"
    expect owed(asep) == 0 and offered(asep) == dinner
    expect cash_book(asep, asep.get("/shift").text_at("id"))
      == ["starting_cash 100000", "fronted -60000", "repaid 60000"]
  })
}

test "neither a clerk nor a cashier who rode the job can approve it" {
  with_server(() => {
    (dewi, citra) = (hire("dewi", "clerk"), hire("citra", "cashier"))
    _ = open_shift(citra, 100_000)
    lunch = refused_purchase(dewi, citra, 60_000)
    expect scenes.approve(dewi, lunch).status() == 403 and dewi.get("/repayments").status() == 403
    expect refusal(scenes.approve(citra, lunch)) == "403 own_repayment"
  })
}

test "two cashiers, and two taps by the rider, repay a purchase once" {
  with_server(() => {
    cashiers = [hire("citra", "cashier"), hire("eka", "cashier")]
    asep = on_shift("asep", 100_000)
    lunch = refused_purchase(cashiers[0], asep, 60_000)
    simulate(only: [], () => {
      expect tasks.map_index(2, i => scenes.approve(cashiers[i], lunch).status()).sorted()
        == [200, 409]
      expect tasks.map_index(2, _ => scenes.receive(asep, lunch).status()).sorted() == [200, 409]
    })

    expect asep.get("/shift").int_at("cash") == 100_000
  })
}

test "the total that's owed includes the repayments on other pages" {
  with_server(() => {
    (dewi, asep) = (hire("dewi", "clerk"), on_shift("asep", 100_000))
    for bill in [1_000, 200, 30] { _ = refused_purchase(dewi, asep, bill) }
    page = asep.get("/me/repayments?limit=1")
    expect page.int_at("repayments.size") == 1 and page.int_at("owed") == 1_230
  })
}

test "a bill that's raised once it's owed shows what it first was" {
  with_server(() => {
    (citra, budi) = (hire("citra", "cashier"), on_shift("budi", 100_000))
    lunch = accepted_purchase(citra, budi)
    _ = pay_shop(budi, lunch, 0)
    _ = cancel(citra, lunch)
    _ = correct_bill(budi, lunch, 70_000)
    for list in [citra.get("/repayments"), budi.get("/me/repayments")] {
      expect amounts(list, "repayments.0.amount repayments.0.first_amount") == [70_000, 0]
      expect list.text_at("repayments.0.cause") == "canceled"
    }

    _ = budi.post("/shift/add-cash", `{"amount":70000}`)
    dinner = accepted_purchase(citra, budi)
    _ = pay_shop(budi, dinner, 6_250)
    _ = correct_bill(budi, dinner, 62_500)
    _ = step(budi, dinner, "refuse")
    expect amounts(citra.get("/repayments"), "repayments.1.amount repayments.1.first_amount")
      == [62_500, 62_500]
  })
}
