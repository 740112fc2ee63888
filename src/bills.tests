// Bills that are over the budget, or were mistyped.
import tasks
import server/scenarios { TestClient }
import ./scenes {
  accepted_purchase, amounts, appoint, approve, balance, cancel, cash_book, close_shift,
  correct_bill, hire, id_of, new_session, on_shift, open_shift, over_budget, owed, parcel, pay,
  pay_shop, purchase, receive_payout, refusal, refused_purchase, restart, step, take_job,
  void_payout, with_server,
}

with scenarios

test "each correction adds a line for the difference, until the bill is collected" {
  with_server(() => {
    (citra, asep) = (hire("citra", "cashier"), on_shift("asep", 100_000))
    lunch = accepted_purchase(citra, asep, budget: 50_000)
    _ = pay_shop(asep, lunch, 4_500)
    expect correct_bill(asep, lunch, 45_000).int_at("to_collect") == 54_000
    expect asep.get("/shift").int_at("cash") == 55_000
    for paid in [45_000, 44_000] { expect correct_bill(asep, lunch, paid).status() == 200 }
    expect cash_book(asep, asep.get("/shift").text_at("id"))
      == ["starting_cash 100000", "fronted -4500", "fronted -40500", "fronted 1000"]

    _ = step(asep, lunch, "deliver")
    expect refusal(correct_bill(asep, lunch, 45_000)) == "409 wrong_status"
    settlement = close_shift(asep, 109_000)
    for line in ["fronted", "bills_collected"] { expect settlement.int_at(line) == 44_000 }
    expect settlement.int_at("difference") == 0
  })
}

test "a bill over the budget needs the flag, and can't use another job's cash" {
  with_server(() => {
    (citra, asep) = (hire("citra", "cashier"), on_shift("asep", 100_000))
    lunch = accepted_purchase(citra, asep, budget: 50_000)
    _ = accepted_purchase(citra, asep, budget: 40_000)
    expect cancel(citra, lunch).text_at("status") == "recalled"
    expect refusal(pay_shop(asep, lunch, 52_000)) == "409 over_budget"
    expect refusal(over_budget(asep, lunch, "buy", 60_001)) == "409 not_enough_cash"
    order = over_budget(asep, lunch, "buy", 52_000)
    expect order.text_at("status") == "abandoned" and order.int_at("budget") == 50_000
    for list in [citra.get("/repayments"), asep.get("/me/repayments")] {
      expect list.int_at("repayments.0.amount") == 52_000
      expect list.int_at("repayments.0.budget") == 50_000
    }

    for paid in [51_000, 52_000, 60_001] {
      expect refusal(correct_bill(asep, lunch, paid)) == "409 over_budget"
    }

    expect refusal(over_budget(asep, lunch, "correct-bill", 60_001)) == "409 not_enough_cash"
    expect over_budget(asep, lunch, "correct-bill", 60_000).status() == 200
    shift = asep.get("/shift")
    expect shift.int_at("cash") == 40_000 and shift.int_at("free_cash") == 0
    expect owed(asep) == 60_000
  })
}

test "a correction needs a bill, whose repayment is still pending" {
  with_server(() => {
    (citra, asep) = (hire("citra", "cashier"), on_shift("asep", 100_000))
    lunch = accepted_purchase(citra, asep, budget: 50_000)
    box = parcel(citra, 9_000)
    take_job(asep, box)
    for id in [lunch, box] {
      expect refusal(correct_bill(asep, id, 60_000)) == "409 wrong_status"
    }

    _ = step(asep, box, "refuse")
    _ = pay_shop(asep, lunch, 45_000)
    _ = step(asep, lunch, "refuse")
    expect close_shift(asep, 55_000).status() == 200
    _ = open_shift(asep, 55_000)
    expect refusal(correct_bill(asep, box, 1)) == "409 wrong_status"
    _ = approve(citra, lunch)
    for paid in [44_000, 45_000, 60_000] {
      expect refusal(correct_bill(asep, lunch, paid)) == "409 wrong_status"
    }

    expect citra.get("/repayments?status=approved").int_at("repayments.0.amount") == 45_000
  })
}

test "a cashier approves the amount that they saw, and it's then fixed" {
  with_server(() => {
    (citra, asep) = (hire("citra", "cashier"), on_shift("asep", 100_000))
    lunch = accepted_purchase(citra, asep, budget: 50_000)
    _ = pay_shop(asep, lunch, 4_500)
    _ = cancel(citra, lunch)
    expect correct_bill(new_session("admin"), lunch, 45_000).status() == 404
    expect correct_bill(asep, lunch, 45_000).status() == 200 and owed(asep) == 45_000
    expect asep.get("/me/repayments").text_at("repayments.0.cause") == "canceled"

    expect refusal(approve(citra, lunch, amount: 4_500)) == "409 amount_changed"
    expect citra.post("/repayments/{lunch}/approve", `{"amuont":4500}`).status() == 400
    expect approve(citra, lunch, amount: 45_000).status() == 200
    expect refusal(approve(citra, lunch, amount: 4_500)) == "409 wrong_status"
    expect refusal(correct_bill(asep, lunch, 46_000)) == "409 wrong_status"

    settlement = close_shift(asep, 55_000)
    for line in ["fronted", "lost", "owed_at_closing"] { expect settlement.int_at(line) == 45_000 }
    expect settlement.int_at("difference") == 0
  })
}

test "when a correction and an approval arrive together, one of them is refused" {
  has_closed = each(false, true)
  with_server(() => {
    (citra, asep) = (hire("citra", "cashier"), on_shift("asep", 100_000))
    lunch = refused_purchase(citra, asep, 4_500, budget: 50_000)
    if has_closed { _ = close_shift(asep, 55_000) }
    calls = [
      (citra, "/repayments/{lunch}/approve", `{"amount":4500}`),
      (asep, "/jobs/{lunch}/correct-bill", `{"paid":45000}`),
    ]

    statuses = simulate(only: [], () => tasks.map_index(2, i => {
      calls[i].0.post(calls[i].1, calls[i].2).status()
    }))

    expect statuses.sorted() == [200, 409]
    expect owed(asep) == if statuses[0] == 200 { 4_500 } else { 45_000 }
  })
}

// ## After the shift has closed

test "a rider who only notices a mistyped bill as they settle still gets all of it back" {
  with_server(() => {
    (citra, budi) = (hire("citra", "cashier"), on_shift("budi", 100_000))
    lunch = refused_purchase(citra, budi, 6_250, budget: 70_000)
    settlement = close_shift(budi, 37_500)
    expect settlement.int_at("difference") == -56_250
    shift_ids = [settlement.text_at("id"), open_shift(budi, 37_500).text_at("id")]
    books = shift_ids.map(id => cash_book(budi, id))

    expect correct_bill(budi, lunch, 62_500).status() == 200
    expect amounts(budi.get("/me/repayments"), "owed repayments.0.first_amount") == [62_500, 6_250]
    expect budi.get("/shift").int_at("cash") == 37_500
    expect budi.get("/settlements/{shift_ids[0]}").body == settlement.body
    expect shift_ids.map(id => cash_book(budi, id)) == books

    expect refusal(approve(citra, lunch, amount: 6_250)) == "409 amount_changed"
    expect approve(citra, lunch, amount: 62_500).status() == 200
    expect refusal(correct_bill(budi, lunch, 62_000)) == "409 wrong_status"
    expect receive_payout(budi, pay(citra, id_of(budi), 62_500).text_at("id")).status() == 200
    expect amounts(close_shift(budi, 100_000), "repaid difference owed_at_closing")
      == [62_500, 0, 0]
  })
}

test "a correction between shifts needs no cash, and leaves the settlement as it was" {
  with_server(() => {
    (citra, budi) = (hire("citra", "cashier"), on_shift("budi", 100_000))
    lunch = refused_purchase(citra, budi, 65_000, budget: 70_000)
    shift_id = close_shift(budi, 44_000).text_at("id")
    expect refusal(correct_bill(budi, lunch, 120_000)) == "409 over_budget"
    expect over_budget(budi, lunch, "correct-bill", 120_000).status() == 200
    expect correct_bill(budi, lunch, 56_000).status() == 200
    expect correct_bill(citra, lunch, 56_000).status() == 404

    restart()
    expect citra.get("/orders/{lunch}").int_at("paid") == 56_000
    expect amounts(budi.get("/me/repayments"), "owed repayments.0.first_amount") == [56_000, 65_000]
    expect amounts(budi.get("/settlements/{shift_id}"), "lost owed_at_closing difference")
      == [65_000, 65_000, 9_000]
  })
}

test "a correction after closing counts in what's owed and paid, and not in a later shift's cash" {
  with_server(() => {
    (citra, budi) = (hire("citra", "cashier"), on_shift("budi", 100_000))
    lunch = refused_purchase(citra, budi, 6_250, budget: 70_000)
    dinner = refused_purchase(citra, budi, 20_000, budget: 70_000)
    _ = close_shift(budi, 17_500)
    _ = open_shift(budi, 17_500)
    expect correct_bill(budi, lunch, 62_500).status() == 200
    expect amounts(close_shift(budi, 17_500), "fronted lost difference owed_at_closing")
      == [0, 0, 0, 82_500]

    for id in [lunch, dinner] { expect approve(citra, id).status() == 200 }
    for amount in [6_250, 26_250] {
      expect refusal(pay(citra, id_of(budi), amount)) == "409 splits_repayment"
    }

    payout = pay(citra, id_of(budi), 62_500)
    expect payout.json_at("repayment_ids") == "[\"{lunch}\"]"
    expect balance(budi).int_at("payable") == 20_000
    expect void_payout(citra, payout.text_at("id")).status() == 200
    expect refusal(correct_bill(budi, lunch, 60_000)) == "409 wrong_status"
  })
}

test "a rider who has lost their role can report a recalled purchase, and correct it after closing" {
  with_server(() => {
    (citra, budi) = (hire("citra", "cashier"), on_shift("budi", 100_000))
    lunch = accepted_purchase(citra, budi)
    _ = cancel(citra, lunch)
    appoint(budi, "newcomer")
    expect refusal(step(budi, lunch, "give-back")) == "409 ambiguous_give_back"
    _ = pay_shop(budi, lunch, 6_250)
    expect close_shift(budi, 37_500).status() == 200

    expect correct_bill(budi, lunch, 62_500).status() == 200
    list = budi.get("/me/repayments")
    expect amounts(list, "repayments.0.amount repayments.0.first_amount") == [62_500, 6_250]
    expect list.text_at("repayments.0.cause") == "reported_after_cancel"
    expect open_shift(budi, 37_500).status() == 403
  })
}

test "closing lifts a correction's need for cash, and none of its other refusals" {
  with_server(() => {
    (citra, budi) = (hire("citra", "cashier"), on_shift("budi", 100_000))
    delivered = accepted_purchase(citra, budi)
    _ = pay_shop(budi, delivered, 10_000)
    _ = step(budi, delivered, "deliver")
    approved = refused_purchase(citra, budi, 10_000, budget: 70_000)
    pending = refused_purchase(citra, budi, 10_000, budget: 70_000)
    expect approve(citra, approved).status() == 200

    for has_closed in [false, true] {
      if has_closed { expect close_shift(budi, 89_000).int_at("difference") == 0 }
      for id in [delivered, approved] {
        expect refusal(correct_bill(budi, id, 500_000)) == "409 wrong_status"
        expect refusal(over_budget(budi, id, "correct-bill", 500_000)) == "409 wrong_status"
      }

      expect refusal(correct_bill(budi, pending, 500_000)) == "409 over_budget"
      flagged = over_budget(budi, pending, "correct-bill", 500_000)
      expect if has_closed {
        flagged.status() == 200
      } else {
        refusal(flagged) == "409 not_enough_cash"
      }
    }
  })
}

test "a retry of a correction after closing gets its first reply, and undoes no later one" {
  with_server(() => {
    (citra, budi) = (hire("citra", "cashier"), on_shift("budi", 100_000))
    lunch = refused_purchase(citra, budi, 6_250, budget: 70_000)
    _ = close_shift(budi, 37_500)
    retrying = budi.with_header("idempotency-key", "a")
    expect correct_bill(retrying, lunch, 62_500).status() == 200
    expect correct_bill(budi, lunch, 60_000).status() == 200

    restart()
    again = correct_bill(retrying, lunch, 62_500)
    expect again.status() == 200 and again.int_at("paid") == 62_500
    expect amounts(budi.get("/me/repayments"), "repayments.0.amount repayments.0.first_amount")
      == [60_000, 6_250]
  })
}

// ## Whatever the rider types first, they get back what they really paid

type Affordable = Int where 0 <= it <= 60_000
type Typo = Int where 0 <= it <= 120_000
type Ending = canceled | refused | delivered

// Reports a bill as an app would, whether or not it's the first. The server may refuse it.
fn report(office: TestClient, rider: TestClient, id: Str, paid: Int) {
  is_first = ["accepted", "recalled"].has(office.get("/orders/{id}").text_at("status"))
  _ = if paid > 50_000 {
    over_budget(rider, id, if is_first { "buy" } else { "correct-bill" }, paid)
  } else if is_first {
    pay_shop(rider, id, paid)
  } else {
    correct_bill(rider, id, paid)
  }
}

test "no purchase leaves its rider out of pocket, or unable to pay for the next" (
  paid: Affordable,
  typos: [Typo?; 2],
  ending: Ending,
  notices_in_time: Bool,
) {
  set_time_limit(5m)
  with_server(() => {
    (citra, asep) = (hire("citra", "cashier"), on_shift("asep", 100_000))
    lunch = accepted_purchase(citra, asep, budget: 50_000)
    dinner = purchase(citra, 40_000, fee: 0)
    take_job(asep, dinner)
    for typo in typos {
      if typo is some(amount) { report(citra, asep, lunch, amount) }
    }

    if notices_in_time or ending is :delivered { report(citra, asep, lunch, paid) }
    _ = match ending {
      :canceled => cancel(citra, lunch)
      :refused => step(asep, lunch, "refuse")
      :delivered => step(asep, lunch, "deliver")
    }

    if not notices_in_time { report(citra, asep, lunch, paid) }
    if ending is :refused { _ = step(asep, lunch, "refuse") }  // in case it had no bill before

    expect pay_shop(asep, dinner, 40_000).status() == 200
    _ = step(asep, dinner, "deliver")
    (pocket, still_owed) = if ending is :delivered { (109_000, 0) } else { (100_000 - paid, paid) }
    settlement = close_shift(asep, pocket)
    expect settlement.int_at("difference") == 0
      and settlement.int_at("owed_at_closing") == still_owed
    expect settlement.int_at("fronted") == paid + 40_000
  })
}

type BeforeNoticing = settles | starts_a_shift | commits_all_cash | restart

test "until it's approved, a rider can correct what they're owed, and no settlement changes" (
  typo: Affordable,
  corrections: [Typo; 2],
  events: [BeforeNoticing; 3],
) {
  set_time_limit(5m)
  with_server(() => {
    (citra, budi) = (hire("citra", "cashier"), on_shift("budi", 100_000))
    lunch = refused_purchase(citra, budi, typo, budget: 70_000)
    _ = close_shift(budi, 40_000)
    for event in events {
      match event {
        :settles => _ = close_shift(budi, 40_000)
        :starts_a_shift => _ = open_shift(budi, 40_000)
        :commits_all_cash => {
          _ = purchase(citra, 40_000)
          _ = budi.post("/shift/ask", "")
        }
        :restart => restart()
      }
    }

    books = ["/settlements", "/shifts"].map(path => citra.get(path).body)
    for paid in corrections {
      report(citra, budi, lunch, paid)
      expect owed(budi) == paid and citra.get("/orders/{lunch}").int_at("paid") == paid
      expect ["/settlements", "/shifts"].map(path => citra.get(path).body) == books
    }
  })
}
