import json
import tasks
import server/scenarios { move_clock }
import ./scenes {
  Payday, amounts, appoint, approve, balance, close_shift, deliver, hire, id_of, new_session,
  on_shift, open_shift, owed, parcel, pay, payday, receive_payout, refusal, refused_purchase,
  void_payout, with_server,
}

with scenarios

fn repayment_ids(payout: scenarios.Reply) -> List<Text> {
  json.decode<List<Text>>(payout.json_at("repayment_ids"))
}

test "two cashiers who pay at the same time pay once" {
  set_time_limit(5m)
  with_server(() => {
    Payday { citra, dewi, asep, lunch, settlement } = payday()
    (cashiers, asep_id) = ([citra, dewi], id_of(asep))
    replies = simulate(only: [], () => tasks.map_index(2, i => pay(cashiers[i], asep_id, 75_000)))
    first = if replies[0].status() == 201 { 0 } else { 1 }
    paid = replies[first]
    expect paid.status() == 201 and refusal(replies[1 - first]) == "409 more_than_payable"
    expect amounts(paid, "amount fees") == [75_000, 30_000] and repayment_ids(paid) == [lunch]
    expect paid.text_at("rider_id") == asep_id and paid.text_at("rider_name") == "asep"
    expect paid.text_at("paid_by") == id_of(cashiers[first]) and paid.text_at("status") == "paid"

    expect amounts(balance(asep), "payable unconfirmed") == [0, 75_000] and owed(asep) == 45_000
    expect citra.get("/balances").text_at("balances.0.rider_id") == asep_id
    expect refusal(scenes.receive(asep, lunch)) == "409 in_payout"

    id = paid.text_at("id")
    received = receive_payout(asep, id)
    listed = asep.get("/me/repayments")
    expect received.text_at("status") == "received" and listed.int_at("owed") == 0
    expect listed.text_at("repayments.0.status") == "received"
    expect listed.text_at("repayments.0.received_at") == received.text_at("received_at")
    expect citra.get("/balances").int_at("balances.size") == 0
    for reply in [
      receive_payout(asep, id),
      void_payout(new_session("admin"), id),
      scenes.receive(asep, lunch),
    ] {
      expect refusal(reply) == "409 wrong_status"
    }

    expect asep.get("/settlements/{settlement.text_at("id")}").body == settlement.body
    expect settlement.int_at("fees_paid") == 0
  })
}

test "a payout goes to whole repayments first, and then to fees" {
  with_server(() => {
    Payday { citra, dewi, asep, lunch, .. } = payday()
    asep_id = id_of(asep)
    for amount in [-1, 0, 1_000_000_001] { expect pay(citra, asep_id, amount).status() == 400 }
    for amount in [75_001, 1_000_000_000] {
      expect refusal(pay(citra, asep_id, amount)) == "409 more_than_payable"
    }

    for amount in [30_000, 44_999] {
      expect refusal(pay(citra, asep_id, amount)) == "409 splits_repayment"
    }

    first = pay(citra, asep_id, 50_000)
    expect first.int_at("fees") == 5_000 and repayment_ids(first) == [lunch]
    expect balance(asep).int_at("payable") == 25_000
    second = pay(dewi, asep_id, 25_000)
    expect second.int_at("fees") == 25_000 and repayment_ids(second) == []
    expect amounts(balance(asep), "payable unconfirmed") == [0, 75_000]

    page = citra.get("/payouts?limit=1")
    expect page.json_at("payouts") == "[{second.body}]" and page.int_at("total") == 75_000
    expect citra.get("/payouts?paid_by={id_of(citra)}").int_at("total") == 50_000
  })
}

test "the oldest order is repaid first" {
  with_server(() => {
    Payday { citra, dewi, asep, lunch, .. } = payday()
    _ = open_shift(asep, 55_000)
    dinner = refused_purchase(citra, asep, 20_000)
    expect balance(asep).int_at("payable") == 75_000
    expect approve(dewi, dinner).status() == 200
    expect balance(asep).int_at("payable") == 95_000

    expect refusal(pay(citra, id_of(asep), each(20_000, 50_000))) == "409 splits_repayment"
    paid = pay(citra, id_of(asep), 45_000)
    expect repayment_ids(paid) == [lunch] and paid.int_at("fees") == 0
    expect amounts(balance(asep), "repayments payable") == [20_000, 50_000]
  })
}

test "a repayment of 0 goes along when its turn comes" {
  with_server(() => {
    Payday { citra, asep, lunch, .. } = payday()
    _ = open_shift(asep, 55_000)
    sample = refused_purchase(citra, asep, 0, budget: 1_000)
    expect approve(citra, sample).status() == 200
    expect repayment_ids(pay(citra, id_of(asep), 45_000)) == [lunch, sample]
  })
}

test "only another cashier pays a rider, and only they and the office see it" {
  with_server(() => {
    Payday { citra, dewi, asep, .. } = payday()
    (asep_id, budi) = (id_of(asep), hire("budi", each("rider", "clerk")))
    expect pay(budi, asep_id, 75_000).status() == 403 and pay(citra, "nobody", 1).status() == 404
    appoint(asep, "cashier")
    for amount in [75_000, 75_001] {
      expect refusal(pay(asep, asep_id, amount)) == "403 own_payout"
    }

    appoint(asep, "newcomer")
    paid = pay(citra, asep_id, 75_000)
    path = "/payouts/{paid.text_at("id")}"
    expect asep.get(path).body == paid.body and dewi.get(path).body == paid.body
    expect budi.get(path).status() == 404 and budi.get("/balances/{asep_id}").status() == 404
    expect budi.get("/balances").status() == 403 and budi.get("/payouts").status() == 403
    expect budi.get("/me/payouts").json_at("payouts") == "[]"
    expect asep.get("/me/payouts").json_at("payouts") == "[{paid.body}]"
    for other in [budi, citra] { expect other.post("{path}/receive", "").status() == 404 }
    expect asep.post("{path}/receive", "").text_at("status") == "received"
  })
}

test "what a voided payout covered is payable again" {
  with_server(() => {
    Payday { citra, dewi, asep, lunch, .. } = payday()
    id = pay(citra, id_of(asep), 75_000).text_at("id")
    expect refusal(void_payout(dewi, id)) == "403 forbidden"
    voided = void_payout(citra, id)
    expect voided.status() == 200 and voided.text_at("status") == "voided"
    expect voided.text_at("voided_by") == id_of(citra) and voided.is_time_near("voided_at", 0s)
    expect repayment_ids(voided) == [lunch] and asep.get("/payouts/{id}").body == voided.body
    expect refusal(void_payout(citra, id)) == "409 wrong_status"
    expect refusal(receive_payout(asep, id)) == "409 wrong_status"
    expect amounts(balance(asep), "payable unconfirmed") == [75_000, 0]
    listed = dewi.get("/payouts")
    expect listed.json_at("payouts") == "[{voided.body}]" and listed.int_at("total") == 0

    expect scenes.receive(asep, lunch).status() == 200 and balance(asep).int_at("payable") == 30_000
    again = pay(citra, id_of(asep), 30_000)
    expect again.int_at("fees") == 30_000 and repayment_ids(again) == []
  })
}

test "an admin can void any payout but their own" {
  with_server(() => {
    Payday { citra, asep, .. } = payday()
    id = pay(citra, id_of(asep), 75_000).text_at("id")
    appoint(asep, each("rider", "cashier", "admin"))
    appoint(citra, "clerk")
    for member in [asep, citra] { expect refusal(void_payout(member, id)) == "403 forbidden" }
    admin = new_session("admin")
    expect void_payout(admin, "missing").status() == 404
    expect void_payout(admin, id).text_at("voided_by") == id_of(admin)
  })
}

// ## Counting the drawer

fn amounts_listed(page: scenarios.Reply) -> List<Int> {
  List.filled_by(page.int_at("payouts.size"), i => page.int_at("payouts.{i}.amount"))
}

test "every filter has to match, and the total covers all pages but no voided payout" {
  with_server(() => {
    Payday { citra, dewi, asep, .. } = payday()
    budi = on_shift("budi", 0)
    deliver(budi, parcel(citra, 9_000, "prepaid"))
    _ = close_shift(budi, 0)
    (asep_id, citra_id) = (id_of(asep), id_of(citra))
    _ = receive_payout(asep, pay(citra, asep_id, 50_000).text_at("id"))
    _ = void_payout(citra, pay(citra, asep_id, 4_000).text_at("id"))
    _ = pay(dewi, asep_id, 300)
    move_clock(-48h)
    _ = pay(citra, id_of(budi), 20)

    cases: List<(Text, List<Int>, Int)> = [
      ("", [20, 300, 4_000, 50_000], 50_320),
      ("rider_id={asep_id}", [300, 4_000, 50_000], 50_300),
      ("rider_id={asep_id}&paid_by={citra_id}", [4_000, 50_000], 50_000),
      ("rider_id={citra_id}", [], 0),
      ("status=paid", [20, 300], 320),
      ("status=voided", [4_000], 0),
      ("status=received", [50_000], 50_000),
      ("status=paid&date=2027-03-01", [300], 300),
    ]
    for (query, listed, total) in cases {
      page = dewi.get("/payouts?{query}")
      expect amounts_listed(page) == listed and page.int_at("total") == total
    }

    by_citra = "/payouts?paid_by={citra_id}"
    rest = dewi.get("{by_citra}&limit=2&from={dewi.get("{by_citra}&limit=1").text_at("next")}")
    expect amounts_listed(rest) == [4_000, 50_000] and rest.json_at("next") == "null"
    expect rest.int_at("total") == 50_020

    own = asep.get("/me/payouts?limit=2")
    expect amounts_listed(own) == [300, 4_000]
    expect amounts_listed(asep.get("/me/payouts?from={own.text_at("next")}")) == [50_000]
  })
}

test "a date is a day in Bandung" {
  midnight = time.parse("2027-01-08T17:00:00Z") else panic("that's a time")
  expect "{date_in_bandung(midnight - 1us)} {date_in_bandung(midnight)}" == "2027-01-08 2027-01-09"
  with_server(() => {
    asep_id = id_of(payday().asep)
    move_clock(midnight - Clock.now())
    citra = new_session("citra")  // Her first one now seems to start in the future.
    expect pay(citra, asep_id, 75_000).text_at("paid_at").starts_with("2027-01-08T17:00:00")
    expect amounts_listed(citra.get("/payouts?date=2027-01-09")) == [75_000]
    expect amounts_listed(citra.get("/payouts?date=2027-01-08")) == []
    for query in ["date=2027-02-30", "date=2027-1-9", "date=", "status=lost", "status="] {
      expect citra.get("/payouts?{query}").status() == 400
    }
  })
}
