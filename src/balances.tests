import server/scenarios
import ./scenes {
  Payday, amounts, approve, balance, close_shift, deliver, fare, hire, id_of, on_shift, open_shift,
  parcel, payday, receive, refused_purchase, with_server,
}

with scenarios

test "a balance has closed shifts' prepaid fees, and approved repayments" {
  with_server(() => {
    Payday { citra, asep, lunch, .. } = payday()
    expect amounts(balance(asep), "fees repayments payable") == [30_000, 45_000, 75_000]
    expect balance(asep).text_at("rider_name") == "asep"

    _ = receive(asep, lunch)
    _ = open_shift(asep, 100_000)
    deliver(asep, fare(citra, 9_000))
    deliver(asep, parcel(citra, 7_000, "prepaid"))
    _ = close_shift(asep, 109_000)
    expect amounts(balance(asep), "fees repayments payable") == [37_000, 0, 37_000]
  })
}

test "a balance is for its member or a cashier" {
  with_server(() => {
    Payday { citra, asep, .. } = payday()
    (clerk, path) = (hire("eka", "clerk"), "/balances/{id_of(asep)}")
    expect citra.get(path).body == balance(asep).body and clerk.get(path).status() == 404
    expect balance(clerk).int_at("payable") == 0 and clerk.get("/balances").status() == 403
    expect citra.get("/balances/nobody").status() == 404
  })
}

test "the list has those with a balance, oldest account first, a page at a time" {
  with_server(() => {
    citra = hire("citra", "cashier")
    [ujang, idle, budi, asep, last] = ["ujang", "idle", "budi", "asep", "last"].map(
      name => on_shift(name, 9_000)
    ) else panic("there are five")
    deliver(asep, parcel(citra, 3_000, "prepaid"))
    expect approve(citra, refused_purchase(citra, budi, 2_000)).status() == 200
    deliver(ujang, parcel(citra, 1_000, "prepaid"))
    for rider in [last, asep, idle, ujang] { _ = close_shift(rider, 9_000) }

    first = citra.get("/balances?limit=2")
    expect amounts(first, "balances.size balances.0.payable balances.1.payable")
      == [2, 1_000, 2_000]
    second = citra.get("/balances?limit=1&from={first.text_at("next")}")
    expect second.json_at("balances") == "[{balance(asep).body}]"
    expect second.json_at("next") == "null"
    expect citra.get("/balances?limit=2&from=zzz").body == first.body
  })
}
