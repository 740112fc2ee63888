import server/scenarios
import ./scenes {
  cancel, cash_book, fare, hire, offered, on_shift, parcel, pay_shop, purchase, refusal, step,
  take_job, with_server,
}

with scenarios

test "a purchase is fronted at the shop, and collected with its fee at the door" {
  with_server(() => {
    (dewi, asep) = (hire("dewi", "clerk"), on_shift("asep", 100_000))
    lunch = purchase(dewi, 70_000, fee: 9_000)
    expect offered(asep) == lunch
    expect refusal(pay_shop(asep, lunch, 62_500)) == "409 wrong_status"
    _ = step(asep, lunch, "accept")
    expect refusal(step(asep, lunch, "deliver")) == "409 wrong_status"
    expect refusal(pay_shop(asep, lunch, 70_001)) == "409 over_budget"

    expect pay_shop(asep, lunch, 62_500).int_at("to_collect") == 71_500
    on_the_way = asep.get("/shift")
    expect on_the_way.int_at("cash") == 37_500 and on_the_way.int_at("committed") == 0
    expect refusal(pay_shop(asep, lunch, 62_500)) == "409 wrong_status"
    expect refusal(step(asep, lunch, "give-back")) == "409 wrong_status"

    expect step(asep, lunch, "deliver").text_at("status") == "delivered"
    expect refusal(step(asep, lunch, "deliver")) == "409 wrong_status"
    expect refusal(cancel(dewi, lunch)) == "409 wrong_status"
    shift = asep.get("/shift")
    expect shift.int_at("cash") == 109_000 and shift.int_at("jobs.size") == 0
    expect cash_book(asep, shift.text_at("id"))
      == ["starting_cash 100000", "fronted -62500", "bill_collected 62500", "fee_collected 9000"]
  })
}

test "a cash fee goes in the pocket, and a prepaid one doesn't" {
  with_server(() => {
    (dewi, asep) = (hire("dewi", "clerk"), on_shift("asep", 0))
    for id in [
      fare(dewi, 1_000),
      parcel(dewi, 200),
      fare(dewi, 30, "prepaid"),
      parcel(dewi, 4, "prepaid"),
    ] {
      take_job(asep, id)
      expect refusal(pay_shop(asep, id, 0)) == "409 not_a_purchase"
      expect step(asep, id, "deliver").status() == 200
    }

    expect asep.get("/shift").int_at("cash") == 1_200
  })
}

test "a cash fare lifts a rider who is low to where they can take a purchase" {
  with_server(() => {
    (dewi, asep) = (hire("dewi", "clerk"), on_shift("asep", 40_000))
    (lunch, ride) = (purchase(dewi, 60_000), fare(dewi, 20_000))
    take_job(asep, ride)
    expect offered(asep) == "nothing"  // The fare hasn't been paid yet.
    _ = step(asep, ride, "deliver")
    expect offered(asep) == lunch
  })
}
