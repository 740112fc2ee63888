// before_payouts/ is a data folder that the last version without payouts wrote in a scene. It has
// the day in `scenes.payday`. Asep has since opened a second shift with 55,000, and has delivered a
// prepaid parcel for 7,000.
import server/scenarios
import ./main
import ./scenes {
  amounts, balance, close_shift, correct_bill, new_session, open_shift, refused_purchase, restart,
}

with scenarios

const snapshot: [u8] = embed "before_payouts/state.0"
const journal: [u8] = embed "before_payouts/state.1"

test "fees that an earlier version settled don't count, and an open shift's count in full" {
  scenarios.run(main.main, files: [("data/state.0", snapshot), ("data/state.1", journal)], () => {
    (citra, asep) = (new_session("citra"), new_session("asep"))
    expect amounts(balance(asep), "fees payable") == [0, 45_000]
    expect asep.get("/me/repayments").int_at("repayments.0.first_amount") == 45_000
    settlement = citra.get("/settlements/{citra.get("/settlements").text_at("settlements.0.id")}")
    expect amounts(settlement, "expected_cash difference prepaid_fees owed_at_closing fees_paid")
      == [55_000, 0, 30_000, 45_000, 0]

    _ = close_shift(asep, 55_000)
    expect amounts(balance(asep), "fees payable") == [7_000, 52_000]
    restart()
    expect amounts(balance(asep), "fees payable") == [7_000, 52_000]
  })
}

// before_first_amount/ is from the last version without `first_amount`. Budi opened with 100,000,
// reported 0 for a purchase that Citra then canceled, corrected it to 70,000, and closed with
// 37,500.
const v1_snapshot: [u8] = embed "before_first_amount/state.0"
const v1_journal: [u8] = embed "before_first_amount/state.1"

test "a repayment that an earlier version saved starts with its amount at the upgrade" {
  files = [("data/state.0", v1_snapshot), ("data/state.1", v1_journal)]
  scenarios.run(main.main, files: files, () => {
    (budi, fields) = (new_session("budi"), "repayments.0.amount repayments.0.first_amount")
    listed = budi.get("/me/repayments")
    expect amounts(listed, fields) == [70_000, 70_000]

    _ = correct_bill(budi, listed.text_at("repayments.0.id"), 62_500)
    restart()
    expect amounts(budi.get("/me/repayments"), fields) == [62_500, 70_000]
  })
}

test "a `next` that an earlier version gave out still leads to the next page of repayments" {
  files = [("data/state.0", v1_snapshot), ("data/state.1", v1_journal)]
  scenarios.run(main.main, files: files, () => {
    (citra, budi) = (new_session("citra"), new_session("budi"))
    _ = open_shift(budi, 37_500)
    second = refused_purchase(citra, budi, 1_000)
    next = "Js4rGDA2NjhhMTNlMGEwN2EwODc1M2M0ZTRmMWYxZWYzNzk1"
    expect citra.get("/repayments?limit=1").text_at("next") == next
    expect citra.get("/repayments?from={next}").text_at("repayments.0.id") == second
  })
}
