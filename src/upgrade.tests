// before_payouts/ is a data folder that the last version without payouts wrote in a scene. It has
// the day in `scenes.payday`. Asep has since opened a second shift with 55,000, and has delivered a
// prepaid parcel for 7,000.
import server/scenarios { kill, start }
import ./main
import ./scenes { amounts, balance, close_shift, new_session }

with scenarios

const snapshot: [u8] = embed "before_payouts/state.0"
const journal: [u8] = embed "before_payouts/state.1"

test "fees that an earlier version settled don't count, and an open shift's count in full" {
  scenarios.run(main.main, files: [("data/state.0", snapshot), ("data/state.1", journal)], () => {
    (citra, asep) = (new_session("citra"), new_session("asep"))
    expect amounts(balance(asep), "fees payable") == [0, 45_000]
    settlement = citra.get("/settlements/{citra.get("/settlements").text_at("settlements.0.id")}")
    expect amounts(settlement, "expected_cash difference prepaid_fees owed_at_closing fees_paid")
      == [55_000, 0, 30_000, 45_000, 0]

    _ = close_shift(asep, 55_000)
    expect amounts(balance(asep), "fees payable") == [7_000, 52_000]
    kill()
    start([])
    expect amounts(balance(asep), "fees payable") == [7_000, 52_000]
  })
}
