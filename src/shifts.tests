import server/scenarios { kill, start }
import ./scenes { hire, open_shift, refusal, with_server }

with scenarios

test "a rider has one shift at a time, which survives a crash" {
  with_server(() => {
    asep = hire("asep", "rider")
    expect open_shift(asep, 150_000).int_at("cash") == 150_000
    kill()
    start([])
    expect refusal(open_shift(asep, 1)) == "409 shift_open"
  })
}

test "starting cash is a whole number of rupiah, from none to a billion" {
  with_server(() => {
    asep = hire("asep", "rider")
    expect open_shift(asep, -1).status() == 400
    expect open_shift(asep, 1_000_000_001).status() == 400
    expect asep.post("/shift", `{"starting_cash":0.5}`).status() == 400
    expect open_shift(asep, 0).status() == 201
  })
}
