// A rider's shift, and the cash that they declare.
import error
import json { Json }
import server/http { Created, Reply, Request, Response }
import server/verbs { Verbs }
import ./access { Rider }
import ./pocket { Pocket, Rupiah }
import ./state { database, Shift }

pub fn add_routes(edit router: http.Router<Text>) { router.write("POST /shift", open) }

data ShiftView is Json { id: Text, opened_at: Moment, cash: Int }

data Opening is Json { starting_cash: Rupiah }

fn open(rider: Rider, request: Request, opening: Opening) -> Response {
  database.write(request, rider.caller, (state, tx) => {
    id = tx.new_id()
    shift = Shift { rider_id: tx.user_id, opened_at: tx.now, pocket: Pocket(opening.starting_cash) }
    if state.shifts.has_conflict(id, shift) {
      fail error.conflict("You already have an open shift.", code: "shift_open")
    }

    state.shifts.insert(id, shift)
    Created(ShiftView { id, opened_at: shift.opened_at, cash: shift.pocket.cash }).respond()
  })
}
