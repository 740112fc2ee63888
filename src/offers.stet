// A rider asks for work, and takes or passes up what's offered.
import error
import json { Json }
import server/http { Later, Request, Response }
import server/jobs
import server/saved_state { Tx }
import server/verbs { Verbs }
import ./access { Member, Rider }
import ./dispatch { Ask, Candidate }
import ./inputs { NoInput, OnlyBody, optional_body }
import ./job { Job }
import ./order { Status }
import ./orders { OrderView }
import ./state { database, Shift, State }

pub fn add_routes(edit router: http.Router<Text>) {
  router.write("POST /shift/ask", ask)
  router.write("POST /jobs/:id/accept", accept)
  router.write("POST /jobs/:id/give-back", give_back)
  router.background(
    () => jobs.when_due(database, s => s.orders.times(it => it.offer_lapses), lapse)
  )
}

// So that one rider can't empty the queue.
const max_jobs = 10

// A rider who got no work counts as waiting for this long, so an app has to ask more often.
const patience = 1m

data Answer { offer: OrderView? }
Answer is Json { writes_null = true }

fn ask(rider: Rider, request: Request, _: NoInput) -> Response {
  database.write(request, rider.caller, (state, tx) => {
    http.json_of(200, Answer { offer: find_work(edit state, tx) })
  })
}

fn find_work(edit state: State, tx: Tx) -> OrderView? {
  now = tx.now
  var (shift_id, shift) = access.own_shift(state, tx.user_id)
  held = state.held_by(shift_id)
  if held.first_where(((_, order)) => order.stage is :offered(..)) is some((id, order)) {
    return orders.view(id, order)
  }

  if held.size >= max_jobs {
    fail error.conflict("Finish a job first.", code: "hands_full")
  }

  chosen = dispatch.choose(candidates(state, now), describe_ask(state, tx, shift_id, shift)) else {
    shift.last_turned_away = now
    state.shifts.put(shift_id, shift)
    return none
  }

  shift.last_turned_away = none
  order = state.orders.get(chosen.id) else panic("a candidate is a stored order")
  var job = Job { order_id: chosen.id, order, shift_id, shift }
  job.offer(now)
  state.save(job, now)
  orders.view(job.order_id, job.order)
}

// Other writers wait for this, so it reads each order in place, and doesn't copy its texts.
fn candidates(state: State, now: Moment) -> List<Candidate> {
  claim every found in result {
    state.orders.row(found.id) is some(order) and found.is_fare == (order.errand is :fare(_))
  }

  state.orders
    .all_with_key(it => it.status, Status.waiting.name)
    .map(row => row.read(order => Candidate {
      id: row.key(),
      to_front: order.errand.to_front(),
      is_fare: order.errand is :fare(_),
      is_cash_fare: order.errand is :fare(:cash),
      placed_at: order.placed_at,
      passed_by: order.passed_by(now),
    }))
}

fn describe_ask(state: State, tx: Tx, shift_id: Str, shift: Shift) -> Ask {
  // A request that seems to be in the future was made before the clock was set back.
  waiting = state.shifts.all_by(it => it.low_and_waiting).after(tx.now - patience).through(tx.now)
  low_riders = waiting
    .map(row => (row.key(), row.value().rider_id))
    .filter_map(((id, rider_id)) => {
      if access.may_ride(tx, rider_id) and not state.holds_fare(id) { some(rider_id) } else { none }
    })

  Ask {
    rider_id: shift.rider_id,
    free_cash: shift.pocket.free_cash(),
    holds_fare: state.holds_fare(shift_id),
    at: tx.now,
    low_riders,
  }
}

fn accept(rider: Rider, request: Request, id: Str, _: NoInput) -> Response {
  database.write(request, rider.caller, (state, tx) => {
    var job = access.own_job(state, tx.user_id, id)
    job.accept()
    state.save(job, tx.now)
    http.json_of(200, orders.view(id, job.order))
  })
}

type Yes = Bool where it, "must be true, or left out"

data GivingBack { nothing_bought: Yes? = none }
GivingBack is Json { null_is_none = false }

fn give_back(
  caller: Member,
  request: Request,
  id: Str,
  body: Later<GivingBack>,
  _: OnlyBody,
) -> Response {
  sent = optional_body(request, body) else GivingBack {}
  database.write(request, caller, (state, tx) => {
    // A recalled purchase ends just when its rider says that they bought nothing.
    claim if (old state).orders.row(id)?.stage is some(:recalled(shift_id)) {
      succeeds
        == (sent.nothing_bought == true
          and (old state).shifts.row(shift_id)?.rider_id == old tx.user_id)
    }

    var job = access.own_job(state, tx.user_id, id)
    job.give_back(tx.now, sent.nothing_bought == true)
    state.save(job, tx.now)
    http.json_of(200, orders.view(id, job.order))
  })
}

// An offer that isn't answered counts as given back.
fn lapse(edit state: State, edit tx: Tx, id: Str) {
  var job = state.job(id) else panic("an offer is part of a job")
  if job.order.stage is not :offered(..) { panic("only an offer has a time to lapse") }
  job.give_back(tx.now)
  state.save(job, tx.now)
}
