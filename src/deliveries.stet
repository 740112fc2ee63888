// What a rider reports about a job that they've accepted.
import json { Json }
import server/http { Request, Response }
import server/verbs { Verbs }
import ./access { Member }
import ./inputs { NoInput, OnlyBody }
import ./order { payment_for }
import ./orders
import ./pocket { Rupiah }
import ./repayments { check_status }
import ./state { database, State }

pub fn add_routes(edit router: http.Router<Text>) {
  router.write("POST /jobs/:id/buy", buy)
  router.write("POST /jobs/:id/correct-bill", correct_bill)
  router.write("POST /jobs/:id/deliver", deliver)
  router.write("POST /jobs/:id/refuse", refuse)
}

// A bill over the budget may be a typing mistake, so the rider has to say that they mean it.
data Bill is Json { paid: Rupiah, over_budget: Bool = false }

fn buy(caller: Member, request: Request, id: Str, bill: Bill, _: OnlyBody) -> Response {
  database.write(request, caller, (state, tx) => {
    // The bill that's saved is the one that was sent.
    claim if succeeds {
      state.orders.row(id) is some(order) and order.stage.paid() == bill.paid
    }

    claim succeeds == may_report(old state, old tx.user_id, id, bill.paid, bill.over_budget)

    var job = access.own_job(state, tx.user_id, id)
    job.buy(bill.paid, bill.over_budget)
    state.save(job, tx.now)
    state.record(edit tx, job.shift_id, :fronted, -bill.paid, order_id: id)
    http.json_of(200, orders.view(id, job.order))
  })
}

// A rider may report the bill for a purchase that they've accepted, even if it has since been
// recalled.
spec fn may_report(
  state: State,
  rider_id: Str,
  order_id: Str,
  paid: Int,
  over_budget: Bool,
) -> Bool {
  order = state.orders.row(order_id) else return false
  order.stage is :accepted(shift_id) | :recalled(shift_id)
    and state.shifts.row(shift_id) is some(shift)
    and shift.rider_id == rider_id
    and order.errand is :purchase(budget)
    and (paid <= budget or over_budget)
    and paid <= budget + shift.pocket.cash - shift.pocket.committed
}

fn correct_bill(caller: Member, request: Request, id: Str, bill: Bill, _: OnlyBody) -> Response {
  database.write(request, caller, (state, tx) => {
    // The bill that's saved is the last one that was sent.
    claim if succeeds {
      state.orders.row(id) is some(order) and order.stage.paid() == bill.paid
    }

    claim succeeds == may_correct(old state, old tx.user_id, id, bill.paid, bill.over_budget)

    // Once its shift has closed, a correction moves no cash, in that shift or any other.
    claim if (old state).orders.row(id)?.stage is some(:abandoned(shift_id, _, _))
        and (old state).shifts.row(shift_id)?.closing is not none {
      identical(state.shifts, old state.shifts) and identical(state.entries, old state.entries)
    }

    var job = access.own_job(state, tx.user_id, id)
    if job.order.stage is :abandoned(..) {
      check_status(access.own_repayment(state, tx.user_id, id), :pending)
    }

    if job.shift.closing is none {
      increase = job.correct_bill(bill.paid, bill.over_budget)
      if increase != 0 {
        state.record(edit tx, job.shift_id, :fronted, -increase, order_id: id)
      }
    } else {
      job.correct_bill_after_closing(bill.paid, bill.over_budget)
    }

    state.save_correction(job)
    http.json_of(200, orders.view(id, job.order))
  })
}

// A rider may correct a bill until it's collected or its repayment is approved. An increase has to
// fit in their free cash, unless its shift has closed.
spec fn may_correct(
  state: State,
  rider_id: Str,
  order_id: Str,
  paid: Int,
  over_budget: Bool,
) -> Bool {
  order = state.orders.row(order_id) else return false
  is_pending = state.repayments.row(order_id) is some(repayment)
    and repayment.rider_id == rider_id
    and repayment.approval is none
    and repayment.receipt is none
  order.stage is :bought(shift_id, wrong) | :abandoned(shift_id, wrong, _)
    and state.shifts.row(shift_id) is some(shift)
    and shift.rider_id == rider_id
    and (if order.stage is :bought(..) { shift.closing is none } else { is_pending })
    and (paid <= order.errand.to_front() or over_budget)
    and (shift.closing is not none or paid <= wrong + shift.pocket.cash - shift.pocket.committed)
}

fn deliver(caller: Member, request: Request, id: Str, _: NoInput) -> Response {
  database.write(request, caller, (state, tx) => {
    var job = access.own_job(state, tx.user_id, id)
    job.deliver()
    state.save(job, tx.now)
    if job.order.stage.paid() is some(paid) {
      state.record(edit tx, job.shift_id, :bill_collected, paid, order_id: id)
    }

    if payment_for(job.order.errand) is :cash {
      state.record(edit tx, job.shift_id, :fee_collected, job.order.fee, order_id: id)
    }

    http.json_of(200, orders.view(id, job.order))
  })
}

fn refuse(caller: Member, request: Request, id: Str, _: NoInput) -> Response {
  database.write(request, caller, (state, tx) => {
    // A purchase that the rider has paid for can be reported as refused, and is then owed in full.
    claim if (old state).orders.row(id)?.stage is some(:bought(shift_id, paid))
        and (old state).shifts.row(shift_id)?.rider_id == tx.user_id {
      succeeds and state.repayments.row(id)?.amount == paid
    }

    var job = access.own_job(state, tx.user_id, id)
    job.refuse()
    state.save(job, tx.now)
    http.json_of(200, orders.view(id, job.order))
  })
}
