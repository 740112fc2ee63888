// What a rider reports about a job that they've accepted.
import json { Json }
import server/http { Request, Response }
import server/verbs { Verbs }
import ./access { Member }
import ./order { payment_for }
import ./orders
import ./pocket { Rupiah }
import ./state { database }

pub fn add_routes(edit router: http.Router<Text>) {
  router.write("POST /jobs/:id/buy", buy)
  router.write("POST /jobs/:id/deliver", deliver)
  router.write("POST /jobs/:id/refuse", refuse)
}

data Bill is Json { paid: Rupiah }

fn buy(caller: Member, request: Request, id: Str, bill: Bill) -> Response {
  database.write(request, caller, (state, tx) => {
    var job = access.own_job(state, tx.user_id, id)
    job.buy(bill.paid)
    state.save(job, tx.now)
    state.record(edit tx, job.shift_id, :fronted, -bill.paid, order_id: id)
    http.json_of(200, orders.view(id, job.order))
  })
}

fn deliver(caller: Member, request: Request, id: Str) -> Response {
  database.write(request, caller, (state, tx) => {
    var job = access.own_job(state, tx.user_id, id)
    job.deliver()
    state.save(job, tx.now)
    if job.order.stage.paid() is some(paid) {
      state.record(edit tx, job.shift_id, :bill_collected, paid, order_id: id)
    }

    if payment_for(job.order.errand) is :cash {
      state.record(edit tx, job.shift_id, :fee_collected, job.order.fee, order_id: id)
    }

    http.json_of(200, orders.view(id, job.order))
  })
}

fn refuse(caller: Member, request: Request, id: Str) -> Response {
  database.write(request, caller, (state, tx) => {
    var job = access.own_job(state, tx.user_id, id)
    job.refuse()
    state.save(job, tx.now)
    http.json_of(200, orders.view(id, job.order))
  })
}
