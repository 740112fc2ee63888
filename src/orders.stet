// The office's side of an order: entering it, following it, amending it and canceling it.
import error
import json { Json }
import server/http { Created, Reply, Request, Response }
import server/verbs { Verbs }
import ./access { Clerk }
import ./inputs { NoInput, OnlyBody, OnlyQuery }
import ./job { wrong_status }
import ./order { Address, Budget, Details, Errand, Order, Payment, Status, payment_for, status_of }
import ./paging { PageSize, default_page_size }
import ./pocket { Rupiah }
import ./state { database }

pub fn add_routes(edit router: http.Router<Text>) {
  router.write("POST /orders", place)
  router.read("GET /orders", list)
  router.read("GET /orders/:id", show)
  router.write("POST /orders/:id/amend", amend)
  router.write("POST /orders/:id/cancel", cancel)
}

pub type Kind = fare | parcel | purchase

pub data OrderView is Json {
  id: Text,
  kind: Kind,
  payment: Payment,
  fee: Int,
  budget: Int?,
  pickup: Text,
  dropoff: Text,
  details: Text,
  placed_at: Moment,
  status: Status,
  offer_lapses_at: Moment?,
  shift_id: Text?,
  paid: Int?,
  to_collect: Int?,
}

fn kind_and_budget(errand: Errand) -> (Kind, Budget?) {
  match errand {
    :fare(_) => (:fare, none)
    :parcel(_) => (:parcel, none)
    :purchase(most) => (:purchase, most)
  }
}

pub fn view(id: Str, order: Order) -> OrderView {
  (kind, budget) = kind_and_budget(order.errand)
  OrderView {
    id,
    kind,
    payment: payment_for(order.errand),
    fee: order.fee,
    budget,
    pickup: order.pickup,
    dropoff: order.dropoff,
    details: order.details,
    placed_at: order.placed_at,
    status: status_of(order.stage),
    offer_lapses_at: if order.stage is :offered(_, at) { at } else { none },
    shift_id: order.stage.shift_id(),
    paid: order.stage.paid(),
    to_collect: to_collect(order),
  }
}

// What the rider asks for at the door, if that's the job's next step.
fn to_collect(order: Order) -> Int? {
  match (order.stage, order.errand) {
    (:bought(_, paid), _) => paid + order.fee
    (:accepted(_), :fare(payment) | :parcel(payment)) => if payment is :cash {
      order.fee
    } else {
      0
    }
    else => none
  }
}

data NewOrder is Json {
  kind: Kind,
  payment: Payment = :cash,
  fee: Rupiah,
  budget: Budget?,
  pickup: Address,
  dropoff: Address,
  details: Details = "",
}

fn errand_of(kind: Kind, payment: Payment, budget: Budget?) -> Errand {
  claim if succeeds {
    match result {
      :fare(way) => kind is :fare and way == payment
      :parcel(way) => kind is :parcel and way == payment
      :purchase(most) => kind is :purchase and most == budget and payment is :cash
    }
  }

  match (kind, payment, budget) {
    (:fare, _, none) => :fare(payment)
    (:parcel, _, none) => :parcel(payment)
    (:purchase, :cash, some(most)) => :purchase(most)
    (:purchase, :prepaid, _) => fail invalid("payment", "must be cash for a purchase")
    (:purchase, _, none) => fail invalid("budget", "is needed for a purchase")
    (:fare | :parcel, _, some(_)) => fail invalid("budget", "is only for a purchase")
  }
}

fn invalid(field: Str, take problem: error.Sentence) -> error.Error {
  error.with_field(error.bad_request(problem), field)
}

// Each request for work looks through the waiting orders, so their number is limited.
const max_waiting = 10_000

fn place(clerk: Clerk, request: Request, new: NewOrder, _: OnlyBody) -> Response {
  errand = errand_of(new.kind, new.payment, new.budget)
  database.write(request, clerk.caller, (state, tx) => {
    // The order that's saved has the terms that were sent.
    claim every id: Text {
      if (old state).orders.row(id) is none and state.orders.row(id) is some(order) {
        order.fee == new.fee and order.errand == errand
      }
    }

    if state.orders.count_by(it => it.status, Status.waiting.name) >= max_waiting {
      fail error.conflict("Too many orders are waiting for a rider.", code: "queue_full")
    }

    id = tx.new_id()
    order = Order {
      errand,
      fee: new.fee,
      pickup: new.pickup,
      dropoff: new.dropoff,
      details: new.details,
      placed_at: tx.now,
    }

    state.orders.insert(id, order)
    Created(view(id, order)).respond()
  })
}

data Wanted is http.Query {
  status: Status = :waiting,
  from: Text = "",
  limit: PageSize = default_page_size,
}

data OrderList { orders: List<OrderView>, next: Text? }
OrderList is Json { writes_null = true }

// The newest comes first.
fn list(_: Clerk, request: Request, wanted: Wanted, _: OnlyQuery<Wanted>) -> OrderList {
  database.read(request, state => {
    rows = state.orders.all_with_key(it => it.status, wanted.status.name).reversed()
    page = rows.page(wanted.from, wanted.limit, (id, order) => view(id, order))
    OrderList { orders: page.items, next: page.next }
  })
}

fn show(_: Clerk, request: Request, id: Str, _: NoInput) -> OrderView {
  database.read(request, state => view(id, error.found(state.orders.get(id))))
}

// A field that's left out stays as it is.
data Amendment {
  fee: Rupiah? = none,
  budget: Budget? = none,
  payment: Payment? = none,
  pickup: Address? = none,
  dropoff: Address? = none,
  details: Details? = none,
}

Amendment is Json { null_is_none = false }

fn Amendment.applied_to(self, order: Order) -> Order {
  (kind, budget) = kind_and_budget(order.errand)
  Order {
    ..order,
    errand: errand_of(kind, @payment else payment_for(order.errand), @budget else budget),
    fee: @fee else order.fee,
    pickup: @pickup else order.pickup,
    dropoff: @dropoff else order.dropoff,
    details: @details else order.details,
  }
}

fn amend(clerk: Clerk, request: Request, id: Str, sent: Amendment, _: OnlyBody) -> Response {
  if sent == Amendment {} { fail error.bad_request("Send at least one field to change.") }
  database.write(request, clerk.caller, (state, _) => {
    claim succeeds == ((old state).orders.row(id) is some(order) and may_amend(order, sent))
    claim if succeeds and (old state).orders.row(id) is some(earlier) {
      state.orders.row(id) is some(saved) and is_amended(earlier, sent, saved)
    }

    // It changes no other order and no shift, and a refusal leaves this order alone too.
    claim every other: Text {
      if fails or other != id { state.orders.row(other) == (old state).orders.row(other) }
    }

    claim identical(state.shifts, old state.shifts)

    was = error.found(state.orders.get(id))
    if was.stage is not :waiting | :offered(..) { fail wrong_status(was) }
    order = sent.applied_to(was)

    // A rider accepts the terms that they were offered, and has already committed that budget.
    if was.stage is :offered(..) and (order.fee != was.fee or order.errand != was.errand) {
      fail error.conflict(
        "The fee, budget and payment can't change while a rider has the offer.",
        code: "wrong_status",
      )
    }

    // This can't happen, since no shift closes over an offer. But a proof starts from any rows at
    // all, so it needs this test to show that "only an open shift has jobs" is kept.
    if state.job(id)?.shift.closing is not none { panic("only an open shift has an offer") }

    state.orders.put(id, order)
    http.json_of(200, view(id, order))
  })
}

// Only a purchase has a budget, and it's paid in cash. An offer's terms can only be sent as they
// are.
spec fn may_amend(order: Order, sent: Amendment) -> Bool {
  suits_kind = if order.errand is :purchase(_) {
    sent.payment is not some(:prepaid)
  } else {
    sent.budget is none
  }

  suits_kind and match order.stage {
    :waiting => true
    :offered(..) => (sent.fee is none or sent.fee == order.fee) and match order.errand {
      :purchase(budget) => sent.budget is none or sent.budget == budget
      :fare(payment) | :parcel(payment) => sent.payment is none or sent.payment == payment
    }
    else => false
  }
}

// Whether `now` has each field that was sent, and is otherwise as it was.
spec fn is_amended(was: Order, sent: Amendment, now: Order) -> Bool {
  has_errand = match (was.errand, now.errand) {
    (:fare(before), :fare(after)) | (:parcel(before), :parcel(after)) =>
      after == (sent.payment else before)
    (:purchase(before), :purchase(after)) => after == (sent.budget else before)
    else => false
  }

  has_errand
    and now.fee == (sent.fee else was.fee)
    and now.pickup == (sent.pickup else was.pickup)
    and now.dropoff == (sent.dropoff else was.dropoff)
    and now.details == (sent.details else was.details)
    and now.placed_at == was.placed_at
    and now.stage == was.stage
    and now.passes == was.passes
}

fn cancel(clerk: Clerk, request: Request, id: Str, _: NoInput) -> Response {
  database.write(request, clerk.caller, (state, tx) => {
    // A purchase that has been paid for can be canceled, and is then owed in full.
    claim if (old state).orders.row(id)?.stage is some(:bought(_, paid)) {
      succeeds and state.repayments.row(id)?.amount == paid
    }

    var order = error.found(state.orders.get(id))
    if state.job(id) is some(found) {
      var job = found
      job.cancel()
      state.save(job, tx.now)
      return http.json_of(200, view(id, job.order))
    }

    if order.stage is not :waiting { fail wrong_status(order) }
    order.stage = :canceled
    state.orders.put(id, order)
    http.json_of(200, view(id, order))
  })
}
