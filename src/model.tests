// Runs generated days on the server and on a plain model of README.md's rules, and compares them
// after every step. The model calls none of the server's code.
import json
import server/scenarios { Reply, TestClient, wait }
import ./scenes {
  amend, approve, balance, cancel, close_shift, correct_bill, fare, give_back_unbought, hire, id_of,
  offered, on_shift, open_shift, over_budget, parcel, pay, pay_shop, purchase, receive,
  receive_payout, refusal, restart, step, with_server,
}

with scenarios

type Who = asep | budi
type Kind = cash_fare | prepaid_fare | parcel | prepaid_parcel | small_purchase | large_purchase
type Pick = Int where 0 <= it <= 2

// How far the true bill is from the one that was reported.
table Slip    | increase: Int {
  too_high    | -7_000
  right       | 0
  too_low     | 1
  far_too_low | 15_000
}

// What a clerk asks for. Not every order can have each of these.
type Change = fee(Pick) | budget(Pick) | cash | prepaid | details

// `work` takes a rider one step further, so that days get past their first offer.
type Action =
  | place(Kind)
  | ask(Who)
  | work(Who, Pick)
  | correct(who: Who, pick: Pick, slip: Slip, has_flag: Bool)
  | give_back(who: Who, pick: Pick, says_unbought: Bool)
  | refuse(Who, Pick)
  | amend(Pick, Change)
  | cancel(Pick)
  | repay(Who)
  | pay_fees(Who)
  | buy_fuel(Who)
  | settle(Who)
  | minute_passes
  | crash

data Order {
  id: Text,
  kind: Kind,
  budget: Int,
  fee: Int,
  minute: Int,
  status: Text = "waiting",
  rider: Who? = none,
  paid: Int = 0,
  first_owed: Int? = none,
  is_settled: Bool = false,
  passes: List<(Who, Int)> = [],
}

data Rider {
  client: TestClient,
  cash: Int,
  lost: Int = 0,
  prepaid_fees: Int = 0,
  payable_fees: Int = 0,
  is_waiting: Bool = false,
}

data Day { office: TestClient, riders: List<Rider>, orders: List<Order> = [], minute: Int = 0 }

const fee = 12_345

// The positions of the rider's orders that have one of these statuses.
fn Day.with_status(self, who: Who, statuses: [Str]) -> List<Int> {
  List
    .filled_by(@orders.size, at => at)
    .filter(at => @orders[at].rider == who and statuses.has(@orders[at].status))
}

fn Day.jobs(self, who: Who) -> List<Int> {
  @with_status(who, ["offered", "accepted", "recalled", "bought"])
}

fn Day.free_cash(self, who: Who) -> Int {
  unbought = @with_status(who, ["offered", "accepted", "recalled"])
  @riders[Int(who)].cash - unbought.sum(at => @orders[at].budget)
}

fn Day.owed(self, who: Who) -> Int { @with_status(who, ["abandoned"]).sum(at => @orders[at].paid) }

fn Day.has_passed(self, who: Who, at: Int) -> Bool {
  @orders[at].passes.any(((by, minute)) => by == who and @minute - minute < 10)
}

fn Day.is_fare(self, at: Int) -> Bool { @orders[at].kind is :cash_fare | :prepaid_fare }

fn Day.has_room(self, who: Who, at: Int) -> Bool {
  not (@is_fare(at) and @jobs(who).any(held => @is_fare(held)))
}

fn Day.is_wanted(self, at: Int) -> Bool {
  Who.all.any(who => {
    @riders[Int(who)].is_waiting
      and @free_cash(who) < 50_000
      and not @has_passed(who, at)
      and @has_room(who, at)
  })
}

fn Day.next_offer(self, who: Who) -> Int? {
  open = List.filled_by(@orders.size, at => at).filter(at => {
    order = @orders[at]
    order.status == "waiting"
      and order.budget <= @free_cash(who)
      and not @has_passed(who, at)
      and @has_room(who, at)
  })

  if @free_cash(who) < 50_000 {
    return open.first_where(at => @orders[at].kind == :cash_fare) else open.first()
  }

  in_turn = open.filter(at => @orders[at].kind != :cash_fare or @minute - @orders[at].minute >= 2)
  in_turn.first() else open.first_where(at => not @is_wanted(at))
}

fn Day.place(edit self, kind: Kind) {
  (id, budget) = match kind {
    :cash_fare => (fare(@office, fee), 0)
    :prepaid_fare => (fare(@office, fee, "prepaid"), 0)
    :parcel => (parcel(@office, fee), 0)
    :prepaid_parcel => (parcel(@office, fee, "prepaid"), 0)
    :small_purchase => (purchase(@office, 20_000, fee), 20_000)
    :large_purchase => (purchase(@office, 60_000, fee), 60_000)
  }

  @orders.push(Order { id, kind, budget, fee, minute: @minute })
}

fn Day.ask(edit self, who: Who) {
  pending = @with_status(who, ["offered"]).first()
  if pending is none and @jobs(who).size == 10 { return }
  chosen = pending else @next_offer(who)
  @riders[Int(who)].is_waiting = chosen is none
  expect offered(@riders[Int(who)].client) == (chosen.map(at => copy @orders[at].id) else "nothing")
  if chosen is some(at) {
    @orders[at].status = "offered"
    @orders[at].rider = who
  }
}

// Moves an order to `status`, which the server has to agree with. "" means that it has to refuse.
fn Day.move(edit self, at: Int, reply: Reply, status: Str) {
  if status == "" {
    expect reply.status() == 409
    return
  }

  expect reply.text_at("status") == status
  edit order = @orders[at]
  order.status = status
  who = order.rider else return
  if status == "abandoned" {
    @riders[Int(who)].lost += order.paid
    order.first_owed = order.paid
  }

  if status == "waiting" { order.passes.push((who, @minute)) }
}

fn Day.work(edit self, who: Who, pick: Pick) {
  at = choose(@jobs(who), pick) else return @ask(who)
  (order, client) = (copy @orders[at], copy @riders[Int(who)].client)
  if order.status == "offered" {
    return @move(at, step(client, order.id, "accept"), "accepted")
  }

  if order.budget > 0 and order.status != "bought" {
    paid = order.budget - pick
    @orders[at].paid = paid
    @riders[Int(who)].cash -= paid
    next = if order.status == "recalled" { "abandoned" } else { "bought" }
    return @move(at, pay_shop(client, order.id, paid), next)
  }

  if order.kind is :prepaid_fare | :prepaid_parcel {
    @riders[Int(who)].prepaid_fees += order.fee
  } else {
    @riders[Int(who)].cash += order.paid + order.fee
  }

  @move(at, step(client, order.id, "deliver"), "delivered")
}

fn choose(positions: [Int], pick: Pick) -> Int? {
  if positions.is_empty() { none } else { positions[pick % positions.size] }
}

fn Day.correct(edit self, who: Who, pick: Pick, slip: Slip, has_flag: Bool) {
  at = choose(@with_status(who, ["bought", "abandoned", "repaid", "delivered"]), pick) else return
  (order, client) = (copy @orders[at], copy @riders[Int(who)].client)
  paid = max(order.paid + slip.increase, 0)
  reply = if has_flag {
    over_budget(client, order.id, "correct-bill", paid)
  } else {
    correct_bill(client, order.id, paid)
  }

  if not ["bought", "abandoned"].has(order.status) {
    expect refusal(reply) == "409 wrong_status"
  } else if paid > order.budget and not has_flag {
    expect refusal(reply) == "409 over_budget"
  } else if paid - order.paid > @free_cash(who) and not order.is_settled {
    expect refusal(reply) == "409 not_enough_cash"
  } else {
    expect reply.int_at("paid") == paid and reply.text_at("status") == order.status
    @orders[at].paid = paid
    if order.is_settled { return }
    @riders[Int(who)].cash -= paid - order.paid
    if order.status == "abandoned" { @riders[Int(who)].lost += paid - order.paid }
  }
}

fn Day.give_back(edit self, who: Who, pick: Pick, says_unbought: Bool) {
  at = choose(@jobs(who), pick) else return
  (id, client) = (copy @orders[at].id, copy @riders[Int(who)].client)
  reply = if says_unbought { give_back_unbought(client, id) } else { step(client, id, "give-back") }
  @move(at, reply, match @orders[at].status {
    "offered" | "accepted" => "waiting"
    "recalled" if says_unbought => "canceled"
    else => ""
  })
}

fn Day.refuse(edit self, who: Who, pick: Pick) {
  at = choose(@jobs(who), pick) else return
  @move(at, step(@riders[Int(who)].client, @orders[at].id, "refuse"), match @orders[at].status {
    "bought" => "abandoned"
    "accepted" if @orders[at].budget == 0 => "refused"
    else => ""
  })
}

table paid_in(kind: Kind, is_cash: Bool) -> Kind {
  :cash_fare or :prepaid_fare | true  => :cash_fare
  :cash_fare or :prepaid_fare | false => :prepaid_fare
  :parcel or :prepaid_parcel  | true  => :parcel
  :parcel or :prepaid_parcel  | false => :prepaid_parcel
  _                           | _     => kind
}

fn Day.amend(edit self, pick: Pick, change: Change) {
  all = List.filled_by(@orders.size, at => at)
  in_reach = all.filter(at => ["waiting", "offered", "accepted"].has(@orders[at].status))
  at = choose(in_reach + all, pick) else return
  was = copy @orders[at]
  var order = copy was
  fields = match change {
    :fee(steps) => {
      order.fee = fee * steps
      json.object().put("fee", order.fee)
    }
    :budget(steps) => {
      order.budget = 20_000 + 40_000 * steps
      json.object().put("budget", order.budget)
    }
    :cash | :prepaid => {
      order.kind = paid_in(was.kind, is_cash: change is :cash)
      json.object().put("payment", if change is :cash { "cash" } else { "prepaid" })
    }
    :details => json.object().put("details", "ring twice")
  }

  reply = amend(@office, was.id, fields.finish())
  is_invalid = if was.budget > 0 { change is :prepaid } else { change is :budget(_) }
  if not ["waiting", "offered"].has(was.status) {
    expect refusal(reply) == "409 wrong_status"
  } else if is_invalid {
    expect reply.status() == 400
  } else if was.status == "offered" and order != was {
    expect refusal(reply) == "409 wrong_status"
  } else {
    expect reply.text_at("status") == was.status and reply.int_at("fee") == order.fee
    @orders[at] = order
  }
}

fn Day.cancel(edit self, pick: Pick) {
  at = choose(@jobs(:asep) + @jobs(:budi) + List.filled_by(@orders.size, at => at), pick)
    else return
  @move(at, cancel(@office, @orders[at].id), match @orders[at].status {
    "bought" => "abandoned"
    "accepted" if @orders[at].budget > 0 => "recalled"
    "waiting" | "offered" | "accepted" => "canceled"
    else => ""
  })
}

fn Day.repay(edit self, who: Who) {
  at = @with_status(who, ["abandoned"]).first() else return
  edit order = @orders[at]
  edit rider = @riders[Int(who)]
  expect approve(@office, order.id).int_at("amount") == order.paid
  expect receive(rider.client, order.id).status() == 200
  order.status = "repaid"
  rider.cash += order.paid
}

// payout_model.tests has the other kinds of payout.
fn Day.pay_fees(edit self, who: Who) {
  edit rider = @riders[Int(who)]
  if rider.payable_fees == 0 { return }
  id = pay(@office, id_of(rider.client), rider.payable_fees).text_at("id")
  expect receive_payout(rider.client, id).status() == 200
  rider.cash += replace(edit rider.payable_fees, 0)
}

fn Day.buy_fuel(edit self, who: Who) {
  reply = @riders[Int(who)].client.post("/shift/spend-cash", `{"amount":10000}`)
  expect reply.status() == if @free_cash(who) >= 10_000 { 200 } else { 409 }
  if reply.status() == 200 { @riders[Int(who)].cash -= 10_000 }
}

// The rider counts 500 too little, and starts another shift with what they counted.
fn Day.settle(edit self, who: Who) {
  rider = copy @riders[Int(who)]
  counted = max(rider.cash - 500, 0)
  reply = close_shift(rider.client, counted)
  if not @jobs(who).is_empty() {
    expect reply.status() == 409
    return
  }

  expect reply.int_at("difference") == counted - rider.cash and reply.int_at("lost") == rider.lost
  expect reply.int_at("owed_at_closing") == @owed(who)
  for at in @with_status(who, ["abandoned"]) { @orders[at].is_settled = true }
  expect open_shift(rider.client, counted).status() == 201
  payable_fees = rider.payable_fees + rider.prepaid_fees
  expect balance(rider.client).int_at("fees") == payable_fees
  @riders[Int(who)] = Rider { client: rider.client, cash: counted, payable_fees }
}

// A little over a minute, so that no request falls right on a deadline.
fn Day.let_minute_pass(edit self) {
  wait(63s)
  @minute += 1
  for who in Who.all {
    @riders[Int(who)].is_waiting = false
    for at in @with_status(who, ["offered"]) {
      @orders[at].status = "waiting"
      @orders[at].passes.push((who, @minute))
    }
  }
}

fn Day.take_action(edit self, action: Action) {
  match action {
    :place(kind) => @place(kind)
    :ask(who) => @ask(who)
    :work(who, pick) => @work(who, pick)
    :correct(who, pick, slip, has_flag) => @correct(who, pick, slip, has_flag)
    :give_back(who, pick, says_unbought) => @give_back(who, pick, says_unbought)
    :refuse(who, pick) => @refuse(who, pick)
    :amend(pick, change) => @amend(pick, change)
    :cancel(pick) => @cancel(pick)
    :repay(who) => @repay(who)
    :pay_fees(who) => @pay_fees(who)
    :buy_fuel(who) => @buy_fuel(who)
    :settle(who) => @settle(who)
    :minute_passes => @let_minute_pass()
    :crash => restart()
  }

  for who in Who.all {
    rider = @riders[Int(who)]
    shift = rider.client.get("/shift")
    expect shift.int_at("cash") == rider.cash and shift.int_at("free_cash") == @free_cash(who)
    expect shift.int_at("jobs.size") == @jobs(who).size
    listed = rider.client.get("/me/repayments")
    expect listed.int_at("owed") == @owed(who)
    for i, at in @with_status(who, ["abandoned", "repaid"]).reversed() {
      expect listed.int_at("repayments.{i}.amount") == @orders[at].paid
      expect listed.int_at("repayments.{i}.first_amount") == @orders[at].first_owed
    }
  }
}

// Each round has a rider work as well, since most of a real day is that.
data Round { action: Action, worker: Who, pick: Pick }

test "the server agrees with a plain model" (queue: [Kind; 4], rounds: [Round; 20]) {
  set_time_limit(5m)
  with_server(() => {
    riders = [("asep", 80_000), ("budi", 30_000)].map(((name, cash)) => {
      Rider { client: on_shift(name, cash), cash }
    })

    var day = Day { office: hire("citra", "cashier"), riders }
    for kind in queue { day.place(kind) }
    for round in rounds {
      day.take_action(round.action)
      day.take_action(:work(round.worker, round.pick))
    }
  })
}
