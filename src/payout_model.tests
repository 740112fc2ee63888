// Pays one rider in generated ways, and compares the server with a plain model of README.md's rules
// after every step. The model calls none of the server's code.
import json
import server/scenarios { Reply, TestClient }
import ./scenes {
  amounts, approve, close_shift, deliver, hire, id_of, on_shift, open_shift, owed, parcel, pay,
  receive, receive_payout, refusal, refused_purchase, restart, void_payout, with_server,
}

with scenarios

type Pick = Int where 0 <= it <= 2

// What a cashier adds to the sum of some of the payable repayments.
type Extra = nothing | one_less | one_more | all_fees | too_much

type Event =
  | approves(Pick)
  | pays(left_out: Pick, extra: Extra)
  | voids(Pick)
  | receives_payout(Pick, Bool?)
  | receives_repayment(Pick, Bool?)
  | opens_or_closes
  | changes_shift
  | restarts_with_clock_set_back

// `shift_count` is how many shifts had been opened when it was approved, or paid.
data Repayment { id: Text, amount: Int, status: Text = "pending", shift_count: Int = 0 }
data Payout { id: Text, fees: Int, repayments: List<Int>, status: Text = "paid", shift_count: Int }

const fee = 9_000

// The rider delivers one prepaid parcel in each shift.
data Books {
  cashier: TestClient,
  rider: TestClient,
  rider_id: Text,
  repayments: List<Repayment>,
  payouts: List<Payout> = [],
  fees: Int = 0,
  received: Int = 0,
  cash: Int,
  shift_count: Int = 1,
  is_on_shift: Bool = true,
}

fn Books.with_status(self, statuses: [Str]) -> List<Int> {
  List.filled_by(@repayments.size, at => at).filter(at => statuses.has(@repayments[at].status))
}

fn Books.total(self, repayments: [Int]) -> Int { repayments.sum(at => @repayments[at].amount) }

fn Books.approve(edit self, pick: Pick) {
  edit repayment = @repayments[pick]
  if repayment.status != "pending" { return }
  expect approve(@cashier, repayment.id).status() == 200
  repayment.status = "payable"
  repayment.shift_count = @shift_count
}

fn Books.pay(edit self, left_out: Pick, extra: Extra) {
  payable = @with_status(["payable"])
  amount = @total(payable.first_items(max(payable.size - left_out, 0))) + match extra {
    :nothing => 0
    :one_less => -1
    :one_more => 1
    :all_fees => @fees
    :too_much => @fees + 1
  }

  // It covers a repayment if it's enough for that and all the older ones.
  repayments = payable.filter(at => @total(payable.filter(older => older <= at)) <= amount)
  fees = amount - @total(repayments)
  reply = pay(@cashier, @rider_id, amount)
  if amount < 1 {
    expect reply.status() == 400
  } else if amount > @total(payable) + @fees {
    expect refusal(reply) == "409 more_than_payable"
  } else if amount < @total(payable) and fees != 0 {
    expect refusal(reply) == "409 splits_repayment"
  } else {
    expect reply.int_at("fees") == fees
    expect reply.json_at("repayment_ids")
      == json.encode(repayments.map(at => copy @repayments[at].id))
    @fees -= fees
    for at in repayments { @repayments[at].status = "paid" }
    @payouts.insert(0, Payout {
      id: reply.text_at("id"),
      fees,
      repayments,
      shift_count: @shift_count,
    })
  }
}

fn Books.void(edit self, pick: Pick) {
  payout = @payouts.get(pick) else return
  reply = void_payout(@cashier, payout.id)
  if payout.status != "paid" {
    expect refusal(reply) == "409 wrong_status"
    return
  }

  expect reply.status() == 200
  @payouts[pick].status = "voided"
  @fees += payout.fees
  for at in payout.repayments { @repayments[at].status = "payable" }
}

// Checks the reply to a receipt for money that's ready, and returns whether it was taken.
fn Books.confirm(edit self, reply: Reply, amount: Int, shift_count: Int, answer: Bool?) -> Bool {
  is_earlier = @is_on_shift and shift_count < @shift_count
  if is_earlier and answer is none {
    expect refusal(reply) == "409 ambiguous_receipt"
  } else if not is_earlier and answer == true {
    expect refusal(reply) == "409 not_in_starting_cash"
  } else {
    expect reply.status() == 200
    @received += amount
    if answer != true { @cash += amount }
  }

  reply.status() == 200
}

fn Books.receive_payout(edit self, pick: Pick, answer: Bool?) {
  payout = @payouts.get(pick) else return
  reply = receive_payout(@rider, payout.id, answer)
  if payout.status != "paid" {
    expect refusal(reply) == "409 wrong_status"
  } else if @confirm(reply, payout.fees + @total(payout.repayments), payout.shift_count, answer) {
    @payouts[pick].status = "received"
    for at in payout.repayments { @repayments[at].status = "received" }
  }
}

fn Books.receive_repayment(edit self, pick: Pick, answer: Bool?) {
  repayment = @repayments[pick]
  reply = receive(@rider, repayment.id, answer)
  if repayment.status != "payable" {
    expect refusal(reply)
      == if repayment.status == "paid" { "409 in_payout" } else { "409 wrong_status" }
  } else if @confirm(reply, repayment.amount, repayment.shift_count, answer) {
    @repayments[pick].status = "received"
  }
}

fn Books.open_or_close(edit self) {
  if @is_on_shift {
    deliver(@rider, parcel(@cashier, fee, "prepaid"))
    expect close_shift(@rider, @cash).int_at("difference") == 0
    @fees += fee
  } else {
    expect open_shift(@rider, @cash).status() == 201
    @shift_count += 1
  }

  @is_on_shift = not @is_on_shift
}

fn Books.play(edit self, event: Event) {
  match event {
    :approves(pick) => @approve(pick)
    :pays(left_out, extra) => @pay(left_out, extra)
    :voids(pick) => @void(pick)
    :receives_payout(pick, answer) => @receive_payout(pick, answer)
    :receives_repayment(pick, answer) => @receive_repayment(pick, answer)
    :opens_or_closes => @open_or_close()
    :changes_shift => for _ in 0..2 { @open_or_close() }
    :restarts_with_clock_set_back => restart(clock_moves: -1m)
  }

  balance = @rider.get("/balances/{@rider_id}")
  expect amounts(balance, "fees repayments") == [@fees, @total(@with_status(["payable"]))]
  expect owed(@rider) == @total(@with_status(["pending", "payable", "paid"]))
  if @is_on_shift { expect @rider.get("/shift").int_at("cash") == @cash }

  // Each rupiah is in exactly one place.
  closed_shifts = if @is_on_shift { @shift_count - 1 } else { @shift_count }
  expect amounts(balance, "payable unconfirmed").sum() + @received
    == closed_shifts * fee + @total(@with_status(["payable", "paid", "received"]))
}

test "payouts agree with a plain model" (events: [Event; 24]) {
  set_time_limit(5m)
  with_server(() => {
    (cashier, rider) = (hire("citra", "cashier"), on_shift("asep", 100_000))
    repayments = [20_100, 45_200, 7_400].map(amount => {
      Repayment { id: refused_purchase(cashier, rider, amount), amount }
    })

    var books = Books { cashier, rider, rider_id: id_of(rider), repayments, cash: 27_300 }
    opening: List<Event> = [:changes_shift, :approves(2), :approves(1), :pays(0, :one_more)]
    for event in opening + events { books.play(event) }
  })
}
