// A rider may confirm a repayment or a payout long after it was handed over, and it still has to
// count once.
import tasks
import server/scenarios { TestClient, move_clock, wait }
import ./scenes {
  Payday, amounts, approve, balance, cash_book, close_shift, hire, id_of, offered, on_shift,
  open_shift, owed, pay, payday, purchase, receive, receive_payout, refusal, refused_purchase,
  restart, step, void_payout, with_server,
}

with scenarios

test "a repayment that was declared as starting cash isn't added again" {
  with_server(() => {
    (citra, asep) = (hire("citra", "cashier"), on_shift("asep", 100_000))
    lunch = refused_purchase(citra, asep, 45_000)
    expect close_shift(asep, 55_000).status() == 200
    _ = approve(citra, lunch)
    if each("as usual", "after a restart, with the clock set back") != "as usual" {
      restart(clock_moves: -1h)
    }

    shift_id = open_shift(asep, 100_000).text_at("id")
    expect refusal(receive(asep, lunch)) == "409 ambiguous_receipt" and owed(asep) == 45_000
    expect receive(asep, lunch, in_starting_cash: true).text_at("status") == "received"
    expect refusal(receive(asep, lunch, in_starting_cash: false)) == "409 wrong_status"
    expect asep.get("/shift").int_at("cash") == 100_000 and owed(asep) == 0
    expect cash_book(asep, shift_id) == ["starting_cash 100000"]
    _ = purchase(citra, 140_000)
    expect offered(asep) == "nothing"
    settlement = close_shift(asep, 100_000)
    expect settlement.int_at("repaid") == 0 and settlement.int_at("difference") == 0
  })
}

test "a repayment that was approved before the shift, and handed over during it, is added" {
  with_server(() => {
    (citra, asep) = (hire("citra", "cashier"), on_shift("asep", 100_000))
    lunch = refused_purchase(citra, asep, 45_000)
    expect close_shift(asep, 55_000).status() == 200
    _ = approve(citra, lunch)
    expect refusal(receive(asep, lunch, in_starting_cash: true)) == "409 not_in_starting_cash"
    _ = open_shift(asep, 55_000)
    expect receive(asep, lunch, in_starting_cash: false).status() == 200
    expect asep.get("/shift").int_at("cash") == 100_000
    settlement = close_shift(asep, 100_000)
    expect settlement.int_at("repaid") == 45_000 and settlement.int_at("difference") == 0
  })
}

test "a repayment that was approved during the shift can't have been in its starting cash" {
  with_server(() => {
    (citra, asep) = (hire("citra", "cashier"), on_shift("asep", 100_000))
    lunch = refused_purchase(citra, asep, 45_000)
    expect close_shift(asep, 55_000).status() == 200
    _ = open_shift(asep, 55_000)
    move_clock(each(0s, -1h))
    expect approve(citra, lunch).status() == 200
    expect refusal(receive(asep, lunch, in_starting_cash: true)) == "409 not_in_starting_cash"
    expect receive(asep, lunch, each(none, some(false))).status() == 200
    expect asep.get("/shift").int_at("cash") == 100_000
  })
}

// ## Payouts

test "a payout that's made during a shift is added to it, whenever its repayments were approved" {
  with_server(() => {
    Payday { citra, asep, .. } = payday()
    shift_id = open_shift(asep, 55_000).text_at("id")
    move_clock(each(0s, -1h))
    id = pay(citra, id_of(asep), 75_000).text_at("id")
    feast = purchase(citra, 130_000)
    expect asep.get("/shift").int_at("cash") == 55_000 and offered(asep) == "nothing"
    expect refusal(receive_payout(asep, id, in_starting_cash: true)) == "409 not_in_starting_cash"
    expect receive_payout(asep, id).status() == 200
    expect cash_book(asep, shift_id) == ["starting_cash 55000", "repaid 45000", "fees_paid 30000"]
    expect offered(asep) == feast
    _ = step(asep, feast, "give-back")

    settlement = close_shift(asep, 130_000)
    expect amounts(settlement, "repaid fees_paid prepaid_fees owed_at_closing difference")
      == [45_000, 30_000, 0, 0, 0]
    expect balance(asep).int_at("payable") == 0
  })
}

test "a payout that was declared as starting cash isn't added again" {
  with_server(() => {
    Payday { citra, asep, .. } = payday()
    id = pay(citra, id_of(asep), 75_000).text_at("id")
    move_clock(each(0s, -1h))
    shift_id = open_shift(asep, 130_000).text_at("id")
    expect refusal(receive_payout(asep, id)) == "409 ambiguous_receipt"
    expect receive_payout(asep, id, in_starting_cash: true).status() == 200
    expect asep.get("/shift").int_at("cash") == 130_000 and owed(asep) == 0
    expect cash_book(asep, shift_id) == ["starting_cash 130000"]
    expect amounts(close_shift(asep, 130_000), "repaid fees_paid difference") == [0, 0, 0]
  })
}

test "a payout that's recorded after its money started a shift is received once that has closed" {
  with_server(() => {
    Payday { citra, asep, .. } = payday()
    _ = open_shift(asep, 130_000)
    id = pay(citra, id_of(asep), 75_000).text_at("id")
    expect refusal(receive_payout(asep, id, in_starting_cash: true)) == "409 not_in_starting_cash"
    expect close_shift(asep, 130_000).int_at("difference") == 0
    expect receive_payout(asep, id).status() == 200
    expect open_shift(asep, 130_000).int_at("cash") == 130_000 and owed(asep) == 0
  })
}

test "a payout that was left out of the starting cash is added" {
  with_server(() => {
    Payday { citra, asep, .. } = payday()
    id = pay(citra, id_of(asep), 75_000).text_at("id")
    expect refusal(receive_payout(asep, id, in_starting_cash: true)) == "409 not_in_starting_cash"
    shift_id = open_shift(asep, 55_000).text_at("id")
    expect receive_payout(asep, id, in_starting_cash: false).status() == 200
    expect asep.get("/shift").int_at("cash") == 130_000 and cash_book(asep, shift_id).size == 3
  })
}

test "a payout has a line for each repayment, and none for fees that it doesn't have" {
  with_server(() => {
    Payday { citra, asep, .. } = payday()
    shift_id = open_shift(asep, 55_000).text_at("id")
    expect approve(citra, refused_purchase(citra, asep, 20_000)).status() == 200
    _ = receive_payout(asep, pay(citra, id_of(asep), 65_000).text_at("id"))
    expect cash_book(asep, shift_id)[2..] == ["repaid 45000", "repaid 20000"]
  })
}

test "a payout that's voided and received at the same time ends one way" {
  set_time_limit(5m)
  with_server(() => {
    Payday { citra, asep, .. } = payday()
    _ = open_shift(asep, 55_000)
    id = pay(citra, id_of(asep), 75_000).text_at("id")
    statuses = simulate(only: [], () => tasks.map_index(3, i => {
      if i == 0 { void_payout(citra, id).status() } else { receive_payout(asep, id).status() }
    }))

    payable = if statuses[0] == 200 { 75_000 } else { 0 }
    expect statuses.sorted() == [200, 409, 409]
    expect amounts(balance(asep), "payable unconfirmed") == [payable, 0]
    expect asep.get("/shift").int_at("cash") == 130_000 - payable
  })
}

test "a repayment and a payout are asked about alike, and a refusal says which came too late" {
  with_server(() => {
    (citra, budi) = (hire("citra", "cashier"), on_shift("budi", 100_000))
    (lunch, dinner) = (refused_purchase(citra, budi, 10_000), refused_purchase(citra, budi, 20_000))
    for id in [lunch, dinner] { expect approve(citra, id).status() == 200 }
    payout = "/payouts/{pay(citra, id_of(budi), 10_000).text_at("id")}/receive"
    repayment = "/repayments/{dinner}/receive"
    _ = close_shift(budi, 75_000)
    for (path, ending) in [(payout, "was paid."), (repayment, "was approved.")] {
      reply = budi.post(path, `{"in_starting_cash":true}`)
      expect refusal(reply) == "409 not_in_starting_cash"
      expect reply.text_at("message").ends_with(ending)
    }

    _ = open_shift(budi, 75_000)
    for path in [payout, repayment] {
      for body in ["", `{}`, `{"in_starting_cash":null}`] {
        expect refusal(budi.post(path, body)) == "409 ambiguous_receipt"
      }

      expect budi.post(path, `{"in_starting_cash":false}`).status() == 200
    }

    expect budi.get("/shift").int_at("cash") == 105_000
  })
}

// ## The recorded cash against the real pocket, whatever order things happen in

// Which of two repayments.
type Pick = lunch | coffee
type Event = moves_on(Pick) | opens_or_closes | changes_shift | hour_passes | clock_is_set_back

// Where a repayment's money really is.
type Money = unapproved | at_the_office | in_pocket | declared | confirmed

data World {
  cashier: TestClient,
  rider: TestClient,
  repayments: List<(Text, Int)>,
  money: List<Money> = [:unapproved, :unapproved],
  pocket: Int,
  is_on_shift: Bool = true,
}

// The rider only says whether it was in their starting cash if they're asked.
fn World.move_on(edit self, pick: Pick) {
  (id, amount) = @repayments[Int(pick)]
  edit money = @money[Int(pick)]
  match money {
    :unapproved => {
      expect approve(@cashier, id).status() == 200
      money = :at_the_office
    }
    :at_the_office => {
      @pocket += amount
      money = :in_pocket
    }
    :in_pocket | :declared => {
      if receive(@rider, id).status() != 200 {
        expect receive(@rider, id, in_starting_cash: money is :declared and @is_on_shift).status()
          == 200
      }

      money = :confirmed
    }
    :confirmed => {}
  }
}

fn World.open_or_close(edit self) {
  if @is_on_shift {
    expect close_shift(@rider, @pocket).status() == 200
  } else {
    expect open_shift(@rider, @pocket).status() == 201
    for edit money in @money {
      if money is :in_pocket { money = :declared }
    }
  }

  @is_on_shift = not @is_on_shift
}

fn World.play(edit self, event: Event) {
  match event {
    :moves_on(pick) => @move_on(pick)
    :opens_or_closes => @open_or_close()
    :changes_shift => for _ in 0..2 { @open_or_close() }
    :hour_passes => wait(1h)
    :clock_is_set_back => move_clock(-1h)
  }

  if not @is_on_shift { return }
  unreported =
    Pick.all.sum(pick => if @money[Int(pick)] is :in_pocket { @repayments[Int(pick)].1 } else { 0 })

  expect @rider.get("/shift").int_at("cash") == @pocket - unreported
}

test "a repayment counts once, whenever it's handed over and confirmed" (events: [Event; 12]) {
  set_time_limit(5m)
  with_server(() => {
    (cashier, rider) = (hire("citra", "cashier"), on_shift("asep", 100_000))
    repayments = [45_000, 7_000].map(bill => (refused_purchase(cashier, rider, bill), bill))
    var world = World { cashier, rider, repayments, pocket: 48_000 }
    for event in events { world.play(event) }
    for pick in Pick.all {
      while world.money[Int(pick)] is not :confirmed { world.play(:moves_on(pick)) }
    }

    expect owed(rider) == 0
  })
}
