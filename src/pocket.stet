// The money in one rider's pocket during one shift. Only these methods can change it, and each is
// proved to keep the books balanced.
import server/store

// An amount that someone reports. The limit is far above any errand's, and keeps totals exact in
// clients that read JSON numbers as floats.
pub type Rupiah = Int where 0 <= it <= 1_000_000_000

pub type Pocket {
  pub readonly starting_cash: Rupiah,
  pub readonly cash: Size,
  pub readonly committed: Size = 0,  // the part of `cash` that's set aside for purchases
  pub readonly added: Size = 0,  // the rider's own money, put in during the shift
  pub readonly spent: Size = 0,  // on the rider's own needs, such as fuel
  pub readonly fronted: Size = 0,  // paid to shops
  pub readonly in_goods: Size = 0,  // fronted for purchases that are still on the way
  pub readonly bills_collected: Size = 0,  // fronted, and paid back at the door
  pub readonly lost: Size = 0,  // fronted for purchases that were abandoned
  pub readonly repaid: Size = 0,  // by the office, for this shift's losses or an earlier one's
  pub readonly cash_fees: Size = 0,
  pub readonly prepaid_fees: Size = 0,  // earned, but paid to the office
  pub readonly fees_paid: Size = 0,     // by the office, for earlier shifts' prepaid fees
}
  claim @cash
    == @starting_cash
      + @added
      - @spent
      - @fronted
      + @bills_collected
      + @cash_fees
      + @repaid
      + @fees_paid
  claim @fronted == @in_goods + @bills_collected + @lost
  claim @committed <= @cash

pub Pocket is store.Row
pub Pocket is Equal

pub fn Pocket.new(starting_cash: Rupiah) -> Pocket { Pocket { starting_cash, cash: starting_cash } }

pub fn Pocket.free_cash(self) -> Size { @cash - @committed }

pub fn Pocket.add(edit self, amount: Rupiah) {
  @added += amount
  @cash += amount
}

pub fn Pocket.spend(edit self, amount: Rupiah) {
  require amount <= @free_cash()

  @spent += amount
  @cash -= amount
}

pub fn Pocket.commit(edit self, budget: Rupiah) {
  require budget <= @free_cash()

  @committed += budget
}

pub fn Pocket.release(edit self, budget: Rupiah) {
  require budget <= @committed

  @committed -= budget
}

pub fn Pocket.front(edit self, bill: Rupiah) {
  require bill <= @free_cash()

  @cash -= bill
  @fronted += bill
  @in_goods += bill
}

pub fn Pocket.collect_bill(edit self, bill: Rupiah) {
  require bill <= @in_goods

  @in_goods -= bill
  @bills_collected += bill
  @cash += bill
}

pub fn Pocket.lose(edit self, bill: Rupiah) {
  require bill <= @in_goods

  @in_goods -= bill
  @lost += bill
}

// Replaces the bill for a purchase that's on the way.
pub fn Pocket.correct_bill(edit self, wrong: Rupiah, right: Rupiah) {
  require wrong <= @in_goods, right - wrong <= @free_cash()

  @cash -= right - wrong
  @fronted += right - wrong
  @in_goods += right - wrong
}

// Replaces the bill for a purchase that was abandoned.
pub fn Pocket.correct_loss(edit self, wrong: Rupiah, right: Rupiah) {
  require wrong <= @lost, right - wrong <= @free_cash()

  @cash -= right - wrong
  @fronted += right - wrong
  @lost += right - wrong
}

pub fn Pocket.repay(edit self, amount: Rupiah) {
  @repaid += amount
  @cash += amount
}

pub spec fn Pocket.is_only_repaid_since(self, was: Pocket) -> Bool {
  @starting_cash == was.starting_cash
    and @committed == was.committed
    and @added == was.added
    and @spent == was.spent
    and @fronted == was.fronted
    and @bills_collected == was.bills_collected
    and @lost == was.lost
    and @cash_fees == was.cash_fees
    and @prepaid_fees == was.prepaid_fees
    and @fees_paid == was.fees_paid
}

pub fn Pocket.collect_fee(edit self, fee: Rupiah) {
  @cash_fees += fee
  @cash += fee
}

pub fn Pocket.earn_prepaid_fee(edit self, fee: Rupiah) { @prepaid_fees += fee }

pub fn Pocket.receive_fees(edit self, fees: Rupiah) {
  @fees_paid += fees
  @cash += fees
}
