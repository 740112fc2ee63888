// The money in one rider's pocket during one shift. Only these methods can change it, and each is
// proved to keep the books balanced.
import server/store

// An amount that someone reports. The limit is far above any errand's, and keeps totals exact in
// clients that read JSON numbers as floats.
pub type Rupiah = Int where 0 <= it <= 1_000_000_000

pub type Pocket {
  pub readonly starting_cash: Rupiah,
  pub readonly cash: Size,
  pub readonly committed: Size = 0,  // the part of `cash` that's set aside for purchases
  pub readonly added: Size = 0,      // the rider's own money, put in during the shift
  pub readonly spent: Size = 0,      // on the rider's own needs, such as fuel
}
  claim @cash == @starting_cash + @added - @spent
  claim @committed <= @cash

pub Pocket is store.Row
pub Pocket is Equal

pub fn Pocket.new(starting_cash: Rupiah) -> Pocket { Pocket { starting_cash, cash: starting_cash } }

pub fn Pocket.free_cash(self) -> Size { @cash - @committed }

pub fn Pocket.add(edit self, amount: Rupiah) {
  @added += amount
  @cash += amount
}

pub fn Pocket.spend(edit self, amount: Rupiah) {
  require amount <= @free_cash()

  @spent += amount
  @cash -= amount
}

pub fn Pocket.commit(edit self, budget: Rupiah) {
  require budget <= @free_cash()

  @committed += budget
}

pub fn Pocket.release(edit self, budget: Rupiah) {
  require budget <= @committed

  @committed -= budget
}
