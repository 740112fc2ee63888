// The money in one rider's pocket during one shift.

// An amount that someone reports. The limit is far above any errand's, and keeps totals exact in
// clients that read JSON numbers as floats.
pub type Rupiah = Int where 0 <= it <= 1_000_000_000

pub data Pocket { starting_cash: Rupiah, cash: Size }

pub fn Pocket.new(starting_cash: Rupiah) -> Pocket { Pocket { starting_cash, cash: starting_cash } }
