// What a customer has ordered, and how far it has got.
import ./pocket { Rupiah }

// How the fee is paid: to the rider at the door, or to the office beforehand.
pub type Payment = cash | prepaid

pub type Budget = Rupiah where it >= 1

// For a purchase, the rider pays the shop up to the budget, and the customer pays that and the fee
// in cash at the door.
pub type Errand = fare(Payment) | parcel(Payment) | purchase(Budget)

// What the rider has to have in their pocket.
pub fn Errand.to_front(self) -> Rupiah {
  if self is :purchase(budget) { budget } else { 0 }
}

pub table payment_for(errand: Errand) -> Payment {
  :fare(:prepaid) or :parcel(:prepaid)           => :prepaid
  :fare(:cash) or :parcel(:cash) or :purchase(_) => :cash
}

// Why a purchase that was paid for wasn't delivered.
pub type Cause = refused | canceled | reported_after_cancel

// `paid` is what the rider paid the shop.
//
// A purchase is `recalled` if it's canceled while its rider may be at the till. It stays theirs
// until they say whether they had paid, so that a slow report doesn't cost them the bill.
pub type Stage =
  | waiting
  | offered(shift_id: Text, lapses_at: Moment)
  | accepted(shift_id: Text)
  | recalled(shift_id: Text)
  | bought(shift_id: Text, paid: Rupiah)
  | delivered(shift_id: Text, paid: Rupiah?)
  | abandoned(shift_id: Text, paid: Rupiah, cause: Cause)
  | refused(shift_id: Text)
  | canceled

// The shift that has the order, or that finished it.
pub fn Stage.shift_id(self) -> Str? {
  match self {
    :offered(id, _) | :accepted(id) | :recalled(id) | :bought(id, _) => id
    :delivered(id, _) | :abandoned(id, _, _) | :refused(id) => id
    :waiting | :canceled => none
  }
}

pub fn Stage.paid(self) -> Rupiah? {
  match self {
    :bought(_, paid) | :abandoned(_, paid, _) => paid
    :delivered(_, paid) => paid
    :waiting | :offered(..) | :accepted(_) | :recalled(_) | :refused(_) | :canceled => none
  }
}

// A Stage without its details, as clients see it. While `is_held`, it's a job in a rider's hands.
pub table Status | is_held: Bool {
  waiting        | false
  offered        | true
  accepted       | true
  recalled       | true
  bought         | true
  delivered      | false
  abandoned      | false
  refused        | false
  canceled       | false
}

pub table status_of(stage: Stage) -> Status {
  :waiting       => :waiting
  :offered(..)   => :offered
  :accepted(_)   => :accepted
  :recalled(_)   => :recalled
  :bought(..)    => :bought
  :delivered(..) => :delivered
  :abandoned(..) => :abandoned
  :refused(_)    => :refused
  :canceled      => :canceled
}

pub type Address = Text
  where not it.is_blank() and it.char_count() <= 300, "must have 1 to 300 characters"

pub type Details = Text where it.char_count() <= 1_000, "must have at most 1,000 characters"

// A rider who passed an order up isn't offered it again until then.
pub data Pass { rider_id: Text, until: Moment }

pub data Order {
  errand: Errand,
  fee: Rupiah,
  pickup: Address,
  dropoff: Address,
  details: Details,
  placed_at: Moment,
  stage: Stage = :waiting,
  passes: List<Pass> = [],
}

// The ids of the riders whose passes haven't run out.
pub fn Order.passed_by(self, now: Moment) -> List<Text> {
  @passes.filter_map(pass => if now < pass.until { some(pass.rider_id) } else { none })
}
