// Who may do what. A handler's first parameter names the least role that it needs.
import error
import server/http
import server/members
import server/saved_state { Tx }
import server/verbs
import ./job { Job }
import ./state { Payout, Repayment, Shift, State }

// Each role includes those above it. Accounts store the rank, so don't change one.
pub table Role | rank: Int {
  newcomer     | 0
  rider        | 1
  clerk        | 2
  cashier      | 3
  admin        | 4
}

pub fn role_of_rank(rank: Int) -> Role {
  Role.all.first_where(role => role.rank == rank) else panic("every rank comes from a Role")
}

// Anyone who is signed in. Someone who has lost their role can still finish the jobs that they
// hold, close their shift and be repaid, so those routes ask for no more than this.
pub type Member = http.SignedIn<Text>

pub type Rider = verbs.HasRole<Text, 1>
pub type Clerk = verbs.HasRole<Text, 2>
pub type Cashier = verbs.HasRole<Text, 3>
pub type Admin = http.Staff<Text>

// Whether a member who isn't the caller could ask for work.
pub fn may_ride(tx: Tx, member_id: Str) -> Bool {
  member = tx.members.get(member_id) else panic("accounts are never removed")
  member.role >= Role.rider.rank
}

// A cashier may see every rider's money, and anyone else only their own.
pub fn may_see_money(caller: Member, rider_id: Str) -> Bool {
  caller.id == rider_id or caller.role >= Role.cashier.rank
}

// Someone else's shift gets 404, as if it didn't exist.
pub fn shift(state: State, caller: Member, id: Str) -> Shift {
  found = error.found(state.shifts.get(id))
  if not may_see_money(caller, found.rider_id) { fail error.not_found() }
  found
}

// The member's open shift, and its id.
pub fn own_shift(state: State, member_id: Str) -> (Text, Shift) {
  state.open_shift(member_id) else fail error.conflict("You have no open shift.", code: "no_shift")
}

// Someone else's job gets 404, as does one that has been canceled or has gone back in the queue.
pub fn own_job(state: State, member_id: Str, order_id: Str) -> Job {
  if state.job(order_id) is some(job) and job.shift.rider_id == member_id { return job }
  fail error.new(404, "You don't have that job.", code: "not_found")
}

pub fn own_repayment(state: State, member_id: Str, id: Str) -> Repayment {
  found = error.found(state.repayments.get(id))
  if found.rider_id != member_id { fail error.not_found() }
  found
}

// A cashier may ride too, but then needs another to approve their repayments.
pub fn repayment_to_approve(state: State, tx: Tx, id: Str) -> Repayment {
  if tx.role < Role.cashier.rank { fail error.forbidden() }
  found = error.found(state.repayments.get(id))
  if found.rider_id == tx.user_id {
    fail error.forbidden("Another cashier has to approve this.", code: "own_repayment")
  }

  found
}

// The same goes for being paid.
pub fn member_to_pay(tx: Tx, id: Str) -> members.Member {
  if tx.role < Role.cashier.rank { fail error.forbidden() }
  found = error.found(tx.members.get(id))
  if id == tx.user_id {
    fail error.forbidden("Another cashier has to pay you.", code: "own_payout")
  }

  found
}

pub fn payout(state: State, caller: Member, id: Str) -> Payout {
  found = error.found(state.payouts.get(id))
  if not may_see_money(caller, found.rider_id) { fail error.not_found() }
  found
}

pub fn own_payout(state: State, member_id: Str, id: Str) -> Payout {
  found = error.found(state.payouts.get(id))
  if found.rider_id != member_id { fail error.not_found() }
  found
}

// An admin may void a payout in place of the cashier who made it, unless it's to themselves.
pub fn payout_to_void(state: State, tx: Tx, id: Str) -> Payout {
  if tx.role < Role.cashier.rank { fail error.forbidden() }
  found = error.found(state.payouts.get(id))
  if found.rider_id == tx.user_id { fail error.forbidden("You can't void a payout to yourself.") }
  if found.paid_by != tx.user_id and tx.role < Role.admin.rank {
    fail error.forbidden("Only the cashier who paid, or an admin, can void this.")
  }

  found
}
