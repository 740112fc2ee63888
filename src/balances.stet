// What the office has yet to pay each rider, and what they have yet to confirm.
import error
import json { Json }
import server/http { Request }
import server/members
import server/verbs { Verbs }
import ./access { Cashier, Member }
import ./inputs { NoInput, OnlyQuery }
import ./paging { Paging }
import ./state { database, Payout, Repayment, RepaymentStatus, State, sum_of_found }

pub fn add_routes(edit router: http.Router<Text>) {
  router.read("GET /balances", list)
  router.read("GET /balances/:rider_id", show)
}

// The rider's repayments that can be paid out, with their ids. The oldest order's comes first.
pub fn payable_repayments(state: State, rider_id: Str) -> List<(Text, Repayment)> {
  claim every (id, repayment) in result {
    state.repayments.row(id) == repayment and is_payable(state, id, rider_id)
  }

  claim every id: Text {
    if is_payable(state, id, rider_id) {
      any found in result { found.0 == id }
    }
  }

  claim every at in 1..result.size { result[at - 1].0 < result[at].0 }

  state.repayments
    .all_with_key(it => it.owed_to, rider_id)
    .to_list()
    .filter(((id, repayment)) => repayment.approval is not none and not state.is_in_payout(id))
}

spec fn is_payable(state: State, id: Str, rider_id: Str) -> Bool {
  repayment = state.repayments.row(id) else return false
  repayment.rider_id == rider_id
    and repayment.approval is not none
    and repayment.receipt is none
    and not state.is_in_payout(id)
}

fn unconfirmed(state: State, rider_id: Str) -> Size {
  claim result == state.payouts.sum(payout => still_unconfirmed(payout, rider_id))

  payouts = state.payouts.all_with_key(it => it.unconfirmed_by, rider_id).to_list()
  proof sum_of_found(
    state.payouts.contents(),
    payouts,
    payout => still_unconfirmed(payout, rider_id),
  )
  proof sum_same(payouts, row => still_unconfirmed(row.1, rider_id), row => row.1.amount)
  payouts.sum(((_, payout)) => payout.amount)
}

spec fn still_unconfirmed(payout: Payout, rider_id: Str) -> Int {
  if payout.rider_id == rider_id and payout.stage is :paid { payout.amount } else { 0 }
}

data Balance is Json {
  rider_id: Text,
  rider_name: Text,
  fees: Int,
  repayments: Int,
  payable: Int,
  unconfirmed: Int,
}

fn balance_of(state: State, rider: members.Member) -> Balance {
  fees = state.fees_of(rider.id).payable()
  repayments = payable_repayments(state, rider.id).sum(((_, repayment)) => repayment.amount)
  Balance {
    rider_id: rider.id,
    rider_name: rider.name,
    fees,
    repayments,
    payable: fees + repayments,
    unconfirmed: unconfirmed(state, rider.id),
  }
}

fn show(caller: Member, request: Request, rider_id: Str, _: NoInput) -> Balance {
  if not access.may_see_money(caller, rider_id) { fail error.not_found() }
  rider = error.found(database.members().get(rider_id))
  database.read(request, state => balance_of(state, rider))
}

// The ids of all who may have a balance, oldest account first. Anyone can join, so this doesn't go
// through the members.
fn possible_payees(state: State) -> List<Text> {
  var ids = Set.of(state.fees.all().keys())
  for row in state.repayments.all_with_key(it => it.progress, RepaymentStatus.approved.name) {
    ids.add(row.value().rider_id)
  }

  ids.keys().sorted()
}

data BalanceList { balances: List<Balance> = [], next: Text? = none }
BalanceList is Json { writes_null = true }

// `next` is the id of the page's last rider. As in other lists, a bad one gets the first page.
fn list(_: Cashier, request: Request, wanted: Paging, _: OnlyQuery<Paging>) -> BalanceList {
  ids = database.read(request, state => possible_payees(state))
  accounts = database.members()  // This is read second, so that it has each of those ids.
  last_id = accounts.get(wanted.from)?.id else ""
  database.read(request, state => {
    var balances = List<Balance>()
    for id in ids.filter(id => id > last_id) {
      balance = balance_of(state, accounts.get(id) else panic("accounts are never removed"))
      if balance.payable == 0 and balance.unconfirmed == 0 { continue }
      if balances.size == wanted.limit {
        return BalanceList { balances, next: balances.last()?.rider_id }
      }

      balances.push(balance)
    }

    BalanceList { balances }
  })
}
