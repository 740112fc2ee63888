// Closing a shift, and the settlement that a cashier gets for it.
import error
import json { Json }
import server/http { Request, Response }
import server/verbs { Verbs }
import ./access { Cashier, Member }
import ./inputs { NoInput, OnlyBody, OnlyQuery }
import ./paging { Paging }
import ./pocket { Rupiah }
import ./state { Closing, database, nothing_is_tied_up, Shift, State }

pub fn add_routes(edit router: http.Router<Text>) {
  router.write("POST /shift/close", close)
  router.read("GET /settlements", list)
  router.read("GET /settlements/:id", show)
}

// Its id is its shift's.
data Settlement is Json {
  id: Text,
  rider_id: Text,
  rider_name: Text,
  opened_at: Moment,
  closed_at: Moment,
  starting_cash: Int,
  added: Int,
  spent: Int,
  fronted: Int,
  bills_collected: Int,
  lost: Int,
  cash_fees: Int,
  repaid: Int,
  fees_paid: Int,
  expected_cash: Int,
  counted_cash: Int,
  difference: Int,  // negative if the rider is short
  prepaid_fees: Int,
  owed_at_closing: Int,
}

// Returns none while the shift is open.
fn settle(id: Str, shift: Shift) -> Settlement? {
  claim (result is none) == (shift.closing is none)

  // It adds up to the rupiah.
  claim if result is some(lines) {
    lines.expected_cash
        == lines.starting_cash
          + lines.added
          - lines.spent
          - lines.fronted
          + lines.bills_collected
          + lines.cash_fees
          + lines.repaid
          + lines.fees_paid
      and lines.fronted == lines.bills_collected + lines.lost
      and lines.counted_cash == lines.expected_cash + lines.difference
  }

  // Its lines are the recorded ones, and nothing is hidden in the difference.
  claim if result is some(lines) {
    lines.expected_cash == shift.pocket.cash
      and lines.counted_cash == shift.closing?.counted_cash
      and lines.starting_cash == shift.pocket.starting_cash
      and lines.added == shift.pocket.added
      and lines.spent == shift.pocket.spent
      and lines.fronted == shift.pocket.fronted
      and lines.bills_collected == shift.pocket.bills_collected
      and lines.lost == shift.pocket.lost
      and lines.cash_fees == shift.pocket.cash_fees
      and lines.repaid == shift.pocket.repaid
      and lines.fees_paid == shift.pocket.fees_paid
      and lines.prepaid_fees == shift.pocket.prepaid_fees
      and lines.owed_at_closing == shift.closing?.owed
  }

  // It names the shift and the rider whose money it is.
  claim if result is some(lines) {
    lines.id == id and lines.rider_id == shift.rider_id and lines.rider_name == shift.rider_name
  }

  closing = try shift.closing
  pocket = shift.pocket
  Settlement {
    id,
    rider_id: shift.rider_id,
    rider_name: shift.rider_name,
    opened_at: shift.opened_at,
    closed_at: closing.at,
    starting_cash: pocket.starting_cash,
    added: pocket.added,
    spent: pocket.spent,
    fronted: pocket.fronted,
    bills_collected: pocket.bills_collected,
    lost: pocket.lost,
    cash_fees: pocket.cash_fees,
    repaid: pocket.repaid,
    fees_paid: pocket.fees_paid,
    expected_cash: pocket.cash,
    counted_cash: closing.counted_cash,
    difference: closing.counted_cash - pocket.cash,
    prepaid_fees: pocket.prepaid_fees,
    owed_at_closing: closing.owed,
  }
}

data Count is Json { counted_cash: Rupiah }

fn close(caller: Member, request: Request, count: Count, _: OnlyBody) -> Response {
  database.write(request, caller, (state, tx) => {
    // The count that's saved is the one that was sent, and the pocket isn't adjusted to match it.
    claim every id: Text {
      if succeeds and (old state).is_open_shift(id, tx.user_id) {
        state.shifts.row(id)?.closing?.counted_cash == count.counted_cash
          and state.shifts.row(id)?.pocket == (old state).shifts.row(id)?.pocket
      }
    }

    // A rider with no jobs can settle, whatever they count.
    claim every id: Text {
      if (old state).is_open_shift(id, tx.user_id) and (old state).held_by(id).is_empty() {
        succeeds
      }
    }

    var (id, shift) = shift_to_close(state, tx.user_id)
    shift.closing = Closing {
      at: tx.now,
      counted_cash: count.counted_cash,
      owed: state.owed_to(tx.user_id),
    }

    var fees = state.fees_of(tx.user_id)
    fees.earned += shift.pocket.prepaid_fees
    state.fees.put(tx.user_id, fees)
    state.shifts.put(id, shift)
    http.json_of(200, settle(id, shift) else panic("the shift has just been closed"))
  })
}

// The rider's open shift and its id, unless they still have a job.
fn shift_to_close(state: State, rider_id: Str) -> (Text, Shift) {
  // No purchase is under way, so Shift's own test of that never keeps a rider from settling.
  claim if succeeds and state.is_balanced() {
    result.1.pocket.committed == 0 and result.1.pocket.in_goods == 0
  }

  (id, shift) = access.own_shift(state, rider_id)
  if not state.held_by(id).is_empty() {
    fail error.conflict("Finish or give back your jobs first.", code: "jobs_open")
  }

  proof nothing_is_tied_up(state, id)
  (id, shift)
}

data SettlementList { settlements: List<Settlement>, next: Text? }
SettlementList is Json { writes_null = true }

// The last to be closed comes first.
fn list(_: Cashier, request: Request, wanted: Paging, _: OnlyQuery<Paging>) -> SettlementList {
  database.read(request, state => {
    rows = state.shifts.all_by(it => it.closed_at).reversed()
    page = rows.page(wanted.from, wanted.limit, (id, shift) => settle(id, shift))
    SettlementList { settlements: page.items, next: page.next }
  })
}

fn show(caller: Member, request: Request, id: Str, _: NoInput) -> Settlement {
  database.read(request, state => error.found(settle(id, access.shift(state, caller, id))))
}
