// A rider's shift, the cash that they declare, and its cash book.
import error
import json { Json }
import server/http { Created, Reply, Request, Response }
import server/verbs { Verbs }
import ./access { Cashier, Member, Rider }
import ./dispatch
import ./inputs { NoInput, OnlyBody, OnlyQuery }
import ./orders { OrderView }
import ./paging { Paging }
import ./pocket { Pocket, Rupiah }
import ./state { database, Entry, Movement, Shift, State }

pub fn add_routes(edit router: http.Router<Text>) {
  router.write("POST /shift", open)
  router.read("GET /shift", show)
  router.write("POST /shift/add-cash", add_cash)
  router.write("POST /shift/spend-cash", spend_cash)
  router.read("GET /shifts", list_open)
  router.read("GET /shifts/:id/cash-book", show_cash_book)
}

data ShiftView is Json {
  id: Text,
  rider_id: Text,
  rider_name: Text,
  opened_at: Moment,
  cash: Int,
  committed: Int,
  free_cash: Int,
  is_low: Bool,
  jobs: List<OrderView>,
}

fn view(state: State, id: Str, shift: Shift) -> ShiftView {
  ShiftView {
    id,
    rider_id: shift.rider_id,
    rider_name: shift.rider_name,
    opened_at: shift.opened_at,
    cash: shift.pocket.cash,
    committed: shift.pocket.committed,
    free_cash: shift.pocket.free_cash(),
    is_low: dispatch.is_low(shift.pocket.free_cash()),
    jobs: state.held_by(id).map(((order_id, order)) => orders.view(order_id, order)),
  }
}

data Opening is Json { starting_cash: Rupiah }

fn open(rider: Rider, request: Request, opening: Opening, _: OnlyBody) -> Response {
  database.write(request, rider.caller, (state, tx) => {
    // A shift starts with the cash that was declared.
    claim every id: Text {
      if succeeds and state.is_open_shift(id, tx.user_id) {
        state.shifts.row(id)?.pocket is some(pocket)
          and pocket.starting_cash == opening.starting_cash
          and pocket.cash == opening.starting_cash
      }
    }

    if state.open_shift(tx.user_id) is not none {
      fail error.conflict("You already have an open shift.", code: "shift_open")
    }

    (id, cash) = (tx.new_id(), opening.starting_cash)
    rider_name = tx.members.get(tx.user_id)?.name else panic("accounts are never removed")
    shift = Shift { rider_id: tx.user_id, rider_name, opened_at: tx.now, pocket: Pocket(cash) }
    state.shifts.insert(id, shift)
    state.record(edit tx, id, :starting_cash, cash)
    Created(view(state, id, shift)).respond()
  })
}

fn show(caller: Member, request: Request, _: NoInput) -> ShiftView {
  database.read(request, state => {
    (id, shift) = access.own_shift(state, caller.id)
    view(state, id, shift)
  })
}

data ShiftList { shifts: List<ShiftView>, next: Text? }
ShiftList is Json { writes_null = true }

// The riders who have yet to settle.
fn list_open(_: Cashier, request: Request, wanted: Paging, _: OnlyQuery<Paging>) -> ShiftList {
  database.read(request, state => {
    rows = state.shifts.all_by(it => it.open_by_rider)
    page = rows.page(wanted.from, wanted.limit, (id, shift) => view(state, id, shift))
    ShiftList { shifts: page.items, next: page.next }
  })
}

// ## The rider's own money, which has nothing to do with an order

type Note = Text where it.char_count() <= 200
data OwnCash is Json { amount: Rupiah, note: Note? }

// A rider's own lines are refused once the cash book is this long. An order's never are.
const max_entries = 10_000

fn check_room_in_book(state: State, shift_id: Str) {
  if state.entries.count_by(it => it.shift, shift_id) >= max_entries {
    fail error.conflict("This cash book is full. Start a new shift.", code: "book_full")
  }
}

// Whether just these amounts have been recorded in the rider's open shift.
spec fn has_recorded(before: State, after: State, rider_id: Str, added: Int, spent: Int) -> Bool {
  every id: Text {
    if before.is_open_shift(id, rider_id) {
      before.shifts.row(id)?.pocket is some(was)
        and after.shifts.row(id)?.pocket is some(now)
        and now.added == was.added + added
        and now.spent == was.spent + spent
        and now.cash == was.cash + added - spent
    }
  }
}

fn add_cash(caller: Member, request: Request, own: OwnCash, _: OnlyBody) -> Response {
  database.write(request, caller, (state, tx) => {
    claim if succeeds {
      has_recorded(old state, state, tx.user_id, added: own.amount, spent: 0)
    }

    var (id, shift) = access.own_shift(state, tx.user_id)
    check_room_in_book(state, id)
    shift.pocket.add(own.amount)
    state.shifts.put(id, shift)
    state.record(edit tx, id, :added, own.amount, note: own.note)
    http.json_of(200, view(state, id, shift))
  })
}

fn spend_cash(caller: Member, request: Request, own: OwnCash, _: OnlyBody) -> Response {
  database.write(request, caller, (state, tx) => {
    claim if succeeds {
      has_recorded(old state, state, tx.user_id, added: 0, spent: own.amount)
    }

    var (id, shift) = access.own_shift(state, tx.user_id)
    check_room_in_book(state, id)
    if own.amount > shift.pocket.free_cash() {
      fail error.conflict("That's more than your uncommitted cash.", code: "not_enough_cash")
    }

    shift.pocket.spend(own.amount)
    state.shifts.put(id, shift)
    state.record(edit tx, id, :spent, -own.amount, note: own.note)
    http.json_of(200, view(state, id, shift))
  })
}

// ## The cash book

data EntryView is Json { at: Moment, movement: Movement, amount: Int, order_id: Text?, note: Text? }

data CashBook { entries: List<EntryView>, next: Text? }
CashBook is Json { writes_null = true }

fn show_cash_book(
  caller: Member,
  request: Request,
  id: Str,
  wanted: Paging,
  _: OnlyQuery<Paging>,
) -> CashBook {
  database.read(request, state => {
    _ = access.shift(state, caller, id)
    rows = state.entries.all_with_key(it => it.shift, id)
    page = rows.page(wanted.from, wanted.limit, (_, entry) => {
      Entry { at, movement, amount, order_id, note, .. } = entry
      EntryView { at, movement, amount, order_id, note }
    })

    CashBook { entries: page.items, next: page.next }
  })
}
