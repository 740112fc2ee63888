// The stored data. rules.stet has the rules that every change to it has to follow.
part rules

import server/saved_state { Tx }
import server/store { InMemory, Table }
import ./dispatch
import ./job { Job }
import ./order { Order, status_of }
import ./pocket { Pocket }

// A rider's working day, from declaring their cash to settling it.
pub data Shift {
  rider_id: Text,
  opened_at: Moment,
  pocket: Pocket,
  last_turned_away: Moment? = none,  // when the rider last asked for work, if they got none
}

pub data ShiftIndexes { open_by_rider: store.Index<Text>, low_and_waiting: store.Index<Moment> }

pub ShiftIndexes is store.Indexes<Text, Shift> {
  fn add_keys(edit self, _id: Text, shift: Shift) {
    @open_by_rider.add_unique(shift.rider_id)
    if shift.last_turned_away is some(at) and dispatch.is_low(shift.pocket.free_cash()) {
      @low_and_waiting.add(at)
    }
  }
}

pub type Movement = starting_cash | added | spent | fronted | bill_collected | fee_collected

// A line in a shift's cash book. `amount` is negative for money that left the pocket.
pub data Entry {
  shift_id: Text,
  at: Moment,
  movement: Movement,
  amount: Int,
  order_id: Text? = none,
  note: Text? = none,
}

pub data EntryIndexes { shift: store.Index<Text> }

pub EntryIndexes is store.Indexes<Text, Entry> {
  fn add_keys(edit self, _id: Text, entry: Entry) { @shift.add(entry.shift_id) }
}

pub data OrderIndexes {
  status: store.Index<Text>,
  held_by: store.Index<Text>,
  offer_lapses: store.Due,
}

pub OrderIndexes is store.Indexes<Text, Order> {
  fn add_keys(edit self, _id: Text, order: Order) {
    status = status_of(order.stage)
    @status.add(status.name)
    if status.is_held and order.stage.shift_id() is some(shift_id) { @held_by.add(shift_id) }
    if order.stage is :offered(_, lapses_at) { @offer_lapses.add(lapses_at) }
  }
}

// Every key comes from `tx.new_id()`, so rows are in the order that they were made.
pub type State {
  pub shifts: Table<Text, Shift, InMemory, ShiftIndexes> = Table(),
  pub entries: Table<Text, Entry, InMemory, EntryIndexes> = Table(),
  pub orders: Table<Text, Order, InMemory, OrderIndexes> = Table(),
}

pub State is store.Tables

pub const database = saved_state.Database<State>.new()

// The rider's open shift and its id, if they have one.
pub fn State.open_shift(self, rider_id: Str) -> (Text, Shift)? {
  @shifts.find(it => it.open_by_rider, rider_id)
}

// The orders that a shift has been offered or is working on, with their ids.
pub fn State.held_by(self, shift_id: Str) -> List<(Text, Order)> {
  @orders.all_with_key(it => it.held_by, shift_id).to_list()
}

// The job that an order is part of, if a shift has it or has finished it.
pub fn State.job(self, order_id: Str) -> Job? {
  order = try @orders.get(order_id)
  shift_id = try order.stage.shift_id()
  shift = @shifts.get(shift_id) else panic("shifts are never removed")
  Job { order_id, order, shift_id, shift }
}

pub fn State.save(edit self, job: Job) {
  @orders.put(job.order_id, job.order)
  @shifts.put(job.shift_id, job.shift)
}

// Adds a line to a shift's cash book.
pub fn State.record(
  edit self,
  edit tx: Tx,
  shift_id: Str,
  movement: Movement,
  amount: Int,
  take order_id: Text? = none,
  take note: Text? = none,
) {
  @entries.insert(tx.new_id(), Entry { shift_id, at: tx.now, movement, amount, order_id, note })
}
