// The stored data, and the rules that every change to it has to follow.
import server/saved_state { Tx }
import server/store
import ./pocket { Pocket }

// A rider's working day, from declaring their cash to settling it.
pub data Shift { rider_id: Text, opened_at: Moment, pocket: Pocket }

pub data ShiftIndexes { open_by_rider: store.Index<Text> }

pub ShiftIndexes is store.Indexes<Text, Shift> {
  fn add_keys(edit self, _id: Text, shift: Shift) { @open_by_rider.add_unique(shift.rider_id) }
}

pub type State {
  pub shifts: store.Table<Text, Shift, store.InMemory, ShiftIndexes> = store.Table(),
}

pub State is store.Tables

pub const database = saved_state.Database<State>.new()

pub State is saved_state.Stored {
  keeps_members = true

  fn rules(before: State, after: State, edit tx: Tx) {
    State { shifts } = after  // A new table won't compile until it's listed here.

    only_own_cash = shifts.all_changes(before.shifts, (_, was, now) => {
      now is some(shift)
        and (was is none or was?.rider_id == shift.rider_id)
        and (was?.pocket.cash == shift.pocket.cash or shift.rider_id == tx.user_id)
    })

    kept_only_own_cash = tx.keeps_rule("only its rider changes a shift's cash", only_own_cash)
    proved require kept_only_own_cash
  }
}
