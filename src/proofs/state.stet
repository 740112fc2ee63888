// Lemmas for the claims about the stored data.
part of state

// A sum over a whole table only needs the rows that count toward it, if each is found once.
pub proof fn sum_of_found<V>(rows: SpecMap<Text, V>, found: [(Text, V)], amount: fn(V) -> Int) {
  require every (id, row) in found { identical(rows.get(id), some(row)) }
  require every i in 0..found.size {
    every j in 0..i { found[i].0 != found[j].0 }
  }

  require every id, row in rows {
    amount(row) == 0 or any pair in found { pair.0 == id }
  }

  claim rows.entry_list().sum(entry => amount(entry.value)) == found.sum(pair => amount(pair.1))

  if found.last() is some((id, _)) {
    sum_of_found(rows.without(id), found[..found.size - 1], amount)
  }
}

// A shift with no jobs has no money tied up.
pub proof fn nothing_is_tied_up(state: State, shift_id: Str) {
  require every id: Text {
    if state.orders.row(id) is some(order) { not is_in_hand(order, shift_id) }
  }

  claim if state.is_balanced() { state.tied_up(shift_id) == 0 }

  sum_of_found(state.orders.contents(), [], order => under_way(order, shift_id))
  prove state.total_under_way(shift_id) == 0
}
