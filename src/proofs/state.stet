// Lemmas for the claims about the stored data.
part of state

// A sum over a whole table only needs the rows that count toward it, if each is found once.
proof fn sum_of_found<V>(rows: SpecMap<Text, V>, found: [(Text, V)], amount: fn(V) -> Int) {
  require every (id, row) in found { identical(rows.get(id), some(row)) }
  require every i in 0..found.size {
    every j in 0..i { found[i].0 != found[j].0 }
  }

  require every id, row in rows {
    amount(row) == 0 or any pair in found { pair.0 == id }
  }

  claim rows.entry_list().sum(entry => amount(entry.value)) == found.sum(pair => amount(pair.1))

  if found.last() is some((id, _)) {
    sum_of_found(rows.without(id), found[..found.size - 1], amount)
  } else {
    sum_same(rows.entry_list(), entry => amount(entry.value), _ => 0)
  }
}
