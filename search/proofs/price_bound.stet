part of price_bound

spec fn reached_by(trial: Trial, gates: [Gate]) -> [Bool] {
  claim result.size == gates.size
  claim every at in 0..gates.size { is_set(result, at) == holds(gates, at, trial.wanted) }

  range_list(0, gates.size).map(at => holds(gates, at, trial.wanted))
}

// What's still unpaid for the gates that some set reaches. This is why a price is a bound: only
// that set's own items add to it.
spec fn owed(unpaid: [Price], reached: [Bool]) -> Int {
  last = unpaid.last() else return 0
  owed(unpaid[..unpaid.size - 1], reached)
    + if is_set(reached, unpaid.size - 1) { last.total } else { 0 }
}

proof fn nothing_is_overpaid(unpaid: [Price], reached: [Bool]) {
  about owed(unpaid, reached)
  claim if unpaid.all(price => price.total >= 0) {
    0 <= owed(unpaid, reached) <= unpaid.sum(price => price.total)
  }
}

proof fn a_change_is_owed(unpaid: [Price], at: Size, price: Price) {
  require at < unpaid.size
  claim every reached: List<Bool> {
    owed(unpaid.with_item_at(at, price), reached)
      == owed(unpaid, reached)
        + if is_set(reached, at) { price.total - unpaid[at].total } else { 0 }
  }

  last = unpaid.size - 1
  if at < last { a_change_is_owed(unpaid[..last], at, price) }
}
