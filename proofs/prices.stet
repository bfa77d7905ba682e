part of prices

spec fn reached_by(trial: Trial, gates: [Gate]) -> [Bool] {
  claim result.size == gates.size
  claim every at in 0..gates.size { is_set(result, at) == holds(gates, at, trial.wanted) }

  range_list(0, gates.size).map(at => holds(gates, at, trial.wanted))
}

// What's still unpaid for the gates that some set reaches. This is why a price is a bound: only
// that set's own items add to it.
spec fn owed(unpaid: [Price], reached: [Bool]) -> Int {
  last = unpaid.last() else return 0
  owed(unpaid[..unpaid.size - 1], reached)
    + if is_set(reached, unpaid.size - 1) { last.total } else { 0 }
}

proof fn nothing_is_overpaid(unpaid: [Price], reached: [Bool]) {
  about owed(unpaid, reached)
  claim if unpaid.all(price => price.total >= 0) {
    0 <= owed(unpaid, reached) <= unpaid.sum(price => price.total)
  }
}

proof fn a_change_is_owed(unpaid: [Price], at: Size, price: Price) {
  require at < unpaid.size
  claim every reached: List<Bool> {
    owed(unpaid.with_item_at(at, price), reached)
      == owed(unpaid, reached)
        + if is_set(reached, at) { price.total - unpaid[at].total } else { 0 }
  }

  last = unpaid.size - 1
  if at < last { a_change_is_owed(unpaid[..last], at, price) }
}

// How far the shares fall below a level, in all.
spec fn savings(shares: [Int], level: Int) -> Int { shares.sum(share => max(level - share, 0)) }

// Whether a payment comes to any level for each of `count` shares, less their savings on that
// level. Unlike "it's enough for the cheapest", this can be shown a share at a time.
spec fn covers(paid: Int, count: Int, shares: [Int]) -> Bool {
  opaque

  paid >= 0
    and count <= shares.size
    and every level: Int { paid + savings(shares, level) >= count * level }
}

proof fn one_more_share(paid: Int, count: Int, shares: [Int], share: Int) {
  require covers(paid, count, shares), share >= 0
  claim covers(paid, count, shares + [share]) and covers(paid + share, count + 1, shares + [share])
}

// At the level of the dearest that's taken, the cheapest shares come to exactly the bound.
proof fn the_cheapest_are_covered(shares: [Int], sorted: [Int], count: Size) {
  require is_permutation(sorted, shares), shares.all(share => share >= 0), shares.sum() <= 1 << 62
  require if count < sorted.size {
    every i in 0..sorted.size {
      every j in 0..i { sorted[j] <= sorted[i] }
    }
  }

  claim sorted.all(share => share >= 0)
  claim 0 <= sorted[..min(count, sorted.size)].sum() <= shares.sum()
  claim every paid: Int {
    every taken: Int {
      if taken >= count and covers(paid, taken, shares) {
        sorted[..min(count, sorted.size)].sum() <= paid
      }
    }
  }

  if count == 0 or count > sorted.size { return }
  level = if count < sorted.size { sorted[count - 1] } else { sorted.sum() }
  savings_below_level(sorted[..count], level)
}

proof fn savings_below_level(shares: [Int], level: Int) {
  require every share in shares { share <= level }
  claim shares.sum() + savings(shares, level) == level * shares.size

  if shares.size > 0 { savings_below_level(shares[..shares.size - 1], level) }
}
