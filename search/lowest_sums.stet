// A group that needs `count` of its parts takes at least the sum of their `count` lowest shares.
// The bounds of both searches rest on that.

// Most shares are Ints, which are quicker to sort, but some need an i128.
pub trait Share { widened(self) -> i128 }

pub Int is Share {
  fn widened(self) -> i128 { self }
}

pub i128 is Share {
  fn widened(self) -> i128 { self }
}

// The longest list of these adds up to a Sum.
pub const max_share: i128 = 1 << 72

pub type Sum = i128 where 0 <= it <= 1 << 120

// Returns the sum of the `count` lowest shares, which it may reorder.
internal fn sum_of_lowest<S: Share + Number>(edit shares: List<S>, count: Size) -> Sum {
  spec given = (old shares).map(share => share.widened())

  proved require every share in shares { 0 <= share.widened() <= max_share }
  claim result <= given.sum()
  claim is_lowest_sum(result, count, given)

  if count < shares.size { shares.sort() }
  proof the_first_are_lowest(given, shares.map(share => share.widened()), count)
  total(shares.first_items(count))
}

fn total<S: Share>(shares: [S]) -> Sum {
  proved require every share in shares { 0 <= share.widened() <= max_share }
  claim result == shares.map(share => share.widened()).sum()

  var sum: i128 = 0
  for at, share in shares {
    invariant 0 <= sum <= at * max_share

    sum += share.widened()
  }

  sum
}

// How far the shares fall below a level, in all.
spec fn savings(shares: [Int], level: Int) -> Int { shares.sum(share => max(level - share, 0)) }

// Whether a payment comes to any level for each of `count` shares, less their savings on that
// level. Unlike "it's enough for the lowest", this can be shown a share at a time.
pub spec fn covers(paid: Int, count: Int, shares: [Int]) -> Bool {
  opaque

  paid >= 0
    and count <= shares.size
    and every level: i128 { paid + savings(shares, level) >= count * level }
}

// Whether there's a level at which a sum is no more than that. It's then no more than any payment
// that covers `count` shares or more.
pub spec fn is_lowest_sum(sum: Int, count: Int, shares: [Int]) -> Bool {
  opaque

  count > shares.size
    or any level: i128 { level >= 0 and sum + savings(shares, level) <= count * level }
}

// A further share counts if it's paid in full.
pub proof fn one_more_share(paid: Int, count: Int, shares: [Int], share: Int, payment: Int) {
  require covers(paid, count, shares), payment >= 0
  claim covers(paid + payment, count, shares + [share])
  claim if payment >= share { covers(paid + payment, count + 1, shares + [share]) }
}

// At the level of the highest that's taken, the lowest shares come to exactly the bound.
proof fn the_first_are_lowest(shares: [Int], sorted: [Int], count: Size) {
  require every share in shares { 0 <= share <= max_share }
  require is_permutation(sorted, shares),
    count >= sorted.size or every i in 0..sorted.size {
      every j in 0..i { sorted[j] <= sorted[i] }
    }

  claim is_lowest_sum(sorted[..min(count, sorted.size)].sum(), count, shares)

  if count > sorted.size { return }
  level = if count == sorted.size { max_share } else if count == 0 { 0 } else { sorted[count - 1] }

  prove savings(sorted[count..], level) == 0
  savings_below_level(sorted[..count], level)
}

proof fn savings_below_level(shares: [Int], level: Int) {
  require every share in shares { share <= level }
  claim shares.sum() + savings(shares, level) == level * shares.size

  if shares.size > 0 { savings_below_level(shares[..shares.size - 1], level) }
}
