// Why both searches end: each step leaves at most two branches, with less to decide in each.

// The most branches that one with this much to decide can lead to, counting its own.
pub spec fn most_steps(undecided: Int) -> Int {
  claim result >= 1

  if undecided <= 0 { 1 } else { 1 + 2 * most_steps(undecided - 1) }
}

pub proof fn halves_take_fewer_steps(whole: Int, one: Int, other: Int) {
  require 0 <= one < whole, 0 <= other < whole
  claim most_steps(one) + most_steps(other) < most_steps(whole)
}
