// Puts a lower bound on the items that each gate still takes, a group at a time. Prices split a
// host among all of its services, which makes each group of them look cheap. Here it's only split
// where it's beneath several parts of the same group, and each group's bound is a whole number of
// items.

part proofs/overlap_bound

import ../circuits { Gate, holds, is_wired }
import ./lowest_sums { Sum, covers, is_lowest_sum, sum_of_lowest }
import ./overlaps { Overlap, Rate, Stake, are_fair, full_rate, helps, total_rate }
import ./progress { Progress, Trial }

// Rules out each gate that would take more than `budget` further items, and returns how many each
// one takes at least.
internal fn rule_out(
  gates: [Gate],
  edit states: List<Progress>,
  measured: Map<Size, Overlap>,
  budget: Size,
) -> List<Size> {
  proved require is_wired(gates), states.size == gates.size, progress.fall_short(gates, states)
  proved require every at, overlap in measured {
    gates.get(at) is some(:at_least(_, parts)) and are_fair(overlap.stakes, parts, gates, states)
  }

  claim result.size == states.size == gates.size
  claim every at, state in states { state.is_reached() == (old states)[at].is_reached() }
  claim every at, state in states {
    if state.is_unsettled() {
      (old states)[at].is_unsettled() and progress.leads_on(gates[at], states)
    }
  }

  claim every trial: Trial {
    if trial.fits(gates, old states) and trial.missing.size <= budget { trial.fits(gates, states) }
  }

  var fewest = List.filled(gates.size, Size(0))
  for at, gate in gates {
    invariant every trial: Trial {
      if trial.fits(gates, old states) and trial.missing.size <= budget {
        trial.fits(gates, states) and are_bounds(fewest, trial, gates, old states)
      }
    }

    if not states[at].is_unsettled() { continue }
    var least: i128 = 1, state = states[at]
    if gate is :at_least(count, parts) {
      proof progress.a_group_follows_its_parts(gates, at, count, parts, states)
      state = progress.of_group(count, parts, states)
      least = of_hardest_part(count, parts, states, fewest)
      proof the_hardest_part_is_a_bound(least, at, fewest, gates, old states, states)
      if measured.get(at) is some(overlap) {
        together = of_parts_together(count, overlap.stakes, states, fewest)
        proof the_parts_together_are_a_bound(
          together,
          at,
          overlap.stakes,
          fewest,
          gates,
          old states,
          states,
        )
        least = max(least, (together + full_rate - 1) / full_rate)
      }
    }

    if least > budget {
      states[at] = :ruled_out
    } else {
      states[at] = state
      fewest[at] = Size(least)
    }
  }

  fewest
}

// Whichever `count` parts are reached, one of them takes this many items.
fn of_hardest_part(count: Size, parts: [Size], states: [Progress], fewest: [Size]) -> Size {
  proved require fewest.size == states.size, every part in parts { part < states.size }
  claim result == 0
    or parts.count(part => states[part] != :ruled_out and fewest[part] < result) < count

  var level: Size = 0
  loop {
    decreases (1 << 56) - level

    if parts.count(part => states[part] != :ruled_out and fewest[part] <= level) >= count {
      return level
    }

    next = parts.min_by(part => (fewest[part] <= level, fewest[part])) else return level
    if fewest[next] <= level { return level }
    level = fewest[next]
  }
}

// Returns the sum of the `count` lowest shares. A part's share is its items, at its rate.
fn of_parts_together(count: Size, stakes: [Stake], states: [Progress], fewest: [Size]) -> Sum {
  proved require fewest.size == states.size, every stake in stakes { stake.part < states.size }
  claim is_lowest_sum(result, count, shares_of(stakes, states, fewest))

  var shares = stakes
    .filter(stake => states[stake.part] != :ruled_out)
    .map(stake => i128(fewest[stake.part]) * stake.rate)
  sum_of_lowest(edit shares, count)
}
