// Measures how much the parts of each group share with each other, for overlap_bound.stet and
// guides.stet.

part proofs/overlaps

import ../circuits { Gate, is_wired }
import ./price_bound { Price }
import ./progress { Progress }

// Rates are whole numbers, so that rounding can only lower a bound.
pub const full_rate = 1 << 16

pub type Rate = Int where 0 <= it <= full_rate

// How much an item counts toward one part of a group. If it helps n parts, that's at most one nth.
pub data Stake { part: Size, rate: Rate }

// `most_shared` is a gate that's beneath the most parts, if any is beneath several.
pub data Overlap { stakes: List<Stake>, most_shared: Size? }

// Measuring every group would take a pass for each level of a deep circuit.
const most_passes = 8

// Returns the overlap of the groups on the way to the goal that still need several parts. It starts
// from the top, and leaves out those that it has no time for.
internal fn measure(gates: [Gate], states: [Progress], priced: [Price]) -> Map<Size, Overlap> {
  proved require is_wired(gates), states.size == priced.size == gates.size
  claim every at, overlap in result {
    gates.get(at) is some(:at_least(_, parts)) and are_fair(overlap.stakes, parts, gates, states)
  }

  claim lead_down(result)

  var found = Map<Size, Overlap>()
  var is_seen = List.filled(gates.size, false), visits = List.filled(gates.size, Size(0))
  live = List
    .filled_by(gates.size, at => Size(at))
    .filter(at => priced[at].places > 0 and states[at].is_unsettled())
  var steps_left = most_passes * live.sum(at => i128(gates[at].size()))
  for at in reverse live {
    :at_least(count, parts) = gates[at] else continue
    if progress.shortfall(count, parts, states) < 2 { continue }
    cones = cones_of(parts, gates, states, edit is_seen, edit steps_left) else break
    overlap = overlap_of(parts, cones, priced, edit visits)
    proof fair_to_cones_is_fair(overlap.stakes, parts, cones, gates, states)
    found[at] = overlap
  }

  found
}

fn cones_of(
  parts: [Size],
  gates: [Gate],
  states: [Progress],
  edit is_seen: List<Bool>,
  edit steps_left: i128,
) -> List<List<Size>>? {
  proved require is_wired(gates), is_seen.size == states.size == gates.size, steps_left >= 0
  proved require is_seen.all(flag => not flag), every part in parts { part < gates.size }
  claim steps_left >= 0 and is_seen.size == gates.size
  claim if result is some(cones) {
    is_seen.all(flag => not flag)
      and cones.size == parts.size
      and every i, cone in cones { is_cone(cone, parts[i], gates, states) }
  }

  var cones = List<List<Size>>()
  for part in parts {
    cones.push(try cone_of(part, gates, states, edit is_seen, edit steps_left))
  }

  cones
}

// Returns a gate and all that can help it, or none if the steps run out. `is_seen` is scratch
// space.
fn cone_of(
  top: Size,
  gates: [Gate],
  states: [Progress],
  edit is_seen: List<Bool>,
  edit steps_left: i128,
) -> List<Size>? {
  proved require is_wired(gates),
    top < gates.size,
    is_seen.size == states.size == gates.size,
    steps_left >= 0
  proved require is_seen.all(flag => not flag)
  claim steps_left >= 0 and is_seen.size == gates.size
  claim if result is some(cone) {
    is_seen.all(flag => not flag) and is_cone(cone, top, gates, states)
  }

  if not states[top].is_unsettled() { return [] }
  var cone: List<Size> = [top], done = 0
  is_seen[top] = true
  while done < cone.size {
    // This is why nothing is missed: each gate that's done has its parts in the cone.
    invariant every at in cone[..done] { has_parts_in(cone, at, gates, states) }
    decreases steps_left

    gate = gates[cone[done]]
    if steps_left < gate.size() { return none }
    steps_left -= gate.size()
    if gate is :at_least(_, parts) {
      spec before = cone
      for i, part in parts {
        invariant before.is_prefix_of(cone)
          and is_marked(cone, top, is_seen)
          and is_seen.size == gates.size
        invariant every each in parts[..i] { not states[each].is_unsettled() or cone.has(each) }

        if is_seen[part] or not states[part].is_unsettled() { continue }
        is_seen[part] = true
        cone.push(part)
      }
    }

    done += 1
  }

  proof a_closed_list_has_all_help(cone, top, gates, states)
  for i, at in cone {
    invariant is_seen.size == gates.size
      and every gate, flag in is_seen { not flag or cone[i..].has(gate) }

    is_seen[at] = false
  }

  cone
}

// `visits` is scratch space, for the number of cones that each gate is in.
fn overlap_of(
  parts: [Size],
  cones: [List<Size>],
  priced: [Price],
  edit visits: List<Size>,
) -> Overlap {
  proved require cones.size == parts.size,
    visits.size == priced.size,
    visits.all(count => count == 0)
  proved require every cone in cones {
    cone.all_distinct(at => at) and cone.all(at => at < visits.size)
  }

  claim visits.size == priced.size and visits.all(count => count == 0)
  claim result.stakes.size == parts.size and every i, stake in result.stakes {
    stake.part == parts[i]
      and every at in cones[i] { stake.rate * cones_with(at, cones) <= full_rate }
  }

  claim if result.most_shared is some(gate) { cones.any(cone => cone.has(gate)) }

  for i, cone in cones {
    invariant visits.size == priced.size
      and every at, count in visits { count == cones_with(at, cones[..i]) }

    for j, at in cone {
      invariant visits.size == priced.size and every gate, count in visits {
        count == cones_with(gate, cones[..i]) + Int(cone[..j].has(gate))
      }

      visits[at] += 1
    }
  }

  crowds = cones.map(cone => most_visits(cone, visits))
  stakes = List.filled_by(parts.size, i => Stake { part: parts[i], rate: full_rate / crowds[i] })
  var most_shared: Size? = none
  if crowds.find_max_by(crowd => crowd) is some(i) and crowds[i] > 1 {
    most_shared = cones[i].filter(at => visits[at] == crowds[i]).min_by(at => priced[at].share())
  }

  for i, cone in cones {
    invariant visits.size == priced.size
      and every at, count in visits { count == 0 or cones[i..].any(rest => rest.has(at)) }

    for j, at in cone {
      invariant visits.size == priced.size and every gate, count in visits {
        count == 0 or cone[j..].has(gate) or cones[i + 1..].any(rest => rest.has(gate))
      }

      visits[at] = 0
    }
  }

  Overlap { stakes, most_shared }
}

fn most_visits(cone: [Size], visits: [Size]) -> Size {
  proved require every at in cone { at < visits.size }
  claim result >= 1 and every at in cone { visits[at] <= result }

  var most: Size = 1
  for at in cone { most = max(most, visits[at]) }
  most
}

pub spec fn lead_down(measured: Map<Size, Overlap>) -> Bool {
  every at, overlap in measured {
    if overlap.most_shared is some(gate) { gate < at }
  }
}

// Whether there's a path from one gate up to another, all through unsettled gates.
pub spec fn helps(from: Int, to: Int, gates: [Gate], states: [Progress]) -> Bool {
  decreases max(to, 0)

  if states.get(to) is not some(:begun | :open) { return false }
  from == to
    or (gates.get(to) is some(:at_least(_, parts))
      and any part in parts { 0 <= part < to and helps(from, part, gates, states) })
}

// Whether there's a stake for each part, and no item counts for more than one in all.
pub spec fn are_fair(stakes: [Stake], parts: [Size], gates: [Gate], states: [Progress]) -> Bool {
  identical(stakes.map(stake => stake.part), parts)
    and every item: Size { total_rate(item, stakes, gates, states) <= full_rate }
}

pub spec fn total_rate(item: Int, stakes: [Stake], gates: [Gate], states: [Progress]) -> Int {
  stakes.sum(stake => if helps(item, stake.part, gates, states) { stake.rate } else { 0 })
}
