part of overlaps

// Whether a list has all that helps a gate, with nothing above it and nothing twice.
spec fn is_cone(cone: [Size], top: Size, gates: [Gate], states: [Progress]) -> Bool {
  cone.all_distinct(at => at) and cone.all(at => at <= top) and every at: Size {
    if helps(at, top, gates, states) { cone.has(at) }
  }
}

spec fn is_marked(cone: [Size], top: Size, is_seen: [Bool]) -> Bool {
  cone.has(top)
    and cone.all_distinct(at => at)
    and cone.all(at => at <= top)
    and every at, flag in is_seen { flag == cone.has(at) }
}

spec fn has_parts_in(cone: [Size], at: Int, gates: [Gate], states: [Progress]) -> Bool {
  some(:at_least(_, parts)) = gates.get(at) else return true
  every part in parts {
    states.get(part) is not some(:begun | :open) or cone.has(part)
  }
}

spec fn cones_with(at: Size, cones: [List<Size>]) -> Int { cones.count(cone => cone.has(at)) }

proof fn a_closed_list_has_all_help(cone: [Size], top: Size, gates: [Gate], states: [Progress]) {
  require every at in cone { has_parts_in(cone, at, gates, states) }
  claim every at: Size {
    if cone.has(top) and helps(at, top, gates, states) { cone.has(at) }
  }

  decreases top

  some(:at_least(_, parts)) = gates.get(top) else return
  prove every part in parts {
    if 0 <= part < top {
      every at: Size {
        if cone.has(part) and helps(at, part, gates, states) { cone.has(at) }
      }
    }
  } by {
    a_closed_list_has_all_help(cone, part, gates, states)
  }
}

proof fn fair_to_cones_is_fair(
  stakes: [Stake],
  parts: [Size],
  cones: [List<Size>],
  gates: [Gate],
  states: [Progress],
) {
  require stakes.size == cones.size == parts.size,
    every i, cone in cones { is_cone(cone, parts[i], gates, states) }
  require every i, stake in stakes {
    stake.part == parts[i]
      and every at in cones[i] { stake.rate * cones_with(at, cones) <= full_rate }
  }

  claim are_fair(stakes, parts, gates, states)

  prove every item: Size { total_rate(item, stakes, gates, states) <= full_rate } by {
    rates_add_up(item, full_rate / max(cones_with(item, cones), 1), stakes, cones, gates, states)
  }
}

proof fn rates_add_up(
  item: Size,
  highest: Int,
  stakes: [Stake],
  cones: [List<Size>],
  gates: [Gate],
  states: [Progress],
) {
  require stakes.size == cones.size, highest >= 0
  require every i, stake in stakes {
    if helps(item, stake.part, gates, states) { cones[i].has(item) and stake.rate <= highest }
  }

  claim total_rate(item, stakes, gates, states) <= highest * cones_with(item, cones)

  last = stakes.size - 1
  if last >= 0 {
    rates_add_up(item, highest, stakes[..last], cones[..last], gates, states)
  }
}
