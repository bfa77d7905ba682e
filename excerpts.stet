// Copies just the part of a circuit that some of its gates rely on.

import ./circuits { Gate, agrees, is_set, is_wired }
import ./item_sets

// `origins` has each gate's position in the whole circuit, and `roots` the new position of each
// gate that was asked for.
pub data Excerpt { gates: List<Gate>, origins: List<Size>, roots: List<Size> }

internal fn Excerpt.new(whole: [Gate], roots: [Size]) -> Excerpt {
  proved require is_wired(whole), every root in roots { root < whole.size }
  claim is_drawn_from(whole, result.gates, result.origins)
  claim lead_back(result.roots, roots, result.origins)

  is_needed = relied_on(whole, roots)
  var gates = List<Gate>(), origins = List<Size>(), positions = List<Size>()
  for at, gate in whole {
    invariant is_drawn_from(whole, gates, origins) and every origin in origins { origin < at }
    invariant positions.size == at and every i, position in positions {
      if is_needed[i] { origins.get(position) == i }
    }

    positions.push(gates.size)
    if not is_needed[at] { continue }
    gates.push(match gate {
      :item => :item
      :at_least(count, parts) => :at_least(count, parts.map(part => positions[part]))
    })

    origins.push(at)
  }

  Excerpt { gates, origins, roots: roots.map(root => positions[root]) }
}

fn relied_on(gates: [Gate], roots: [Size]) -> List<Bool> {
  proved require is_wired(gates), every root in roots { root < gates.size }
  claim result.size == gates.size and every root in roots { result[root] }
  claim every at, gate in gates {
    if result[at] and gate is :at_least(_, parts) {
      every part in parts { result[part] }
    }
  }

  var is_needed = List.filled(gates.size, false)
  for root in roots { is_needed[root] = true }
  for at, gate in reverse gates {
    if is_needed[at] and gate is :at_least(_, parts) {
      for part in parts { is_needed[part] = true }
    }
  }

  is_needed
}

// Whether each gate is a copy of the one at its origin, and they're in the same order.
pub spec fn is_drawn_from(whole: [Gate], gates: [Gate], origins: [Size]) -> Bool {
  is_wired(gates)
    and origins.size == gates.size
    and item_sets.is_ascending(origins)
    and every at, origin in origins {
      origin < whole.size and is_copy(gates[at], whole[origin], origins)
    }
}

spec fn is_copy(gate: Gate, original: Gate, origins: [Size]) -> Bool {
  :at_least(count, parts) = gate else return original is :item
  original is :at_least(least, originals)
    and least == count
    and lead_back(parts, originals, origins)
}

pub spec fn lead_back(positions: [Size], originals: [Size], origins: [Size]) -> Bool {
  positions.size == originals.size and every i, at in positions { origins.get(at) == originals[i] }
}

// If the items have the same values as their originals, so do the groups.
pub proof fn a_copy_has_the_same_value(
  whole: [Gate],
  all_values: [Bool],
  excerpt: Excerpt,
  values: [Bool],
  at: Size,
) {
  require is_drawn_from(whole, excerpt.gates, excerpt.origins), at < excerpt.gates.size
  require agrees(whole, all_values), agrees(excerpt.gates, values)
  require every i, gate in excerpt.gates {
    if gate is :item { values[i] == all_values[excerpt.origins[i]] }
  }

  claim values[at] == all_values[excerpt.origins[at]]
  decreases at

  :at_least(_, parts) = excerpt.gates[at] else return
  :at_least(_, originals) = whole[excerpt.origins[at]] else return
  prove every i, part in parts { is_set(values, part) == is_set(all_values, originals[i]) } by {
    a_copy_has_the_same_value(whole, all_values, excerpt, values, part)
  }
}
