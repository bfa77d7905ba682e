// Traces gates that don't hold to the items that they're missing.

import ./circuits { Gate, is_wired }
import ./item_sets { is_ascending }

// Returns, for each of `starts`, the items that can be reached from it through gates that don't
// hold, in ascending order. Lower gates go first, so that a walk can stop where an earlier one
// began.
internal fn of_gates(gates: [Gate], values: [Bool], starts: [Size]) -> Map<Size, List<Size>> {
  proved require is_wired(gates),
    values.size >= gates.size,
    every start in starts { start < gates.size }
  claim every start in starts { result.has(start) }
  claim every _, items in result { are_missing(gates, values, items) and is_ascending(items) }

  var known = Map<Size, List<Size>>()
  for start in starts.sorted() { known[start] = missing_items(gates, values, start, known) }
  known
}

fn missing_items(
  gates: [Gate],
  values: [Bool],
  start: Size,
  known: Map<Size, List<Size>>,
) -> List<Size> {
  proved require is_wired(gates), start < gates.size <= values.size
  proved require every _, items in known { are_missing(gates, values, items) }
  claim are_missing(gates, values, result) and is_ascending(result)

  var found = Set<Size>(), seen = Set<Size>()
  var pending: List<Size> = [start]
  while pending.pop() is some(at) {
    invariant every gate in pending { gate < gates.size }
    invariant every gate in seen { gate < gates.size }
    invariant are_missing(gates, values, found.keys()) and seen.size <= gates.size
    decreases (gates.size - seen.size, pending.size)

    if values[at] or not seen.add(at) { continue }
    proof pigeonhole_in_range(seen.keys(), gate => gate, 0, gates.size)
    if known.get(at) is some(items) {
      found.extend(items)
    } else if gates[at] is :at_least(_, parts) {
      pending.extend(parts)
    } else {
      found.add(at)
    }
  }

  found.keys().sorted()
}

pub spec fn are_missing(gates: [Gate], values: [Bool], items: [Size]) -> Bool {
  every item in items { gates.get(item) == :item and values.get(item) == false }
}
