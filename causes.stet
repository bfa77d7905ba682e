// Traces gates that don't hold to the items that they're missing.

import ./circuits { Gate }

// Returns, for each of `starts`, the items that can be reached from it through gates that don't
// hold, in ascending order. Lower gates go first, so that a walk can stop where an earlier one
// began.
internal fn of_gates(gates: [Gate], values: [Bool], starts: [Size]) -> Map<Size, List<Size>> {
  var known = Map<Size, List<Size>>()
  for start in starts.sorted() { known[start] = missing_items(gates, values, start, known) }
  known
}

fn missing_items(
  gates: [Gate],
  values: [Bool],
  start: Size,
  known: Map<Size, List<Size>>,
) -> List<Size> {
  var found = Set<Size>(), seen = Set<Size>()
  var pending: List<Size> = [start]
  while pending.pop() is some(at) {
    if values[at] or not seen.add(at) { continue }
    if known.get(at) is some(items) {
      found.extend(items)
    } else if gates[at] is :at_least(_, parts) {
      pending.extend(parts)
    } else {
      found.add(at)
    }
  }

  found.keys().sorted()
}
