// Finds a goal's small sets by whichever of the two searches gets there first.
//
// Where parts share items, each can take minutes on a goal that the other answers at once. Dividing
// on whole parts suits large sets, since none is left half finished. But it can't see that one
// threshold makes another needless, or that a group takes a whole host, as dividing on items can.

import ./circuit_search
import ./circuits { Circuit, Gate, is_wired }
import ./goals { Goal, holds, is_simplified, is_small, mentions }
import ./item_sets { has_subset, is_ascending }
import ./search
import ./sharing { Sharing }

// The search by parts gets this many passes over the goal for each step of the other, which is
// about what that step costs.
const handicap = 6

// Returns sets of at most `max_size` items that reach the goal, each in ascending order. Every
// minimal one is among them, and others may be too.
internal fn small_sets(goal: Goal, item_count: Size, max_size: Size) -> Set<List<Size>> {
  proved require is_simplified(goal), is_small(goal), is_within(goal, item_count)
  claim every set in result { set.size <= max_size and holds(goal, set) }
  claim every set in result {
    is_ascending(set) and every item in set { item < item_count }
  }

  claim every wanted: List<Size> {
    if wanted.size <= max_size and holds(goal, wanted) { has_subset(result, wanted) }
  }

  if not Sharing(goal).has_shared_item() { return search.small_sets(goal, max_size) }

  var circuit = Circuit(item_count)
  top = add_goal(edit circuit, goal)
  var by_parts = search.Search(goal, max_size)
  var by_items = circuit_search.Search(circuit.gates, top, max_size)
  pass = goal.places()
  while not by_items.is_done() {
    decreases by_items.steps_left()

    // The sets that each finds count as work too, since they'll have to be checked.
    known = by_items.found.size
    by_items.step()
    by_parts.run_for(i128(pass) * (handicap + by_items.found.size - known), item_cost: pass)
    if by_parts.is_done() { return by_parts.into_sets() }
  }

  by_items.into_sets()
}

fn add_goal(edit circuit: Circuit, goal: Goal) -> Size {
  proved require is_within(goal, circuit.item_count)
  claim circuit.item_count == old circuit.item_count
    and (old circuit.gates).is_prefix_of(circuit.gates)
  claim is_gate_for(circuit.gates, result, goal)

  (count, parts) = match goal {
    :item(item) => return item
    :at_least(least, group) => (least, group[..])
  }

  var added = List<Size>()
  for at, part in parts {
    invariant added.size == at
      and every i, gate in added { is_gate_for(circuit.gates, gate, parts[i]) }

    added.push(add_goal(edit circuit, part))
  }

  gate = circuit.add_group(count, added)
  prove every longer: List<Gate> {
    every taken: List<Size> {
      if circuit.gates.is_prefix_of(longer) and is_wired(longer) {
        circuits.holds(longer, gate, taken) == holds(goal, taken)
      }
    }
  } by {
    circuits.a_group_counts_its_parts(longer, gate, taken)
  }

  gate
}

pub spec fn is_within(goal: Goal, item_count: Size) -> Bool {
  every item: Size {
    if mentions(goal, item) { item < item_count }
  }
}

// Whether a gate holds just when the goal does, whatever gates are added later.
spec fn is_gate_for(gates: [Gate], gate: Size, goal: Goal) -> Bool {
  gate < gates.size and every longer: List<Gate> {
    every taken: List<Size> {
      if gates.is_prefix_of(longer) and is_wired(longer) {
        circuits.holds(longer, gate, taken) == holds(goal, taken)
      }
    }
  }
}
