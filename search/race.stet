// Finds a goal's small sets, for a policy whose modes rely on no dependency. If no item is in two
// places, the search in by_parts.stet does that alone. Otherwise it takes turns with the one in
// by_items.stet, until either is done.
//
// Where parts share items, each can take minutes on a goal that the other answers at once. Dividing
// on whole parts suits large sets, since none is left half finished. But it can't see that one
// threshold makes another needless, or that a group takes a whole host, as dividing on items can.

import ../circuits { Circuit, Gate, is_wired }
import ../goals { Goal, has_items_below, holds }
import ../item_sets { has_subset, is_ascending }
import ../queries { GoalQuery }
import ./by_items
import ./by_parts
import ./sharing { Sharing }

// The search by parts gets this many passes over the goal for each step of the other, which is
// about what that step costs.
const handicap = 6

// Returns sets of at most `max_size` items that reach the goal, each in ascending order. Every
// minimal one is among them, and others may be too.
pub fn small_sets(query: GoalQuery) -> Set<List<Size>> {
  claim every set in result { set.size <= query.max_size and holds(query.goal, set) }
  claim every set in result {
    is_ascending(set) and every item in set { item < query.item_count }
  }

  claim every wanted: List<Size> {
    if wanted.size <= query.max_size and holds(query.goal, wanted) { has_subset(result, wanted) }
  }

  GoalQuery { goal, item_count, max_size } = query
  if not Sharing(goal).has_shared_item() { return by_parts.small_sets(goal, max_size) }

  var circuit = Circuit(item_count)
  top = add_goal(edit circuit, goal)
  var parts_search = by_parts.Search(goal, max_size)
  var items_search = by_items.Search(circuit.gates, top, max_size)
  pass = goal.places()
  while not items_search.is_done() {
    decreases items_search.steps_left()

    // The sets that each finds count as work too, since they'll have to be checked.
    known = items_search.found.size
    items_search.step()
    parts_search.run_for(i128(pass) * (handicap + items_search.found.size - known), item_cost: pass)
    if parts_search.is_done() { return parts_search.into_sets() }
  }

  items_search.into_sets()
}

fn add_goal(edit circuit: Circuit, goal: Goal) -> Size {
  proved require has_items_below(goal, circuit.item_count)
  claim circuit.item_count == old circuit.item_count
    and (old circuit.gates).is_prefix_of(circuit.gates)
  claim is_gate_for(circuit.gates, result, goal)

  (count, parts) = match goal {
    :item(item) => return item
    :at_least(least, group) => (least, group[..])
  }

  var added = List<Size>()
  for at, part in parts {
    invariant added.size == at
      and every i, gate in added { is_gate_for(circuit.gates, gate, parts[i]) }

    added.push(add_goal(edit circuit, part))
  }

  gate = circuit.add_group(count, added)
  prove every longer: List<Gate> {
    every taken: List<Size> {
      if circuit.gates.is_prefix_of(longer) and is_wired(longer) {
        circuits.holds(longer, gate, taken) == holds(goal, taken)
      }
    }
  } by {
    circuits.a_group_counts_its_parts(longer, gate, taken)
  }

  gate
}

// Whether a gate holds just when the goal does, whatever gates are added later.
spec fn is_gate_for(gates: [Gate], gate: Size, goal: Goal) -> Bool {
  gate < gates.size and every longer: List<Gate> {
    every taken: List<Size> {
      if gates.is_prefix_of(longer) and is_wired(longer) {
        circuits.holds(longer, gate, taken) == holds(goal, taken)
      }
    }
  }
}
