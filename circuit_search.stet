// Finds the small sets of items that make one gate of a circuit hold.
//
// search.stet can't do this, since a goal has a copy of a part for each path to it. And where that
// search divides on any part, this one only divides on items. So it can't do worse than to try each
// small set, however many paths lead to the same one.

import ./circuits { Gate }
import ./prices { Price }
import ./progress { Progress, survey }

// The items that have been taken, in that order, and those that won't be.
type Branch { taken: List<Size>, ruled_out: List<Size> }

// Returns sets of at most `max_size` items that reach the goal, each in ascending order. Every
// minimal one is among them, and others may be too.
internal fn small_sets(gates: [Gate], goal: Size, max_size: Size) -> Set<List<Size>> {
  var found = Set<List<Size>>()
  var pending: List<Branch> = [Branch { taken: [], ruled_out: [] }]
  while pending.pop() is some(branch) {
    states = survey(gates, branch.taken, branch.ruled_out)
    if states[goal].is_reached() {
      found.add(branch.taken.sorted())
    } else if branch.fork(gates, states, goal, max_size) is some((with_item, without_item)) {
      pending.push(without_item)
      pending.push(with_item)
    }
  }

  found
}

// Divides a branch by whether one item is taken. Returns none if no minimal set that's small enough
// can finish it.
fn Branch.fork(
  self,
  gates: [Gate],
  take states: List<Progress>,
  goal: Size,
  max_size: Size,
) -> (Branch, Branch)? {
  if @taken.size >= max_size or not @is_promising(states[goal]) { return none }
  priced = prices.rule_out_dear(gates, edit states, goal, max_size - @taken.size)
  if not @is_promising(states[goal]) { return none }
  item = next_item(gates, states, priced, goal)
  (Branch { ..self, taken: @taken + [item] }, Branch { ..self, ruled_out: @ruled_out + [item] })
}

// If the latest item is no help with the goal, then no set that has it is minimal.
fn Branch.is_promising(self, goal: Progress) -> Bool {
  goal == :begun or (goal == :open and @taken.is_empty())
}

// Returns an unsettled item on the way to the goal. Any would give the right answer in the end. But
// a part that's begun is finished first, or the search would try every mix of half-finished parts.
fn next_item(gates: [Gate], states: [Progress], priced: [Price], goal: Size) -> Size {
  var at = goal
  while gates[at] is :at_least(_, parts) {
    at = parts.filter(part => states[part].is_unsettled()).min_by(part => {
      // A capability's own item waits for its dependencies, which could make it needless. And once
      // a shared part is ruled out, it no longer makes everything around it look cheap.
      is_lone_item = gates[part] is :item and priced[part].places == 1
      (states[part] != :begun, is_lone_item, priced[part].share())
    }) else never
  }

  at
}
