// Finds the small sets of items that make one gate of a circuit hold.
//
// search.stet can't do this, since a goal has a copy of a part for each path to it. And where that
// search divides on any part, this one only divides on items. So it can't do worse than to try each
// small set, however many paths lead to the same one.

import ./circuits { Gate }
import ./prices { Price }
import ./progress { Progress, survey }
import ./depths

// The items that have been taken, in that order, and those that won't be.
type Branch { taken: List<Size>, ruled_out: List<Size> }

// Returns sets of at most `max_size` items that reach the goal, each in ascending order. Every
// minimal one is among them, and others may be too.
internal fn small_sets(gates: [Gate], goal: Size, max_size: Size) -> Set<List<Size>> {
  search = Search { gates, goal, max_size, layers: depths.layers(gates) }
  var found = Set<List<Size>>()
  var pending: List<Branch> = [Branch { taken: [], ruled_out: [] }]
  while pending.pop() is some(branch) {
    match search.next_step(branch) {
      :done => found.add(branch.taken.sorted())
      :dead_end => {}
      :fork(item) => {
        // The branch that's nearer its end goes on top, which keeps few of them waiting.
        pending.push(Branch { ..branch, ruled_out: branch.ruled_out + [item] })
        pending.push(Branch { ..branch, taken: branch.taken + [item] })
      }
    }
  }

  found
}

type Search { gates: [Gate], goal: Size, max_size: Size, layers: List<Size> }

// A branch is a dead end if no minimal set that's small enough can finish it.
type Step = done | dead_end | fork(Size)

fn Search.next_step(self, branch: Branch) -> Step {
  var states = survey(@gates, branch.taken, branch.ruled_out)
  if states[@goal].is_reached() { return :done }
  budget = @max_size - branch.taken.size
  if budget == 0 or not branch.is_promising(states[@goal]) { return :dead_end }

  depths.rule_out_deep(@gates, @layers, edit states, budget)
  priced = prices.rule_out_dear(@gates, edit states, @goal, budget)
  if not branch.is_promising(states[@goal]) { return :dead_end }
  :fork(@next_item(states, priced))
}

// If the latest item is no help with the goal, then no set that has it is minimal.
fn Branch.is_promising(self, goal: Progress) -> Bool {
  goal == :begun or (goal == :open and @taken.is_empty())
}

// Returns an unsettled item on the way to the goal. Any would give the right answer in the end. But
// a part that's begun is finished first, or the search would try every mix of half-finished parts.
fn Search.next_item(self, states: [Progress], priced: [Price]) -> Size {
  var at = @goal
  while @gates[at] is :at_least(_, parts) {
    at = parts.filter(part => states[part].is_unsettled()).min_by(part => {
      // A capability's own item waits for its dependencies, which could make it needless. And once
      // a shared part is ruled out, it no longer makes everything around it look cheap.
      is_lone_item = @gates[part] is :item and priced[part].places == 1
      (states[part] != :begun, is_lone_item, priced[part].share())
    }) else never
  }

  at
}
