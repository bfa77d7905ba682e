// Finds the small sets of items that reach a goal.

import ./goals { Goal, at_least }
import ./sharing { Sharing }

// The items that have been taken, and what's left to reach.
type Branch { taken: List<Size>, goal: Goal }

// Returns sets of at most `max_size` items that reach the goal, each in ascending order. Every
// minimal one is among them. Where an item appears in several parts of the goal, others may be too.
pub fn small_sets(take goal: Goal, max_size: Size) -> Set<List<Size>> {
  var found = Set<List<Size>>()
  var pending: List<Branch> = [Branch { taken: [], goal }]
  while pending.pop() is some(branch) {
    if branch.goal.is_reached() {
      found.add(branch.taken.sorted())
      continue
    }

    if branch.goal.is_impossible() or branch.taken.size >= max_size { continue }
    sharing = Sharing(branch.goal)
    if branch.taken.size + sharing.fewest_items(branch.goal) > max_size { continue }

    // Each set either reaches this part or doesn't. The branch in which it does is nearer its end,
    // so that goes on top, which keeps few of them waiting.
    part = sharing.next_part(branch.goal)
    pending.push(Branch { taken: branch.taken, goal: branch.goal.given(part, false) })
    pending.push(branch.committed_to(part))
  }

  found
}

// A part with several items goes first in the new goal, so that it's finished before another is
// begun. Otherwise the search would try every mix of half-finished parts.
fn Branch.committed_to(self, take part: Goal) -> Branch {
  rest = @goal.given(part, true)
  match part {
    :item(item) => Branch { taken: @taken + [item], goal: rest }
    :at_least(_, _) => Branch { taken: @taken, goal: at_least(2, [part, rest]) }
  }
}
