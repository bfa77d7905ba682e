// Finds the small sets of items that reach a goal.

import ./goals { Goal, at_least }
import ./sharing { Sharing }

// The items that have been taken, and what's left to reach.
type Branch { taken: List<Size>, goal: Goal }

// The ways to reach a goal are those with and without an item, or those of two simpler goals.
type Fork = on_item(Size) | either(Goal, Goal)

// Returns sets of at most `max_size` items that reach the goal, each in ascending order. Every
// minimal one is among them. Where an item appears in several parts of the goal, others may be too.
pub fn small_sets(take goal: Goal, max_size: Size) -> Set<List<Size>> {
  var found = Set<List<Size>>()
  var pending: List<Branch> = [Branch { taken: [], goal }]
  while pending.pop() is some(branch) {
    if branch.goal.is_reached() {
      found.add(branch.taken.sorted())
      continue
    }

    if branch.goal.is_impossible() or branch.taken.size >= max_size { continue }
    sharing = Sharing(branch.goal)
    if branch.taken.size + sharing.fewest_items(branch.goal) > max_size { continue }

    // The branch that's nearer its end goes on top, which keeps few of them waiting.
    match take fork(branch.goal, sharing) {
      :on_item(item) => {
        pending.push(Branch { taken: branch.taken, goal: branch.goal.given(item, false) })
        pending.push(Branch { taken: branch.taken + [item], goal: branch.goal.given(item, true) })
      }
      :either(first, second) => {
        pending.push(Branch { taken: branch.taken, goal: second })
        pending.push(Branch { taken: branch.taken, goal: first })
      }
    }
  }

  found
}

// The search commits to a part before it takes that part's items, and then has to finish it.
// Otherwise it would try every mix of half-finished parts.
fn fork(goal: Goal, sharing: Sharing) -> Fork {
  match goal {
    :item(item) => :on_item(item)
    :at_least(count, parts) => {
      if sharing.most_shared(parts) is some(item) { return :on_item(item) }
      first = parts.first() else panic("a goal that isn't settled has parts")
      rest = parts[1..]
      if count < parts.size {
        return :either(both(first, at_least(count - 1, rest)), at_least(count, rest))
      }

      match take fork(first, sharing) {
        :on_item(item) => :on_item(item)
        :either(one, other) =>
          :either(at_least(count, [one] + rest), at_least(count, [other] + rest))
      }
    }
  }
}

fn both(take one: Goal, take other: Goal) -> Goal { at_least(2, [one, other]) }
