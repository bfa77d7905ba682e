// Conditions over numbered items, which the search for repairs and failures works on.

part proofs/goals

// A goal is reached by taking items. Taking more of them never undoes it.
pub type Goal = item(Size) | at_least(Size, List<Goal>)

pub fn reached() -> Goal { :at_least(0, []) }
pub fn impossible() -> Goal { :at_least(1, []) }

pub fn Goal.is_reached(self) -> Bool { self is :at_least(0, _) }
pub fn Goal.is_impossible(self) -> Bool { self is :at_least(count, parts) and count > parts.size }

// Returns the goal of reaching `count` of the parts, without those that are already settled.
pub fn at_least(count: Int, take parts: List<Goal>) -> Goal {
  claim every taken: List<Size> {
    holds(result, taken) == (reached_count(old parts, taken) >= count)
  }

  claim every item: Size {
    if mentions(result, item) {
      any part in old parts { mentions(part, item) }
    }
  }

  prove every taken: List<Size> {
    reached_count(parts, taken)
      == parts.count(part => part.is_reached()) + reached_count(
        parts.filter(part => not part.is_reached() and not part.is_impossible()),
        taken,
      )
  } by {
    settled_parts_count_apart(parts, taken)
  }

  left = count - parts.count(part => part.is_reached())
  parts.retain(part => not part.is_reached() and not part.is_impossible())
  if left <= 0 { return reached() }
  if left > parts.size { return impossible() }
  if parts.size == 1 { return parts.remove(0) }
  :at_least(left, parts)
}

// Returns what's left of the goal once a part of it, wherever that appears, is reached or ruled
// out.
pub fn Goal.given(self, settled: Goal, is_reached: Bool) -> Goal {
  claim every taken: List<Size> {
    holds(result, taken) == holds_if(self, taken, settled, is_reached)
  }

  claim every item: Size {
    if mentions(result, item) { mentions(self, item) and settled != :item(item) }
  }

  if self == settled {
    return if is_reached { reached() } else { impossible() }
  }

  match self {
    :item(item) => :item(item)
    :at_least(count, parts) => {
      left = parts.map(part => part.given(settled, is_reached))
      prove every taken: List<Size> {
        reached_count(left, taken)
          == parts.count(part => holds_if(part, taken, settled, is_reached))
      }

      at_least(count, left)
    }
  }
}

// What it means for some items to reach a goal.
pub spec fn holds(goal: Goal, taken: [Size]) -> Bool {
  match goal {
    :item(item) => taken.has(item)
    :at_least(count, parts) => parts.count(part => holds(part, taken)) >= count
  }
}

// Whether an item is anywhere in a goal.
pub spec fn mentions(goal: Goal, item: Size) -> Bool {
  match goal {
    :item(other) => other == item
    :at_least(_, parts) => parts.any(part => mentions(part, item))
  }
}

pub spec fn reached_count(parts: [Goal], taken: [Size]) -> Int {
  parts.count(part => holds(part, taken))
}

// Whether they'd reach it if the answer for one part were fixed.
pub spec fn holds_if(goal: Goal, taken: [Size], settled: Goal, is_reached: Bool) -> Bool {
  if goal == settled { return is_reached }
  match goal {
    :item(item) => taken.has(item)
    :at_least(count, parts) =>
      parts.count(part => holds_if(part, taken, settled, is_reached)) >= count
  }
}
