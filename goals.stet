// Conditions over numbered items, which the search for repairs and failures works on.

// A goal is reached by taking items. Taking more of them never undoes it.
pub type Goal = item(Size) | at_least(Size, List<Goal>)

pub fn reached() -> Goal { :at_least(0, []) }
pub fn impossible() -> Goal { :at_least(1, []) }

pub fn Goal.is_reached(self) -> Bool { self is :at_least(0, _) }
pub fn Goal.is_impossible(self) -> Bool { self is :at_least(count, parts) and count > parts.size }

// Returns the goal of reaching `count` of the parts, without those that are already settled.
pub fn at_least(count: Int, take parts: List<Goal>) -> Goal {
  left = count - parts.count(part => part.is_reached())
  parts.retain(part => not part.is_reached() and not part.is_impossible())
  if left <= 0 { return reached() }
  if left > parts.size { return impossible() }
  if parts.size == 1 { return parts.remove(0) }
  :at_least(left, parts)
}

// Returns what's left of the goal once a part of it, wherever that appears, is reached or ruled
// out.
pub fn Goal.given(self, settled: Goal, is_reached: Bool) -> Goal {
  if self == settled {
    return if is_reached { reached() } else { impossible() }
  }

  match self {
    :item(item) => :item(item)
    :at_least(count, parts) => at_least(count, parts.map(part => part.given(settled, is_reached)))
  }
}
