// Conditions over numbered items, which the search for repairs and failures works on.

part proofs/goals

// A goal is reached by taking items. Taking more of them never undoes it.
pub type Goal = item(Size) | at_least(Size, List<Goal>)

pub fn reached() -> Goal { :at_least(0, []) }
pub fn impossible() -> Goal { :at_least(1, []) }

pub fn Goal.is_reached(self) -> Bool { self is :at_least(0, _) }
pub fn Goal.is_impossible(self) -> Bool { self is :at_least(count, parts) and count > parts.size }

// Returns in how many places the goal has an item.
internal fn Goal.places(self) -> Size {
  proved require weight(self) <= 1 << 33
  claim result <= weight(self)

  :at_least(_, parts) = self else return 1
  var total = 0
  for at, part in parts {
    invariant 0 <= total <= parts[..at].sum(done => weight(done))

    total += part.places()
  }

  total
}

// Returns the goal of reaching `count` of the parts, without those that are already settled.
internal fn at_least(count: Int, take parts: List<Goal>) -> Goal {
  proved require count >= -(1 << 56)
  claim every taken: List<Size> {
    holds(result, taken) == (reached_count(old parts, taken) >= count)
  }

  claim every item: Size {
    if mentions(result, item) {
      any part in old parts { mentions(part, item) }
    }
  }

  claim if (old parts).all(part => is_simplified(part)) { is_simplified(result) }
  claim weight(result)
    <= (old parts).sum(part => weight(part))
      + if count < (old parts).size { (old parts).count(part => not is_settled(part)) } else { 0 }

  proof unsettled_parts_weigh_less(parts)
  prove every taken: List<Size> {
    reached_count(parts, taken)
      == parts.count(part => part.is_reached()) + reached_count(
        parts.filter(part => not part.is_reached() and not part.is_impossible()),
        taken,
      )
  } by {
    settled_parts_count_apart(parts, taken)
  }

  left = count - parts.count(part => part.is_reached())
  parts.retain(part => not part.is_reached() and not part.is_impossible())
  if left <= 0 { return reached() }
  if left > parts.size { return impossible() }
  if parts.size == 1 { return parts.remove(0) }
  :at_least(left, parts)
}

// Returns what's left of the goal once a part of it, wherever that appears, is reached or ruled
// out.
pub fn Goal.given(self, settled: Goal, is_reached: Bool) -> Goal {
  claim every taken: List<Size> {
    holds(result, taken) == holds_if(self, taken, settled, is_reached)
  }

  claim every item: Size {
    if mentions(result, item) { mentions(self, item) and settled != :item(item) }
  }

  claim is_simplified(result)
  claim weight(result) <= weight(self)
  claim if settled is :item(item) and mentions(self, item) { weight(result) < weight(self) }
  claim if offers(self, settled) { weight(result) + weight(settled) < weight(self) }
  claim if self == settled { is_settled(result) and weight(result) == 0 }

  if self == settled {
    return if is_reached { reached() } else { impossible() }
  }

  match self {
    :item(item) => :item(item)
    :at_least(count, parts) => {
      left = parts.map(part => part.given(settled, is_reached))

      proof settling_lightens_a_group(count, parts, left, settled)
      at_least(count, left)
    }
  }
}

// What it means for some items to reach a goal.
pub spec fn holds(goal: Goal, taken: [Size]) -> Bool {
  match goal {
    :item(item) => taken.has(item)
    :at_least(count, parts) => parts.count(part => holds(part, taken)) >= count
  }
}

// Whether an item is anywhere in a goal.
pub spec fn mentions(goal: Goal, item: Size) -> Bool {
  match goal {
    :item(other) => other == item
    :at_least(_, parts) => parts.any(part => mentions(part, item))
  }
}

pub spec fn has_items_below(goal: Goal, item_count: Size) -> Bool {
  every item: Size {
    if mentions(goal, item) { item < item_count }
  }
}

pub spec fn reached_count(parts: [Goal], taken: [Size]) -> Int {
  parts.count(part => holds(part, taken))
}

// Whether they'd reach it if the answer for one part were fixed.
pub spec fn holds_if(goal: Goal, taken: [Size], settled: Goal, is_reached: Bool) -> Bool {
  if goal == settled { return is_reached }
  match goal {
    :item(item) => taken.has(item)
    :at_least(count, parts) =>
      parts.count(part => holds_if(part, taken, settled, is_reached)) >= count
  }
}

spec fn is_settled(goal: Goal) -> Bool {
  goal is :at_least(count, parts) and (count == 0 or count > parts.size)
}

// Whether nothing in the goal is settled, and each of its groups has several parts.
pub spec fn is_open(goal: Goal) -> Bool {
  match goal {
    :item(_) => true
    :at_least(count, parts) =>
      1 <= count <= parts.size and parts.size > 1 and parts.all(part => is_open(part))
  }
}

// Whether a goal is as `at_least` leaves it: either open, or settled with no parts.
pub spec fn is_simplified(goal: Goal) -> Bool {
  is_open(goal) or (goal is :at_least(_, parts) and parts.size == 0)
}

// How much there is to decide in a goal: its items, and the parts that their groups could do
// without. Each step of the search lowers it.
pub spec fn weight(goal: Goal) -> Int {
  claim result >= 0

  match goal {
    :item(_) => 1
    :at_least(count, parts) => parts.sum(part => weight(part))
      + if count < parts.size { parts.size } else { 0 }
  }
}

// Whether a part is somewhere in the goal, in a group that could do without it.
pub spec fn offers(goal: Goal, wanted: Goal) -> Bool {
  claim if result { weight(wanted) < weight(goal) }

  :at_least(count, parts) = goal else return false
  parts.any(part => (part == wanted and count < parts.size) or offers(part, wanted))
}

// Whether a goal is small enough that its items can be counted and priced without an overflow.
pub spec fn is_small(goal: Goal) -> Bool {
  weight(goal) <= 1 << 33 and every item: Size {
    if mentions(goal, item) { item < 1 << 56 }
  }
}
