part of goals

proof fn settled_parts_count_apart(parts: [Goal], taken: [Size]) {
  claim reached_count(parts, taken)
    == parts.count(part => part.is_reached()) + reached_count(
      parts.filter(part => not part.is_reached() and not part.is_impossible()),
      taken,
    )
}

// Supposing that a part is reached can only help, and ruling it out can only hurt. Neither makes a
// difference if it's so anyway.
pub proof fn settling_is_faithful(goal: Goal, taken: [Size], settled: Goal) {
  claim if holds_if(goal, taken, settled, false) { holds(goal, taken) }
  claim holds_if(goal, taken, settled, holds(settled, taken)) == holds(goal, taken)

  if goal is :at_least(_, parts) {
    prove every part in parts {
      (not holds_if(part, taken, settled, false) or holds(part, taken))
        and holds_if(part, taken, settled, holds(settled, taken)) == holds(part, taken)
    } by {
      settling_is_faithful(part, taken, settled)
    }
  }
}

// Once an item is settled, it doesn't matter whether it's among the rest.
pub proof fn settled_item_is_ignored(goal: Goal, one: [Size], other: [Size], item: Size) {
  require every each: Size { each == item or one.has(each) == other.has(each) }
  claim holds_if(goal, one, :item(item), true) == holds_if(goal, other, :item(item), true)

  if goal is :at_least(_, parts) {
    prove every part in parts {
      holds_if(part, one, :item(item), true) == holds_if(part, other, :item(item), true)
    } by {
      settled_item_is_ignored(part, one, other, item)
    }
  }
}
