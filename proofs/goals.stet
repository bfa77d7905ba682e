part of goals

proof fn settled_parts_count_apart(parts: [Goal], taken: [Size]) {
  claim reached_count(parts, taken)
    == parts.count(part => part.is_reached()) + reached_count(
      parts.filter(part => not part.is_reached() and not part.is_impossible()),
      taken,
    )
}

// Supposing that a part is reached can only help, and ruling it out can only hurt. Neither makes a
// difference if it's so anyway.
pub proof fn settling_is_faithful(goal: Goal, taken: [Size], settled: Goal) {
  claim if holds_if(goal, taken, settled, false) { holds(goal, taken) }
  claim holds_if(goal, taken, settled, holds(settled, taken)) == holds(goal, taken)

  if goal is :at_least(_, parts) {
    prove every part in parts {
      (not holds_if(part, taken, settled, false) or holds(part, taken))
        and holds_if(part, taken, settled, holds(settled, taken)) == holds(part, taken)
    } by {
      settling_is_faithful(part, taken, settled)
    }
  }
}

// Once an item is settled, it doesn't matter whether it's among the rest.
pub proof fn settled_item_is_ignored(goal: Goal, one: [Size], other: [Size], item: Size) {
  require every each: Size { each == item or one.has(each) == other.has(each) }
  claim holds_if(goal, one, :item(item), true) == holds_if(goal, other, :item(item), true)

  if goal is :at_least(_, parts) {
    prove every part in parts {
      holds_if(part, one, :item(item), true) == holds_if(part, other, :item(item), true)
    } by {
      settled_item_is_ignored(part, one, other, item)
    }
  }
}

proof fn unsettled_parts_weigh_less(parts: [Goal]) {
  spec open = parts.filter(part => not part.is_reached() and not part.is_impossible())

  claim open.sum(part => weight(part)) <= parts.sum(part => weight(part))
  claim open.size == parts.count(part => not is_settled(part))
  claim open.size + parts.count(part => part.is_reached()) <= parts.size
}

proof fn settling_lightens_a_group(count: Size, parts: List<Goal>, left: [Goal], settled: Goal) {
  require left.size == parts.size
  require every i, part in parts {
    weight(left[i]) <= weight(part)
      and (if settled is :item(item) and mentions(part, item) {
        weight(left[i]) < weight(part)
      } else {
        true
      })
      and (if offers(part, settled) {
        weight(left[i]) + weight(settled) < weight(part)
      } else {
        true
      })
      and (if part == settled { is_settled(left[i]) and weight(left[i]) == 0 } else { true })
  }

  spec goal = Goal.at_least(count, parts)
  spec after = left.sum(part => weight(part))
    + if count < left.size { left.count(part => not is_settled(part)) } else { 0 }

  claim after <= weight(goal)
  claim if settled is :item(item) and mentions(goal, item) { after < weight(goal) }
  claim if offers(goal, settled) { after + weight(settled) < weight(goal) }
}
