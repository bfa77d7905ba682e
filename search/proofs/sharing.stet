part of sharing

spec fn appearances(goal: Goal, item: Size) -> Int {
  claim result >= 0

  match goal {
    :item(other) => Int(other == item)
    :at_least(_, parts) => parts.sum(part => appearances(part, item))
  }
}

spec fn tally(places: [Size], item: Size) -> Int {
  if item < places.size { places[item] } else { 0 }
}

// The part of an item's price that each of its places bears.
spec fn Sharing.share(self, item: Size) -> Int {
  claim result >= 0 and result * tally(@places, item) <= item_price

  if tally(@places, item) == 0 { 0 } else { item_price / tally(@places, item) }
}

// What the taken items pay at their places in a goal.
spec fn Sharing.paid(self, goal: Goal, taken: [Size]) -> Int {
  claim result >= 0

  if taken.size == 0 { return 0 }
  @paid(goal, taken[1..]) + appearances(goal, taken[0]) * @share(taken[0])
}

// This is why the price is a bound: over all of its places, an item pays at most its own price.
proof fn no_item_is_overpaid(sharing: Sharing, goal: Goal, taken: [Size]) {
  claim if sharing.covers(goal) { sharing.paid(goal, taken) <= taken.size * item_price }
}

proof fn payments_add_up(sharing: Sharing, count: Size, parts: List<Goal>, taken: [Size]) {
  require parts.size <= Size.max_items()
  claim sharing.paid(:at_least(count, parts), taken) == parts.sum(part => sharing.paid(part, taken))

  if taken.size == 0 { return }
  item = taken[0]
  payments_add_up(sharing, count, parts, taken[1..])
  sum_scaled(
    parts,
    sharing.share(item),
    part => appearances(part, item),
    part => appearances(part, item) * sharing.share(item),
  )
  prove every part in parts {
    sharing.paid(part, taken)
      == sharing.paid(part, taken[1..]) + appearances(part, item) * sharing.share(item)
  }
}

proof fn reached_parts_are_paid_for(sharing: Sharing, parts: [Goal], prices: [Int], taken: [Size]) {
  require prices.size == parts.size
  require every i in 0..parts.size {
    not holds(parts[i], taken) or prices[i] <= sharing.paid(parts[i], taken)
  }

  claim lowest_sums.covers(
    parts.sum(part => sharing.paid(part, taken)),
    goals.reached_count(parts, taken),
    prices,
  )

  if parts.size == 0 { return }
  last = parts.size - 1
  reached_parts_are_paid_for(sharing, parts[..last], prices[..last], taken)
}

proof fn appearances_are_mentions(goal: Goal, item: Size) {
  claim appearances(goal, item) <= weight(goal)
  claim mentions(goal, item) == (appearances(goal, item) > 0)

  if goal is :at_least(_, parts) {
    prove every part in parts {
      appearances(part, item) <= weight(part)
        and mentions(part, item) == (appearances(part, item) > 0)
    } by {
      appearances_are_mentions(part, item)
    }
  }
}

proof fn prices_add_up(parts: [Goal], prices: [Int]) {
  require prices.size == parts.size,
    every i, part in parts { prices[i] <= weight(part) * item_price }
  claim prices.sum() <= parts.sum(part => weight(part)) * item_price

  if parts.size > 0 {
    prices_add_up(parts[..parts.size - 1], prices[..parts.size - 1])
  }
}
