// Counts the places where each item appears in a goal, which tells the search by parts what's out
// of reach and which part to settle next.

part proofs/sharing

import ../goals { Goal, holds, is_open, is_small, mentions, offers, weight }
import ./lowest_sums { sum_of_lowest }

// The price of one item. Prices are whole numbers, so that rounding can only lower a bound.
const item_price = 1 << 20

pub type Sharing { places: List<Size> }

internal fn Sharing.new(goal: Goal) -> Sharing {
  proved require is_small(goal)
  claim result.covers(goal) and result.knows(goal)

  var places = List<Size>()
  prove every item: Size {
    appearances(goal, item) <= weight(goal)
      and mentions(goal, item) == (appearances(goal, item) > 0)
  } by {
    appearances_are_mentions(goal, item)
  }

  count_places(goal, edit places)
  Sharing { places }
}

fn count_places(goal: Goal, edit places: List<Size>) {
  proved require every item: Size {
    tally(places, item) + appearances(goal, item) <= 1 << 33
      and (appearances(goal, item) == 0 or item < 1 << 56)
  }

  claim every item: Size {
    tally(places, item) == tally(old places, item) + appearances(goal, item)
  }

  match goal {
    :item(item) => {
      places.grow_to(item + 1, 0)
      places[item] += 1
    }
    :at_least(_, parts) => for at, part in parts {
      invariant every item: Size {
        tally(places, item)
          == tally(old places, item) + parts[..at].sum(done => appearances(done, item))
      }

      count_places(part, edit places)
    }
  }
}

pub fn Sharing.has_shared_item(self) -> Bool { @places.any(count => count > 1) }

// Returns a number of items below which the goal can't be reached. It's exact if none is shared.
internal fn Sharing.fewest_items(self, goal: Goal) -> Int {
  proved require @knows(goal), weight(goal) <= 1 << 33
  claim 0 <= result <= weight(goal)
  claim every taken: List<Size> {
    if @covers(goal) and holds(goal, taken) { result <= taken.size }
  } by {
    // The price is at most what the items pay, which is at most their own prices.
    no_item_is_overpaid(self, goal, taken)
  }

  @lowest_price(goal).ceil_div(item_price)
}

// An item's price is split among its places, so that the parts can be priced separately and no item
// is paid for more than once.
fn Sharing.lowest_price(self, goal: Goal) -> Int {
  proved require @knows(goal), weight(goal) <= 1 << 33
  claim 0 <= result <= weight(goal) * item_price
  claim every taken: List<Size> {
    if holds(goal, taken) { result <= @paid(goal, taken) }
  }

  match goal {
    :item(item) => item_price / @places[item]
    :at_least(count, parts) => {
      var prices = parts.map(part => @lowest_price(part))
      spec unsorted = prices
      proof prices_add_up(parts, prices)
      total = Int(sum_of_lowest(edit prices, count))
      prove every taken: List<Size> {
        if holds(goal, taken) { total <= @paid(goal, taken) }
      } by {
        payments_add_up(self, count, parts, taken)
        reached_parts_are_paid_for(self, parts, unsorted, taken)
      }

      total
    }
  }
}

// Returns the part of a goal to settle next. Any part would give the right answer in the end. But
// once a shared one is ruled out, it no longer makes everything around it look cheap, so those go
// first.
internal fn Sharing.next_part(self, goal: Goal) -> Goal {
  proved require is_open(goal), @knows(goal)
  claim is_open(result) and (result is :item(_) or offers(goal, result))
  claim every item: Size {
    if mentions(result, item) { mentions(goal, item) }
  }

  :at_least(count, parts) = goal else return goal
  if count < parts.size { return @most_shared(parts).part }
  parts.first_where(part => part is :item(_)) else @next_part(parts[0])
}

type SharedPart { part: read Goal, copies: Size }

// One alternative is enough to reach an any-of, so its parts compete with these. The count comes
// back with the winner, so that nested any-ofs aren't counted again at each level.
fn Sharing.most_shared(self, parts: [Goal]) -> SharedPart {
  proved require parts.size > 0, parts.all(part => is_open(part) and @knows(part))
  claim is_open(result.part)
    and any part in parts { part == result.part or offers(part, result.part) }
  claim every item: Size {
    if mentions(result.part, item) {
      any part in parts { mentions(part, item) }
    }
  }

  rivals = parts.map(part => match part {
    :at_least(1, alternatives) => @most_shared(alternatives)
    else => SharedPart { part, copies: @copies(part) }
  })

  rivals.max_by(rival => rival.copies) else never
}

// Estimates in how many places a goal appears, or for an any-of, its most shared alternative.
fn Sharing.copies(self, goal: Goal) -> Size {
  proved require is_open(goal), @knows(goal)

  match goal {
    :item(item) => @places[item]
    :at_least(count, parts) => {
      counts = parts.map(part => @copies(part))
      (if count == 1 { counts.max() } else { counts.min() }) else never
    }
  }
}

// Whether every place in the goal has been counted.
pub spec fn Sharing.covers(self, goal: Goal) -> Bool {
  every item: Size { appearances(goal, item) <= tally(@places, item) }
}

// Whether each of the goal's items has been counted in some place.
pub spec fn Sharing.knows(self, goal: Goal) -> Bool {
  every item: Size {
    if mentions(goal, item) { tally(@places, item) > 0 }
  }
}
