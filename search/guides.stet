// Picks the item that the search by items divides on next. Any would give the right answer in the
// end, so all of this is only for speed.

import ../circuits { Gate, is_wired }
import ./overlaps { Overlap }
import ./price_bound { Price }
import ./progress { Progress }

// What the bounds found out. Nothing is `shared` if each gate has just one place.
pub data Guide { priced: List<Price>, shared: Shared? = none }

// What the parts of each group share, and how many items each gate takes, allowing for that.
pub data Shared { overlaps: Map<Size, Overlap>, fewest: List<Size> }

// Walks down from the goal to an unsettled item.
internal fn Guide.next_item(self, gates: [Gate], states: [Progress], goal: Size) -> Size {
  proved require is_wired(gates), goal < gates.size, gates.size == states.size == @priced.size
  proved require states[goal].is_unsettled(), @leads_down()
  proved require every at, state in states {
    if state.is_unsettled() { progress.leads_on(gates[at], states) }
  }

  claim gates.get(result) == :item and states[result].is_unsettled()

  var at = goal, order = Order.nearest_first
  while gates[at] is :at_least(count, parts) {
    invariant at < gates.size and states[at].is_unsettled()
    decreases at

    left = parts.filter(part => states[part].is_unsettled())
    order = @order_for(at, progress.shortfall(count, parts, states), left.size, above: order)
    best = left.min_by(part => @turn(part, gates[part], states[part], order)) else never
    at = @next_gate(at, best, states)
  }

  at
}

// A part that's begun is finished first, or the search would try every mix of half-finished parts.
// Next comes what several parts share, since once that's settled, their bounds add up.
fn Guide.next_gate(self, group: Size, best_part: Size, states: [Progress]) -> Size {
  proved require best_part < group < states.size, states[best_part].is_unsettled(), @leads_down()
  claim result < group and states[result].is_unsettled()

  if states[best_part] == :begun { return best_part }
  most_shared = @shared?.overlaps.get(group)?.most_shared else return best_part
  if states[most_shared].is_unsettled() { most_shared } else { best_part }
}

// How a group's parts are ordered by their distance, which is the number of items that they take.
type Order = nearest_first | farthest_first | unmeasured

fn Guide.order_for(self, group: Size, needed: Int, left: Size, above: Order) -> Order {
  // If there was no time to measure what a group's parts share, distances mislead from there down.
  was_skipped = needed > 1 and @shared is some(shared) and not shared.overlaps.has(group)
  if was_skipped or above == :unmeasured { return :unmeasured }

  // If they're all needed, a dead end in the farthest is then found just once.
  if needed == left { :farthest_first } else { :nearest_first }
}

// The part with the lowest turn is the best. Each field settles a tie in those above it.
type Turn {
  is_not_begun: Bool,
  by_distance: Int,

  // A capability's own item waits for its dependencies, which could make it needless.
  is_lone_item: Bool,

  // Once a widely shared part is ruled out, it no longer makes everything around it look cheap.
  share_of_price: Int,
}

Turn is Ordered

fn Guide.turn(self, part: Size, gate: Gate, state: Progress, order: Order) -> Turn {
  proved require part < @priced.size

  Turn {
    is_not_begun: state != :begun,
    by_distance: match order {
      :nearest_first => @distance(part)
      :farthest_first => -@distance(part)
      :unmeasured => 0
    },
    is_lone_item: gate is :item and @priced[part].places == 1,
    share_of_price: @priced[part].share(),
  }
}

fn Guide.distance(self, at: Size) -> Int {
  proved require at < @priced.size

  max(@priced[at].items(), @shared?.fewest.get(at) else 0)
}

// Whether what each group's parts share comes before that group.
pub spec fn Guide.leads_down(self) -> Bool {
  shared = @shared else return true
  overlaps.lead_down(shared.overlaps)
}
