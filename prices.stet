// Puts a lower bound on the items that each gate of a circuit still takes.

import ./circuits { Gate }
import ./progress { Progress }

// The price of one item. Prices are whole numbers, and the longest list of these adds up to an Int.
const item_price = 1 << 14

// `places` counts the unsettled gates on the way to the goal that have this one as a part.
pub data Price { total: Int = 0, places: Size = 0 }

// What one of its places pays. A gate that's already reached has none, and is free.
pub fn Price.share(self) -> Int {
  if @places == 0 { 0 } else { @total / @places }
}

// Rules out each gate that would take more than `budget` further items, and returns the prices that
// show it. A gate's price is split among its places, so that the parts of a group can be priced
// separately and no item is paid for more than once.
internal fn rule_out_dear(
  gates: [Gate],
  edit states: List<Progress>,
  goal: Size,
  budget: Size,
) -> List<Price> {
  var prices = count_places(gates, states, goal)
  var unpaid = copy prices, shares = List<Int>()
  for at, gate in gates {
    if not states[at].is_unsettled() { continue }
    var total = item_price
    if gate is :at_least(count, parts) {
      states[at] = progress.of_group(count, parts, states)
      collect_shares(parts, states, edit unpaid, edit shares)
      total = cheapest(edit shares, count)
    }

    if total.ceil_div(item_price) > budget { states[at] = :ruled_out }
    prices[at].total = total
    unpaid[at].total = total
  }

  prices
}

fn collect_shares(
  parts: [Size],
  states: [Progress],
  edit unpaid: List<Price>,
  edit shares: List<Int>,
) {
  shares.clear()
  for part in parts {
    if states[part] != :ruled_out { shares.push(unpaid[part].take_share()) }
  }
}

fn cheapest(edit shares: List<Int>, count: Size) -> Int {
  if count < shares.size { shares.sort() }
  shares.first_items(count).sum()
}

fn Price.take_share(edit self) -> Int {
  share = @share()
  @total -= share
  if @places > 0 { @places -= 1 }
  share
}

fn count_places(gates: [Gate], states: [Progress], goal: Size) -> List<Price> {
  var prices = List.filled(gates.size, Price {})
  prices[goal].places = 1
  for at, gate in reverse gates {
    if prices[at].places > 0 and gate is :at_least(_, parts) {
      for part in parts {
        if states[part].is_unsettled() { prices[part].places += 1 }
      }
    }
  }

  prices
}
