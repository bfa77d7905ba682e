// Puts a lower bound on the items that each gate still takes, by giving each item a price and
// splitting that among all the places that it's in.

part proofs/price_bound

import ../circuits { Gate, holds, is_set, is_wired }
import ./lowest_sums { covers, one_more_share, sum_of_lowest }
import ./progress { Progress, Trial }

// The price of one item. Prices are whole numbers, and the longest list of these adds up to an Int.
const item_price = 1 << 14

// `places` counts the unsettled gates on the way to the goal that have this one as a part.
pub data Price { total: Int = 0, places: Places = 0 }

// This has room for the most parts in each of the most gates.
pub type Places = i128 where it >= 0

// What one of its places pays. A gate that's already reached has none, and is free.
pub fn Price.share(self) -> Int {
  // Most gates have one place, and dividing by an i128 is slow.
  if @places == 1 { return @total }
  if @places == 0 { 0 } else { Int(@total / @places) }
}

pub fn Price.items(self) -> Int { @total.ceil_div(item_price) }

// Rules out each gate that would take more than `budget` further items, and returns the prices that
// show it. A gate's price is split among its places, so that the parts of a group can be priced
// separately and no item is paid for more than once.
internal fn rule_out(
  gates: [Gate],
  edit states: List<Progress>,
  goal: Size,
  budget: Size,
) -> List<Price> {
  proved require is_wired(gates), goal < gates.size == states.size
  proved require progress.fall_short(gates, states)
  claim result.size == states.size == gates.size
  claim every at, state in states { state.is_reached() == (old states)[at].is_reached() }
  claim every at, state in states {
    if state.is_unsettled() {
      (old states)[at].is_unsettled() and progress.leads_on(gates[at], states)
    }
  }

  claim every trial: Trial {
    if trial.fits(gates, old states) and trial.missing.size <= budget { trial.fits(gates, states) }
  }

  var prices = count_places(gates, states, goal)
  var unpaid = copy prices, shares = List<Int>()
  for at, gate in gates {
    invariant every i, price in unpaid { price.total >= 0 and (i < at or price.total == 0) }
    invariant unpaid.sum(price => price.total) <= at * item_price
    invariant every trial: Trial {
      if trial.fits(gates, old states) and trial.missing.size <= budget {
        trial.fits(gates, states)
          and owed(unpaid, reached_by(trial, gates))
            <= item_price * trial.missing.count(item => item < at)
      }
    }

    if not states[at].is_unsettled() { continue }
    spec unpaid_before = unpaid
    var total = item_price, state = states[at]
    if gate is :at_least(count, parts) {
      proof progress.a_group_follows_its_parts(gates, at, count, parts, states)
      state = progress.of_group(count, parts, states)

      // A group that's no use to the goal isn't among its parts' places. If it took a share, it
      // would leave them free for the groups that are.
      total = if prices[at].places == 0 {
        0
      } else {
        pay_for(count, parts, states, edit unpaid, edit shares)
      }
    }

    prove every trial: Trial {
      if trial.fits(gates, states) {
        owed(unpaid, reached_by(trial, gates))
            + (if holds(gates, at, trial.wanted) { total } else { 0 })
          <= owed(unpaid_before, reached_by(trial, gates))
            + if trial.missing.has(at) { item_price } else { 0 }
      }
    } by {
      circuits.a_group_counts_its_parts(gates, at, trial.wanted)
    }

    prove every trial: Trial {
      trial.missing.count(item => item < at) + Int(trial.missing.has(at))
        <= trial.missing.count(item => item < at + 1)
        <= trial.missing.size
    }

    states[at] = if total.ceil_div(item_price) > budget { :ruled_out } else { state }
    prices[at].total = total
    proof a_change_is_owed(unpaid, at, Price { ..unpaid[at], total })
    unpaid[at].total = total
  }

  prices
}

// Takes a share of each part's price, and returns the sum of the cheapest `count`. `shares` is
// scratch space.
fn pay_for(
  count: Size,
  parts: [Size],
  states: [Progress],
  edit unpaid: List<Price>,
  edit shares: List<Int>,
) -> Int {
  proved require unpaid.size == states.size, every part in parts { part < states.size }
  proved require unpaid.all(price => price.total >= 0), unpaid.sum(price => price.total) <= 1 << 62
  claim unpaid.size == states.size
  claim every at, price in unpaid { 0 <= price.total <= (old unpaid)[at].total }
  claim 0 <= result <= (old unpaid).sum(price => price.total) - unpaid.sum(price => price.total)
  claim every reached: List<Bool> { owed(unpaid, reached) <= owed(old unpaid, reached) }
  claim every reached: List<Bool> {
    if parts.count(part => is_set(reached, part) and states[part] != :ruled_out) >= count {
      result <= owed(old unpaid, reached) - owed(unpaid, reached)
    }
  }

  shares.clear()
  for at, part in parts {
    invariant every i, price in unpaid { 0 <= price.total <= (old unpaid)[i].total }
    invariant shares.sum()
      == (old unpaid).sum(price => price.total) - unpaid.sum(price => price.total)
    invariant every reached: List<Bool> {
      covers(
        owed(old unpaid, reached) - owed(unpaid, reached),
        parts[..at].count(each => is_set(reached, each) and states[each] != :ruled_out),
        shares,
      )
    }

    if states[part] == :ruled_out { continue }
    share = unpaid[part].share()
    rest = Price { total: unpaid[part].total - share, places: max(unpaid[part].places - 1, 0) }
    proof a_change_is_owed(unpaid, part, rest)
    prove every reached: List<Bool> {
      covers(
        owed(old unpaid, reached) - owed(unpaid.with_item_at(part, rest), reached),
        parts[..at + 1].count(each => is_set(reached, each) and states[each] != :ruled_out),
        shares + [share],
      )
    } by {
      one_more_share(
        owed(old unpaid, reached) - owed(unpaid, reached),
        parts[..at].count(each => is_set(reached, each) and states[each] != :ruled_out),
        shares,
        share,
        if is_set(reached, part) { share } else { 0 },
      )
    }

    unpaid[part] = rest
    shares.push(share)
  }

  Int(sum_of_lowest(edit shares, count))
}

fn count_places(gates: [Gate], states: [Progress], goal: Size) -> List<Price> {
  proved require is_wired(gates), goal < gates.size == states.size
  claim result.size == gates.size and every price in result { price.total == 0 }

  var prices = List.filled(gates.size, Price {})
  prices[goal].places = 1
  for at, gate in reverse gates {
    if prices[at].places > 0 and gate is :at_least(_, parts) {
      for done, part in parts {
        invariant every price in prices {
          price.total == 0
            and 0 <= price.places <= 1 + (gates.size - at - 1) * Size.max_items() + done
        }

        if states[part].is_unsettled() { prices[part].places += 1 }
      }
    }
  }

  prices
}
