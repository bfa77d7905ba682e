// Counts the places where each item appears in a goal, which tells the search what's out of reach
// and which item to settle next.

import ./goals { Goal }

// The price of one item. Prices are whole numbers, so that rounding can only lower a bound.
const item_price = 1 << 20

pub type Sharing { places: List<Size> }

pub fn Sharing.new(goal: Goal) -> Sharing {
  var places = List<Size>()
  count_places(goal, edit places)
  Sharing { places }
}

fn count_places(goal: Goal, edit places: List<Size>) {
  match goal {
    :item(item) => {
      places.grow_to(item + 1, 0)
      places[item] += 1
    }
    :at_least(_, parts) => for part in parts { count_places(part, edit places) }
  }
}

// Returns a number of items below which the goal can't be reached. It's exact if none is shared.
pub fn Sharing.fewest_items(self, goal: Goal) -> Int { @lowest_price(goal).ceil_div(item_price) }

// An item's price is split among its places, so that the parts can be priced separately and no item
// is paid for more than once.
fn Sharing.lowest_price(self, goal: Goal) -> Int {
  match goal {
    :item(item) => item_price / @places[item]
    :at_least(count, parts) => {
      var prices = parts.map(part => @lowest_price(part))
      if count < prices.size { prices.sort() }
      prices.first_items(count).sum()
    }
  }
}

// Of the parts that are single items, returns the one that appears in the most places.
pub fn Sharing.most_shared(self, parts: [Goal]) -> Size? {
  items = parts.filter_map(part => if part is :item(item) { item } else { none })
  items.max_by(item => @places[item])
}
