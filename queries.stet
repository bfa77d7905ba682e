// What the searches in search/ are asked: which sets of at most `max_size` items reach a goal?
//
// These types carry what a search requires. The ways into that folder have to be `pub`, and every
// importer would have to prove a `proved require` on those again.

import ./circuits { Gate, is_wired }
import ./goals { Goal, has_items_below, is_simplified, is_small }

// The goal is a tree, for search/race.stet.
pub type GoalQuery {
  pub readonly goal: read Goal,
  pub readonly item_count: Size,
  pub readonly max_size: Size,
}
  claim is_simplified(@goal) and is_small(@goal) and has_items_below(@goal, @item_count)

internal fn GoalQuery.new(goal: Goal, item_count: Size, max_size: Size) -> GoalQuery {
  proved require is_simplified(goal), is_small(goal), has_items_below(goal, item_count)

  GoalQuery { goal, item_count, max_size }
}

// The goal is one gate of a circuit, for search/by_items.stet.
pub type CircuitQuery {
  pub readonly gates: [Gate],
  pub readonly goal: Size,
  pub readonly max_size: Size,
}
  claim is_wired(@gates) and @goal < @gates.size

internal fn CircuitQuery.new(gates: [Gate], goal: Size, max_size: Size) -> CircuitQuery {
  proved require is_wired(gates), goal < gates.size

  CircuitQuery { gates, goal, max_size }
}
