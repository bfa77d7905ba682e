// Puts a lower bound on the items that each gate still takes, by counting layers. To repair a stack
// that's all down takes an item from each layer, whichever path is followed. Prices can't show
// that, since they're split among the paths.

import ./circuits { Gate }
import ./progress { Progress }

// A gate takes at least this many `items`, from layers that are no higher than `top`.
type Depth { items: Size = 0, top: Size = 0 }

// Gives each item a layer, which is the position of the first group that has it. Any numbers would
// give a true bound, and these put a capability above its dependencies.
internal fn layers(gates: [Gate]) -> List<Size> {
  var found = List.filled(gates.size, Size(0))
  for at, gate in reverse gates {
    if gate is :at_least(_, parts) {
      for part in parts { found[part] = at }
    }
  }

  found
}

// Rules out gates that would take more than `budget` further items.
internal fn rule_out_deep(
  gates: [Gate],
  layer_of: [Size],
  edit states: List<Progress>,
  budget: Size,
) {
  var depths = List.filled(gates.size, Depth {})
  for at, gate in gates {
    if not states[at].is_unsettled() { continue }
    depths[at] = match gate {
      :item => Depth { items: 1, top: layer_of[at] }
      :at_least(count, parts) if count == parts.size => of_all(gates, parts, depths)
      :at_least(_, parts) => of_any(parts, states, depths)
    }

    if depths[at].items > budget { states[at] = :ruled_out }
  }
}

fn of_all(gates: [Gate], parts: [Size], depths: [Depth]) -> Depth {
  var whole = Depth {}
  for part in parts {
    Depth { items, top } = depths[part]
    is_new_layer = gates[part] is :item and top > whole.top
    whole.items = if is_new_layer { whole.items + items } else { max(whole.items, items) }
    whole.top = max(whole.top, top)
  }

  whole
}

fn of_any(parts: [Size], states: [Progress], depths: [Depth]) -> Depth {
  var least = Depth { items: depths.size }
  for part in parts {
    if states[part] == :ruled_out { continue }
    least.items = min(least.items, depths[part].items)
    least.top = max(least.top, depths[part].top)
  }

  least
}
