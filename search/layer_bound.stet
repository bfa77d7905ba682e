// Puts a lower bound on the items that each gate still takes, by counting layers. To repair a stack
// that's all down takes an item from each layer, whichever path is followed. Prices can't show
// that, since they're split among the paths.

import ../circuits { Gate, holds, is_wired }
import ./progress { Progress, Trial }

// A gate takes at least this many `items`, from layers that are no higher than `top`.
type Depth { items: Size = 0, top: Size = 0 }

// Gives each item a layer, which is the position of the first group that has it. Any numbers would
// give a true bound, and these put a capability above its dependencies.
internal fn layers(gates: [Gate]) -> List<Size> {
  proved require is_wired(gates)
  claim result.size == gates.size and every layer in result { layer < gates.size }

  var found = List.filled(gates.size, Size(0))
  for at, gate in reverse gates {
    if gate is :at_least(_, parts) {
      for part in parts { found[part] = at }
    }
  }

  found
}

// Rules out gates that would take more than `budget` further items.
internal fn rule_out(gates: [Gate], layer_of: [Size], edit states: List<Progress>, budget: Size) {
  proved require is_wired(gates), states.size == gates.size, layer_of.size == gates.size
  proved require progress.fall_short(gates, states)
  proved require every layer in layer_of { layer < gates.size }
  claim states.size == gates.size
  claim every at, state in states {
    state == (old states)[at] or (state == :ruled_out and (old states)[at].is_unsettled())
  }

  claim every trial: Trial {
    if trial.fits(gates, old states) and trial.missing.size <= budget { trial.fits(gates, states) }
  }

  var depths = List.filled(gates.size, Depth {})
  for at, gate in gates {
    invariant every trial: Trial {
      if trial.fits(gates, old states) and trial.missing.size <= budget {
        trial.fits(gates, states) and are_bounds(depths, gates, layer_of, trial)
      }
    }

    if not states[at].is_unsettled() { continue }
    depth = match gate {
      :item => Depth { items: 1, top: layer_of[at] }
      :at_least(count, parts) if count == parts.size => of_all(gates, parts, depths)
      :at_least(_, parts) => of_any(parts, states, depths)
    }

    prove every trial: Trial {
      if trial.fits(gates, states)
          and are_bounds(depths, gates, layer_of, trial)
          and holds(gates, at, trial.wanted) {
        depth.items <= missing_up_to(depth.top, layer_of, trial)
      }
    } by {
      circuits.a_group_counts_its_parts(gates, at, trial.wanted)
    }

    depths[at] = depth
    if depth.items > budget { states[at] = :ruled_out }
  }
}

fn of_all(gates: [Gate], parts: [Size], depths: [Depth]) -> Depth {
  proved require are_in_range(gates, depths), every part in parts { part < gates.size }
  claim result.items <= result.top + 1 <= max(gates.size, 1)
  claim every layer_of: List<Size> {
    every trial: Trial {
      if are_bounds(depths, gates, layer_of, trial)
          and parts.all(part => holds(gates, part, trial.wanted)) {
        result.items <= missing_up_to(result.top, layer_of, trial)
      }
    }
  }

  var whole = Depth {}
  for part in parts {
    invariant whole.items <= whole.top + 1 <= max(gates.size, 1)

    Depth { items, top } = depths[part]
    is_new_layer = gates[part] is :item and top > whole.top
    whole.items = if is_new_layer { whole.items + items } else { max(whole.items, items) }
    whole.top = max(whole.top, top)
  }

  whole
}

fn of_any(parts: [Size], states: [Progress], depths: [Depth]) -> Depth {
  proved require states.size == depths.size, every part in parts { part < depths.size }
  proved require every depth in depths { depth.items <= depth.top + 1 <= depths.size }
  claim result.items <= result.top + 1 <= max(depths.size, 1)
  claim every part in parts {
    if states[part] != :ruled_out {
      result.items <= depths[part].items and result.top >= depths[part].top
    }
  }

  least = parts.min_by(part => (states[part] == :ruled_out, depths[part].items))
    else return Depth {}
  highest = parts.max_by(part => depths[part].top) else never
  Depth { items: depths[least].items, top: depths[highest].top }
}

spec fn are_in_range(gates: [Gate], depths: [Depth]) -> Bool {
  depths.size == gates.size and every at, depth in depths {
    depth.items <= depth.top + 1 <= gates.size and (gates[at] is not :item or depth.items <= 1)
  }
}

// Whether each gate that the trial reaches takes as many of its missing items as its depth says.
spec fn are_bounds(depths: [Depth], gates: [Gate], layer_of: [Size], trial: Trial) -> Bool {
  every at, depth in depths {
    if depth.items > 0 and holds(gates, at, trial.wanted) {
      depth.items <= missing_up_to(depth.top, layer_of, trial)
        and (gates[at] is not :item or (trial.missing.has(at) and layer_of.get(at) == depth.top))
    }
  }
}

spec fn missing_up_to(top: Int, layer_of: [Size], trial: Trial) -> Int {
  trial.missing.count(item => layer_of.get(item) is some(layer) and layer <= top)
}
