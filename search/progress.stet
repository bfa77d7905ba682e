// Works out how far some items get with each gate of a circuit, for the search by items.

import ../circuits { Gate, holds, is_wired }

pub type Progress =
  | reached       // It holds, and would without the latest item.
  | just_reached  // It holds, thanks to the latest item.
  | begun         // It doesn't hold yet, and the latest item may help it to.
  | open          // It doesn't hold yet, and the latest item is no help.
  | ruled_out

pub fn Progress.is_reached(self) -> Bool { self is :reached | :just_reached }
pub fn Progress.is_unsettled(self) -> Bool { self is :begun | :open }

// Returns each gate's progress with these items, if those in `ruled_out` are never taken.
internal fn survey(gates: [Gate], taken: [Size], ruled_out: [Size]) -> List<Progress> {
  proved require is_wired(gates)
  proved require every item in taken { gates.get(item) == :item }
  proved require every item in ruled_out { gates.get(item) == :item and not taken.has(item) }
  claim result.size == gates.size and fall_short(gates, result)
  claim every at, state in result { state.is_reached() == holds(gates, at, taken) }

  claim every at, state in result {
    if state.is_unsettled() { not taken.has(at) and not ruled_out.has(at) }
  }

  claim every trial: Trial {
    if trial.extends(taken, ruled_out) { trial.fits(gates, result) }
  }

  var states = List.filled(gates.size, Progress.open)
  for item in taken { states[item] = :reached }
  if taken.last() is some(latest) { states[latest] = :just_reached }
  for item in ruled_out { states[item] = :ruled_out }
  for at, gate in gates {
    invariant every i, state in states {
      if i < at or gates[i] is :item { state.is_reached() == holds(gates, i, taken) }
    }

    invariant every trial: Trial {
      if trial.extends(taken, ruled_out) {
        every i, state in states {
          if i < at or gates[i] is :item { trial.allows(gates, i, state) }
        }
      }
    }

    if gate is :at_least(count, parts) {
      proof a_group_follows_its_parts(gates, at, count, parts, states)
      states[at] = of_group(count, parts, states)
    }
  }

  states
}

internal fn of_group(count: Size, parts: [Size], states: [Progress]) -> Progress {
  proved require every part in parts { part < states.size }
  claim result.is_reached() == (reached_count(parts, states) >= count)
  claim if result.is_unsettled() {
    any part in parts { states[part].is_unsettled() }
  }

  if parts.count(part => states[part] != :ruled_out) < count { return :ruled_out }
  if parts.count(part => states[part] == :reached) >= count { return :reached }
  if parts.count(part => states[part].is_reached()) >= count { return :just_reached }
  if parts.any(part => states[part] is :just_reached | :begun) { :begun } else { :open }
}

// Returns how many more of its parts a group has to reach.
internal fn shortfall(count: Size, parts: [Size], states: [Progress]) -> Int {
  proved require every part in parts { part < states.size }
  claim result == count - reached_count(parts, states)

  count - parts.count(part => states[part].is_reached())
}

// Returns items that would each be enough to reach the goal, since they're beneath it through
// groups that are each one part short.
internal fn last_items(gates: [Gate], states: [Progress], goal: Size) -> List<Size> {
  proved require is_wired(gates), goal < gates.size == states.size
  claim every item in result {
    gates.get(item) == :item
      and states[item].is_unsettled()
      and is_enough(item, goal, gates, states)
  }

  var suffices = List.filled(gates.size, false), found = List<Size>()
  suffices[goal] = true
  for at, gate in reverse gates {
    invariant suffices.size == gates.size
      and every i, flag in suffices { not flag or is_enough(i, goal, gates, states) }

    if not suffices[at] or not states[at].is_unsettled() { continue }
    match gate {
      :item => found.push(at)
      :at_least(count, parts) => if shortfall(count, parts, states) == 1 {
        proof a_last_part_is_enough(at, goal, gates, states)
        for part in parts {
          if states[part].is_unsettled() { suffices[part] = true }
        }
      }
    }
  }

  found
}

// Whether the goal holds whenever this gate does, along with those that are already reached.
pub spec fn is_enough(at: Int, goal: Size, gates: [Gate], states: [Progress]) -> Bool {
  every taken: List<Size> {
    if holds(gates, at, taken)
        and every i, state in states { not state.is_reached() or holds(gates, i, taken) } {
      holds(gates, goal, taken)
    }
  }
}

proof fn a_last_part_is_enough(at: Size, goal: Size, gates: [Gate], states: [Progress]) {
  require is_wired(gates), at < gates.size == states.size, is_enough(at, goal, gates, states)
  claim if gates[at] is :at_least(count, parts) and reached_count(parts, states) + 1 == count {
    every part in parts {
      if states[part].is_unsettled() { is_enough(part, goal, gates, states) }
    }
  }
}

// Whether no unsettled group has reached as many parts as it asks for.
pub spec fn fall_short(gates: [Gate], states: [Progress]) -> Bool {
  states.size >= gates.size and every at, gate in gates {
    if gate is :at_least(count, parts) and states[at].is_unsettled() {
      reached_count(parts, states) < count
    }
  }
}

// Whether a gate is an item, or has an unsettled part.
pub spec fn leads_on(gate: Gate, states: [Progress]) -> Bool {
  :at_least(_, parts) = gate else return true
  any part in parts { 0 <= part < states.size and states[part].is_unsettled() }
}

pub spec fn reached_count(parts: [Size], states: [Progress]) -> Int {
  parts.count(part => 0 <= part < states.size and states[part].is_reached())
}

// A set of items that the search mustn't lose: all of them, all but the latest to be taken, and
// those that are still to be taken.
pub spec data Trial { wanted: List<Size>, without_latest: List<Size>, missing: List<Size> }

pub spec fn Trial.extends(self, taken: [Size], ruled_out: [Size]) -> Bool {
  (every item in ruled_out { not @wanted.has(item) })
    and (every item in taken { @wanted.has(item) })
    and (every item in @wanted { taken.has(item) or @missing.has(item) })
    and every item in @wanted { taken.last() == item or @without_latest.has(item) }
}

// Whether each gate's progress is true of this set.
pub spec fn Trial.fits(self, gates: [Gate], states: [Progress]) -> Bool {
  every at, state in states { @allows(gates, at, state) }
}

pub spec fn Trial.allows(self, gates: [Gate], at: Size, state: Progress) -> Bool {
  is_held = holds(gates, at, @wanted)
  if is_held and state is :begun | :open and gates[at] is :item and not @missing.has(at) {
    return false
  }

  match state {
    :reached => holds(gates, at, @without_latest)
    :just_reached | :begun => true
    :open => not is_held or holds(gates, at, @without_latest)
    :ruled_out => not is_held
  }
}

pub proof fn a_group_follows_its_parts(
  gates: [Gate],
  at: Size,
  count: Size,
  parts: List<Size>,
  states: [Progress],
) {
  require is_wired(gates), at < gates.size == states.size, gates[at] == :at_least(count, parts)

  // Any real lists meet these limits, which an importer's proof has to be told.
  require states.size <= Size.max_items(), parts.size <= Size.max_items()
  claim every trial: Trial {
    if every part in parts { trial.allows(gates, part, states[part]) } {
      trial.allows(gates, at, of_group(count, parts, states))
    }
  } by {
    circuits.a_group_counts_its_parts(gates, at, trial.wanted)
  }
}
