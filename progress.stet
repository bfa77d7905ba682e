// Works out how far some items get with each gate of a circuit, and which item to try next.

import ./circuits { Gate }

pub type Progress =
  | reached       // It holds, and would without the latest item.
  | just_reached  // It holds, thanks to the latest item.
  | begun         // It doesn't hold yet, and the latest item may help it to.
  | open          // It doesn't hold yet, and the latest item is no help.
  | ruled_out

pub fn Progress.is_reached(self) -> Bool { self is :reached | :just_reached }
pub fn Progress.is_unsettled(self) -> Bool { self is :begun | :open }

// Returns each gate's progress with these items, if those in `ruled_out` are never taken.
internal fn survey(gates: [Gate], taken: [Size], ruled_out: [Size]) -> List<Progress> {
  var states = List.filled(gates.size, Progress.open)
  for item in taken { states[item] = :reached }
  if taken.last() is some(latest) { states[latest] = :just_reached }
  for item in ruled_out { states[item] = :ruled_out }
  for at, gate in gates {
    if gate is :at_least(count, parts) { states[at] = of_group(count, parts, states) }
  }

  states
}

internal fn of_group(count: Size, parts: [Size], states: [Progress]) -> Progress {
  if parts.count(part => states[part] != :ruled_out) < count { return :ruled_out }
  if parts.count(part => states[part] == :reached) >= count { return :reached }
  if parts.count(part => states[part].is_reached()) >= count { return :just_reached }
  if parts.any(part => states[part] is :just_reached | :begun) { :begun } else { :open }
}
