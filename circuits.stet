// Conditions that share their parts. Each part is a gate that's worked out once, so time doesn't
// grow with the number of paths to it.

// A circuit is a list of gates. An item is numbered by its own position, and a group lists the
// positions of its parts, which come before it.
pub type Gate = item | at_least(Size, List<Size>)

pub fn reached() -> Gate { :at_least(0, []) }

// The number of steps that it takes to work a gate out.
pub fn Gate.size(self) -> Size {
  if self is :at_least(_, parts) { 1 + parts.size } else { 1 }
}

// A circuit that's being built. The first gates are the items. A group that's added several times
// gets one gate, so that the search can rule them all out at once.
pub type Circuit {
  pub readonly item_count: Size,
  pub readonly gates: List<Gate>,
  groups: Map<Gate, Size> = Map(),
}
  claim is_wired(@gates) and @item_count <= @gates.size
  claim every at, gate in @gates { (gate is :item) == (at < @item_count) }
  claim every group, at in @groups { at < @gates.size and @gates[at] == group }

pub fn Circuit.new(item_count: Size) -> Circuit {
  Circuit { item_count, gates: List.filled(item_count, Gate.item) }
}

internal fn Circuit.add_group(edit self, count: Size, take parts: List<Size>) -> Size {
  proved require every part in parts { part < @gates.size }
  claim @item_count == old @item_count and (old @gates).is_prefix_of(@gates)
  claim @gates.get(result) == :at_least(count, old parts)

  group = Gate.at_least(count, parts)
  if @groups.get(group) is some(known) { return known }
  @groups[group] = @gates.size
  @gates.push(group)
  @gates.size - 1
}

// Returns whether each gate holds, given that for the items, which come first.
internal fn evaluate(gates: [Gate], take values: List<Bool>) -> List<Bool> {
  proved require is_wired(gates), values.size <= gates.size
  proved require every at, gate in gates { (gate is :item) == (at < values.size) }
  claim agrees(gates, result) and (old values).is_prefix_of(result)

  while gates.get(values.size) is some(gate) {
    decreases gates.size - values.size

    :at_least(count, parts) = gate else never
    values.push(parts.count(part => values[part]) >= count)
  }

  values
}

// Whether each group's parts come before it.
pub spec fn is_wired(gates: [Gate]) -> Bool {
  every at, gate in gates {
    if gate is :at_least(_, parts) {
      every part in parts { part < at }
    }
  }
}

// Whether each group's value follows from those of its parts.
pub spec fn agrees(gates: [Gate], values: [Bool]) -> Bool {
  values.size >= gates.size and every at in 0..gates.size { agrees_at(gates, values, at) }
}

pub spec fn agrees_at(gates: [Gate], values: [Bool], at: Int) -> Bool {
  some(:at_least(count, parts)) = gates.get(at) else return true
  is_set(values, at) == (parts.count(part => is_set(values, part)) >= count)
}

pub spec fn is_set(values: [Bool], at: Int) -> Bool { 0 <= at < values.size and values[at] }

// What it means for some items to make a gate hold.
pub spec fn holds(gates: [Gate], at: Int, taken: [Size]) -> Bool {
  decreases (max(at, 0), 1, 0)

  if at < 0 or at >= gates.size { return false }
  match gates[at] {
    :item => any item in taken { item == at }
    :at_least(count, parts) => held_below(gates, at, parts, taken) >= count
  }
}

spec fn held_below(gates: [Gate], at: Int, parts: [Size], taken: [Size]) -> Int {
  decreases (max(at, 0), 0, parts.size)

  last = parts.last() else return 0
  held_below(gates, at, parts[..parts.size - 1], taken)
    + Int(0 <= last < at and holds(gates, last, taken))
}

pub proof fn more_still_holds(gates: [Gate], at: Size, fewer: [Size], more: [Size]) {
  require is_wired(gates), at < gates.size, every item in fewer { more.has(item) }
  claim if holds(gates, at, fewer) { holds(gates, at, more) }
  decreases at

  :at_least(_, parts) = gates[at] else return
  prove every part in parts {
    if holds(gates, part, fewer) { holds(gates, part, more) }
  } by {
    more_still_holds(gates, part, fewer, more)
  }
}

pub proof fn a_group_counts_its_parts(gates: [Gate], at: Size, taken: [Size]) {
  require is_wired(gates), at < gates.size
  claim if gates[at] is :at_least(count, parts) {
    holds(gates, at, taken) == (parts.count(part => holds(gates, part, taken)) >= count)
  }
}
