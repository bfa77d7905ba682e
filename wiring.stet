// A policy that has dependencies, as one circuit.

import ./causes
import ./changes { Direction }
import ./circles { Circle }
import ./circuit_search
import ./circuits { Gate }
import ./dependencies { Dependency }
import ./health { Health, is_up }
import ./needs { Need, StandIns }

// A capability that's reported up but doesn't work, and the down or unknown ones that its unmet
// dependencies lead to.
pub data Blocked { capability: Text, causes: List<Text> }

// The first gates are an item for each of `names`, which holds if it's reported up. `works` has the
// gate that says whether each of them works, and `modes` the one for each mode's need.
pub type Wiring {
  pub readonly names: Set<Text>,
  pub readonly gates: List<Gate>,
  pub readonly works: List<Size>,
  pub readonly modes: List<Size>,
}

internal fn Wiring.new(
  names: Set<Text>,
  mode_needs: [Need],
  stand_ins: StandIns,
  listed: [Dependency],
) -> Wiring fails Circle {
  order = circles.in_order(dependencies.links(names.keys(), listed, stand_ins))
  by_capability = listed.group_by(dependency => copy dependency.capability)
  var builder = Builder { stand_ins, gates: List.filled(names.size, Gate.item) }
  for name in order {
    builder.add_capability(name, names.position(name) else never, by_capability.get(name) else [])
  }

  modes = builder.add_each(mode_needs)
  works = names.keys().map(name => builder.gate_of(name))
  Wiring { names, gates: take builder.gates, works, modes }
}

// `works` has each capability's gate, and `served` the one for it or any of its stand-ins. A group
// that's written in several places gets one gate, so that the search can rule them all out at once.
type Builder {
  stand_ins: read StandIns,
  gates: List<Gate>,
  works: Map<Text, Size> = Map(),
  served: Map<Text, Size> = Map(),
  groups: Map<Gate, Size> = Map(),
}

fn Builder.add_capability(edit self, name: Str, item: Size, own: [Dependency]) {
  parts = @add_each(own.map(dependency => copy dependency.need)) + [item]
  @works[name] = @add_group(parts.size, parts)
}

fn Builder.add_each(edit self, parts: [Need]) -> List<Size> {
  var added = List<Size>()
  for part in parts { added.push(@add(part)) }
  added
}

// Returns a gate that holds when the need is met by capabilities that work.
fn Builder.add(edit self, need: Need) -> Size {
  (count, parts) = match need {
    :only(name) => return @gate_of(name)
    :capability(name) => return @add_with_stand_ins(name)
    :all_of(group) => (group.size, group[..])
    :any_of(group) => (1, group[..])
    :at_least(least, group) => (least, group[..])
  }

  added = @add_each(parts)
  @add_group(count, added)
}

fn Builder.add_with_stand_ins(edit self, name: Str) -> Size {
  if @served.get(name) is some(known) { return known }
  others = @stand_ins.replacing(name).map(stand_in => @gate_of(stand_in.provider))
  gate = @add_group(1, [@gate_of(name)] + others)
  @served[name] = gate
  gate
}

fn Builder.add_group(edit self, count: Size, take parts: List<Size>) -> Size {
  if count == 1 and parts is [only] { return only }
  gate = Gate.at_least(count, parts)
  if @groups.get(gate) is some(known) { return known }
  @groups[gate] = @gates.size
  @gates.push(gate)
  @gates.size - 1
}

fn Builder.gate_of(self, name: Str) -> Size { @works.get(name) else never }

// Returns whether each gate would hold if the capabilities in `changed` went the other way.
pub fn Wiring.evaluate(self, health: Health, changed: [Text]) -> List<Bool> {
  var items = @names.map(name => is_up(health, name))
  for name in changed {
    if @names.position(name) is some(item) { items[item] = not is_up(health, name) }
  }

  circuits.evaluate(@gates, items)
}

// Returns the rank of the best mode that would be supported then, or the number of modes.
pub fn Wiring.best_rank(self, health: Health, changed: [Text]) -> Size {
  values = @evaluate(health, changed)
  @modes.find_where(gate => values[gate]) else @modes.size
}

// Returns a health in which just the capabilities that work are up.
pub fn Wiring.in_effect(self, health: Health) -> Health {
  values = @evaluate(health, [])
  var actual = Health()
  for item, gate in @works {
    if values[gate] { actual[@names.key_at(item)] = :up }
  }

  actual
}

pub fn Wiring.blocked(self, health: Health) -> List<Blocked> {
  values = @evaluate(health, [])
  var items = List<Size>()
  for item, gate in @works {
    if values[item] and not values[gate] { items.push(item) }
  }

  missing = causes.of_gates(@gates, values, items.map(item => @works[item]))
  names = @names.keys()
  items.map(item => Blocked {
    capability: names[item],
    causes: (missing.get(@works[item]) else never).map(cause => copy names[cause]),
  })
}

// Returns sets of at most `max_size` capabilities that meet a mode's need if they're repaired, or
// break it if they fail, as `changes.candidates` does where there are no dependencies.
internal fn Wiring.candidates(
  self,
  direction: Direction,
  rank: Size,
  health: Health,
  max_size: Size,
) -> List<List<Text>> {
  goals = List.filled_by(@gates.size, at => @goal(at, direction, health))
  changes.in_order(circuit_search.small_sets(goals, @modes[rank], max_size), @names.keys())
}

// Returns a gate that holds once repairs meet this one, or failures break it. Its items are the
// capabilities that can change.
fn Wiring.goal(self, at: Size, direction: Direction, health: Health) -> Gate {
  match @gates[at] {
    :item => if is_up(health, @names.key_at(at)) == (direction == :repair) {
      circuits.reached()
    } else {
      :item
    }
    :at_least(count, parts) if direction == :repair => :at_least(count, parts)
    :at_least(count, parts) if count > parts.size => circuits.reached()
    :at_least(count, parts) => :at_least(parts.size - count + 1, parts)
  }
}
