// A policy that has dependencies, as one circuit.

part proofs/wiring

import ./builder { Builder, Case, Rules }
import ./causes
import ./changes { Direction, are_tidy, can_change, is_within }
import ./circles { Circle }
import ./circuit_search
import ./circuits { Gate, holds, is_set }
import ./dependencies { Dependency, is_circle }
import ./health { Health, is_up, working, working_after }
import ./needs { Need, StandIns }

// A capability that's reported up but doesn't work, and the down or unknown ones that its unmet
// dependencies lead to.
pub data Blocked { capability: Text, causes: List<Text> }

// The first gates are an item for each of `names`, which holds if it's reported up. `works` has the
// gate that says whether each of them works, and `modes` the one for each mode's need.
pub type Wiring {
  pub readonly rules: ProofOnly<Rules>,
  pub readonly mode_needs: ProofOnly<List<Need>>,
  names: List<Text>,
  items: Map<Text, Size>,
  gates: List<Gate>,
  works: List<Size>,
  modes: List<Size>,
}
  claim identical(@names, @rules.names) and @rules.suit(@gates)
  claim are_numbered(@names, @items)
  claim @works.size == @names.size
    and every item, gate in @works { @rules.is_gate_for(@gates, gate, :only(@names[item])) }
  claim @modes.size == @mode_needs.size
    and every rank, gate in @modes { @rules.is_gate_for(@gates, gate, @mode_needs[rank]) }

internal fn Wiring.new(
  names: [Text],
  mode_needs: [Need],
  stand_ins: StandIns,
  listed: [Dependency],
) -> Wiring fails Circle {
  proved require names.all_distinct(name => name),
    every each in stand_ins.listed { names.has(each.provider) }
  proved require every need in mode_needs { is_declared(need, names) }
  proved require every each in listed {
    names.has(each.capability) and is_declared(each.need, names)
  }

  claim if succeeds {
    identical(result.rules, Rules { names, dependencies: listed, stand_ins: stand_ins.listed })
      and identical(result.mode_needs, mode_needs)
  }

  claim if succeeds {
    every circle: List<Text> { not is_circle(listed, stand_ins.listed, circle) }
  }

  claim if fails Circle(circle) {
    is_circle(listed, stand_ins.listed, circle.names) and circle.names.all_distinct(name => name)
  }

  order = dependencies.in_order(names, listed, stand_ins)
  by_capability = listed.group_by(dependency => copy dependency.capability)
  items = number(names)
  var built = Builder(names, listed, stand_ins)
  for at, name in order {
    invariant identical(built.rules, Rules {
      names,
      dependencies: listed,
      stand_ins: stand_ins.listed,
    })

    invariant every earlier in order[..at] { built.works.has(earlier) }

    own = (by_capability.get(name) else []).map(dependency => copy dependency.need)
    built.add_capability(name, items.get(name) else never, own)
  }

  modes = built.add_each(mode_needs)
  works = names.map(name => built.gate_of(name))
  Wiring {
    rules: built.rules,
    mode_needs: proof_only(mode_needs),
    names,
    items,
    gates: built.gates,
    works,
    modes,
  }
}

fn number(names: [Text]) -> Map<Text, Size> {
  claim if names.all_distinct(name => name) { are_numbered(names, result) }

  var items = Map<Text, Size>()
  for item, name in names { items[name] = item }
  items
}

// Returns whether each gate would hold if the capabilities in `changed` went the other way.
fn Wiring.evaluate(self, health: Health, changed: [Text]) -> List<Bool> {
  spec up = working_after(health, changed)

  claim result.size >= @gates.size and circuits.agrees(@gates, result)
  claim every item, name in @names { result[item] == up.has(name) }

  var reported = @names.map(name => is_up(health, name))
  for at, name in changed {
    invariant every item, each in @names {
      reported[item] == (is_up(health, each) != changed[..at].has(each))
    }

    if @items.get(name) is some(item) { reported[item] = not is_up(health, name) }
  }

  circuits.evaluate(@gates, reported)
}

// Returns the rank of the best mode that would be supported then, or the number of modes.
pub fn Wiring.best_rank(self, health: Health, changed: [Text]) -> Size {
  spec up = working_after(health, changed)

  claim result <= @mode_needs.size
  claim if result < @mode_needs.size { @rules.meet(up, @mode_needs[result]) }
  claim every better in 0..result { not @rules.meet(up, @mode_needs[better]) }

  values = @evaluate(health, changed)
  prove @rules.settle(@gates, Case { up, values })
  @modes.find_where(gate => values[gate]) else @modes.size
}

// Returns a health in which just the capabilities that work are up.
pub fn Wiring.in_effect(self, health: Health) -> Health {
  spec usable = @rules.working(working(health))

  claim every name: Text {
    is_up(result, name) == (@rules.names.has(name) and usable.has(name))
  }

  values = @evaluate(health, [])
  prove @rules.settle(@gates, Case { up: working(health), values })
  var actual = Health()
  for item, name in @names {
    invariant every other: Text {
      is_up(actual, other) == (@names[..item].has(other) and usable.has(other))
    }

    if values[@works[item]] { actual[name] = :up }
  }

  actual
}

// Returns the capabilities that work, and wouldn't if those in `changed` went the other way.
pub fn Wiring.lost_after(self, health: Health, changed: [Text]) -> Set<Text> {
  spec usable = @rules.working(working(health))
  spec left = @rules.working(working_after(health, changed))

  claim every name: Text {
    result.has(name) == (@rules.names.has(name) and usable.has(name) and not left.has(name))
  }

  before = @evaluate(health, [])
  prove @rules.settle(@gates, Case { up: working(health), values: before })
  after = @evaluate(health, changed)
  prove @rules.settle(@gates, Case { up: working_after(health, changed), values: after })
  var lost = Set<Text>()
  for item, name in @names {
    invariant every other: Text {
      lost.has(other) == (@names[..item].has(other) and usable.has(other) and not left.has(other))
    }

    if before[@works[item]] and not after[@works[item]] { lost.add(name) }
  }

  lost
}

pub fn Wiring.blocked(self, health: Health) -> List<Blocked> {
  spec usable = @rules.working(working(health))

  claim every entry in result {
    is_up(health, entry.capability) and not usable.has(entry.capability)
  }

  claim every name in @rules.names {
    if is_up(health, name) and not usable.has(name) {
      any entry in result { entry.capability == name }
    }
  }

  claim every entry in result {
    every cause in entry.causes { @rules.names.has(cause) and not is_up(health, cause) }
  }

  values = @evaluate(health, [])
  prove @rules.settle(@gates, Case { up: working(health), values })
  prove every item, name in @names { values[@works[item]] == usable.has(name) }
  held = List
    .filled_by(@names.size, item => Size(item))
    .filter(item => values[item] and not values[@works[item]])
  missing = causes.of_gates(@gates, values, held.map(item => @works[item]))
  held.map(item => Blocked {
    capability: @names[item],
    causes: changes.names_of(missing.get(@works[item]) else never, @names),
  })
}

// Returns sets of at most `max_size` capabilities that meet a mode's need if they're repaired, or
// break it if they fail, as `changes.candidates` does where there are no dependencies.
internal fn Wiring.candidates(
  self,
  direction: Direction,
  rank: Size,
  health: Health,
  max_size: Size,
) -> List<List<Text>> {
  proved require rank < @mode_needs.size
  claim every set in result { set.size <= max_size }
  claim are_tidy(result)
  claim every wanted: List<Text> {
    if wanted.size <= max_size
        and can_change(direction, @rules.names, health, wanted)
        and @turns(direction, rank, health, wanted) {
      any set in result {
        is_within(set, wanted) and @turns(direction, rank, health, set)
      }
    }
  }

  goals = List.filled_by(@gates.size, at => @goal(at, direction, health))
  prove @are_goals(goals, direction, health)
  found = circuit_search.small_sets(goals, @modes[rank], max_size)
  named = changes.in_order(found, @names)
  prove every wanted: List<Text> {
    if wanted.size <= max_size
        and can_change(direction, @rules.names, health, wanted)
        and @turns(direction, rank, health, wanted) {
      any set in named {
        is_within(set, wanted) and @turns(direction, rank, health, set)
      }
    }
  } by {
    goals_hold_when_needs_turn(self, goals, direction, rank, health, wanted, @numbers(wanted))
    a_subset_turns_too(self, goals, direction, rank, health, found.keys(), named, wanted)
  }

  named
}

// Returns a gate that holds once repairs meet this one, or failures break it. Its items are the
// capabilities that can change.
fn Wiring.goal(self, at: Size, direction: Direction, health: Health) -> Gate {
  proved require at < @gates.size
  claim @is_goal(result, at, direction, health)

  match @gates[at] {
    :item if is_up(health, @names[at]) == (direction == :repair) => circuits.reached()
    :item => :item
    :at_least(count, parts) if direction == :repair => :at_least(count, parts)

    // A group breaks when it loses one more part than it can spare.
    :at_least(count, parts) => :at_least(max(parts.size - count + 1, 0), parts)
  }
}

pub spec fn is_declared(need: Need, names: [Text]) -> Bool {
  every name: Text {
    if needs.mentions(need, name) { names.has(name) }
  }
}

// Whether a repair meets a mode's need, or a failure breaks it.
pub spec fn Wiring.turns(
  self,
  direction: Direction,
  rank: Size,
  health: Health,
  changed: [Text],
) -> Bool {
  0 <= rank < @mode_needs.size
    and @rules.meet(working_after(health, changed), @mode_needs[rank]) == (direction == :repair)
}
