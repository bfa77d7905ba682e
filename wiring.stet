// A policy that has dependencies, as one circuit.

import ./builder { Builder, Case, Rules }
import ./causes
import ./circles { Circle }
import ./circuits { Gate }
import ./dependencies { Dependency, is_circle }
import ./health { Health, is_up, is_up_after, reported_up, up_after }
import ./item_sets
import ./needs { Need, StandIns }
import ./rankings { Ranking }

// A capability that's reported up but doesn't work, and the down or unknown ones that its unmet
// dependencies lead to.
pub data Blocked { capability: Text, causes: List<Text> }

// The first gates are an item for each of `names`, which holds if it's reported up. `works` has the
// gate that says whether each of them works.
pub type Wiring {
  pub readonly rules: ProofOnly<Rules>,
  pub readonly ranking: Ranking,
  names: List<Text>,
  gates: List<Gate>,
  works: List<Size>,
}
  claim identical(@names, @rules.names) and @rules.suit(@gates)
  claim @works.size == @names.size
    and every item, gate in @works { @rules.is_gate_for(@gates, gate, :only(@names[item])) }
  claim @ranking.follows(@rules)

internal fn Wiring.new(
  names: [Text],
  mode_needs: [Need],
  stand_ins: StandIns,
  listed: [Dependency],
) -> Wiring fails Circle {
  proved require names.all_distinct(name => name),
    every each in stand_ins.listed { names.has(each.provider) }
  proved require every need in mode_needs { is_declared(need, names) }
  proved require every each in listed {
    names.has(each.capability) and is_declared(each.need, names)
  }

  claim if succeeds {
    identical(result.rules, Rules { names, dependencies: listed, stand_ins: stand_ins.listed })
      and identical(result.ranking.mode_needs, mode_needs)
  }

  claim if succeeds {
    every circle: List<Text> { not is_circle(listed, stand_ins.listed, circle) }
  }

  claim if fails Circle(circle) {
    is_circle(listed, stand_ins.listed, circle.names) and circle.names.all_distinct(name => name)
  }

  order = dependencies.in_order(names, listed, stand_ins)
  by_capability = listed.group_by(dependency => copy dependency.capability)
  items = item_sets.number(names)
  var built = Builder(names, listed, stand_ins)
  for at, name in order {
    invariant identical(built.rules, Rules {
      names,
      dependencies: listed,
      stand_ins: stand_ins.listed,
    })

    invariant every earlier in order[..at] { built.works.has(earlier) }

    own = (by_capability.get(name) else []).map(dependency => copy dependency.need)
    built.add_capability(name, items.get(name) else never, own)
  }

  modes = built.add_each(mode_needs)
  works = names.map(name => built.gate_of(name))
  ranking = Ranking(built.rules, names, built.circuit.gates, mode_needs, modes)
  Wiring { rules: built.rules, ranking, names, gates: built.circuit.gates, works }
}

// Returns whether each gate would hold if the capabilities in `changed` went the other way.
fn Wiring.evaluate(self, health: Health, changed: [Text]) -> List<Bool> {
  spec up = up_after(health, changed)

  claim result.size >= @gates.size and circuits.agrees(@gates, result)
  claim every item, name in @names { result[item] == up.has(name) }

  turned = Set.of(changed)
  circuits.evaluate(@gates, @names.map(name => is_up_after(health, turned, name)))
}

// Returns the capabilities that work.
pub fn Wiring.working(self, health: Health) -> Set<Text> {
  spec usable = @rules.working(reported_up(health))

  claim every name: Text {
    result.has(name) == (@rules.names.has(name) and usable.has(name))
  }

  values = @evaluate(health, [])
  prove @rules.settle(@gates, Case { up: reported_up(health), values })
  var found = Set<Text>()
  for item, name in @names {
    invariant every other: Text {
      found.has(other) == (@names[..item].has(other) and usable.has(other))
    }

    if values[@works[item]] { found.add(name) }
  }

  found
}

// Returns the capabilities that work, and wouldn't if those in `changed` went the other way.
pub fn Wiring.lost_after(self, health: Health, changed: [Text]) -> Set<Text> {
  spec usable = @rules.working(reported_up(health))
  spec left = @rules.working(up_after(health, changed))

  claim every name: Text {
    result.has(name) == (@rules.names.has(name) and usable.has(name) and not left.has(name))
  }

  before = @evaluate(health, [])
  prove @rules.settle(@gates, Case { up: reported_up(health), values: before })
  after = @evaluate(health, changed)
  prove @rules.settle(@gates, Case { up: up_after(health, changed), values: after })
  var lost = Set<Text>()
  for item, name in @names {
    invariant every other: Text {
      lost.has(other) == (@names[..item].has(other) and usable.has(other) and not left.has(other))
    }

    if before[@works[item]] and not after[@works[item]] { lost.add(name) }
  }

  lost
}

pub fn Wiring.blocked(self, health: Health) -> List<Blocked> {
  spec usable = @rules.working(reported_up(health))

  claim every entry in result {
    is_up(health, entry.capability) and not usable.has(entry.capability)
  }

  claim every name in @rules.names {
    if is_up(health, name) and not usable.has(name) {
      any entry in result { entry.capability == name }
    }
  }

  claim every entry in result {
    every cause in entry.causes { @rules.names.has(cause) and not is_up(health, cause) }
  }

  values = @evaluate(health, [])
  prove @rules.settle(@gates, Case { up: reported_up(health), values })
  prove every item, name in @names { values[@works[item]] == usable.has(name) }
  held = List
    .filled_by(@names.size, item => Size(item))
    .filter(item => values[item] and not values[@works[item]])
  missing = causes.of_gates(@gates, values, held.map(item => @works[item]))
  held.map(item => Blocked {
    capability: @names[item],
    causes: item_sets.names_of(missing.get(@works[item]) else never, @names),
  })
}

pub spec fn is_declared(need: Need, names: [Text]) -> Bool {
  every name: Text {
    if needs.mentions(need, name) { names.has(name) }
  }
}
