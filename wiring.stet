// A policy that has dependencies, as one circuit. It says what works, what would stop working, and
// what's blocked.

import ./builder { Builder }
import ./causes
import ./circles { Circle }
import ./dependencies { Dependency, is_circle }
import ./health { Health, is_up, reported_up, up_after }
import ./item_sets
import ./needs { Need, StandIns }
import ./networks { Case, Network, Rules }
import ./rankings { Ranking }

// A capability that's reported up but doesn't work, and the down or unknown ones that its unmet
// dependencies lead to.
pub data Blocked { capability: Text, causes: List<Text> }

// `works` has the gate that says whether each capability works.
pub type Wiring { pub readonly network: Network, pub readonly ranking: Ranking, works: List<Size> }
  claim @works.size == @network.names.size
    and every item, gate in @works { @network.is_gate_for(gate, :only(@network.names[item])) }
  claim @ranking.follows(@network.rules)

internal fn Wiring.new(
  names: [Text],
  mode_needs: [Need],
  stand_ins: StandIns,
  listed: [Dependency],
) -> Wiring fails Circle {
  proved require names.all_distinct(name => name),
    every each in stand_ins.listed { names.has(each.provider) }
  proved require every need in mode_needs { is_declared(need, names) }
  proved require every each in listed {
    names.has(each.capability) and is_declared(each.need, names)
  }

  claim if succeeds {
    identical(result.network.rules, Rules {
      names,
      dependencies: listed,
      stand_ins: stand_ins.listed,
    }) and identical(result.ranking.mode_needs, mode_needs)
  }

  claim if succeeds {
    every circle: List<Text> { not is_circle(listed, stand_ins.listed, circle) }
  }

  claim if fails Circle(circle) {
    is_circle(listed, stand_ins.listed, circle.names) and circle.names.all_distinct(name => name)
  }

  order = dependencies.in_order(names, listed, stand_ins)
  by_capability = listed.group_by(dependency => copy dependency.capability)
  items = item_sets.number(names)
  var built = Builder(names, listed, stand_ins)
  for at, name in order {
    invariant identical(built.rules, Rules {
      names,
      dependencies: listed,
      stand_ins: stand_ins.listed,
    })

    invariant every earlier in order[..at] { built.works.has(earlier) }

    own = (by_capability.get(name) else []).map(dependency => copy dependency.need)
    built.add_capability(name, items.get(name) else never, own)
  }

  modes = built.add_each(mode_needs)
  works = names.map(name => built.gate_of(name))
  ranking = Ranking(built.rules, names, built.circuit.gates, mode_needs, modes)
  Wiring { network: Network(built.rules, names, built.circuit.gates), ranking, works }
}

// Returns the capabilities that work.
pub fn Wiring.working(self, health: Health) -> Set<Text> {
  spec usable = @network.rules.working(reported_up(health))

  claim every name: Text {
    result.has(name) == (@network.names.has(name) and usable.has(name))
  }

  values = @network.evaluate(health)
  prove @network.settles(Case { up: reported_up(health), values })
  var found = Set<Text>()
  for item, name in @network.names {
    invariant every other: Text {
      found.has(other) == (@network.names[..item].has(other) and usable.has(other))
    }

    if values[@works[item]] { found.put(name) }
  }

  found
}

// Returns the capabilities that work, and wouldn't if those in `changed` went the other way.
pub fn Wiring.lost_after(self, health: Health, changed: [Text]) -> Set<Text> {
  spec usable = @network.rules.working(reported_up(health))
  spec left = @network.rules.working(up_after(health, changed))

  claim every name: Text {
    result.has(name) == (@network.names.has(name) and usable.has(name) and not left.has(name))
  }

  before = @network.evaluate(health)
  prove @network.settles(Case { up: reported_up(health), values: before })
  (names, changing) = (@network.names[..], Set.of(changed))
  turned = List.filled_by(names.size, item => Size(item)).filter(item => changing.has(names[item]))
  after = @network.evaluate(health, turned)
  prove @network.settles(Case { up: up_after(health, changed), values: after })
  var lost = Set<Text>()
  for item, name in @network.names {
    invariant every other: Text {
      lost.has(other)
        == (@network.names[..item].has(other) and usable.has(other) and not left.has(other))
    }

    if before[@works[item]] and not after[@works[item]] { lost.add(name) }
  }

  lost
}

pub fn Wiring.blocked(self, health: Health) -> List<Blocked> {
  spec usable = @network.rules.working(reported_up(health))

  claim every entry in result {
    is_up(health, entry.capability) and not usable.has(entry.capability)
  }

  claim every name in @network.names {
    if is_up(health, name) and not usable.has(name) {
      any entry in result { entry.capability == name }
    }
  }

  claim every entry in result {
    every cause in entry.causes { @network.names.has(cause) and not is_up(health, cause) }
  }

  values = @network.evaluate(health)
  prove @network.settles(Case { up: reported_up(health), values })
  prove every item, name in @network.names { values[@works[item]] == usable.has(name) }
  held = List
    .filled_by(@network.names.size, item => Size(item))
    .filter(item => values[item] and not values[@works[item]])
  missing = causes.of_gates(@network.gates, values, held.map(item => @works[item]))
  held.map(item => Blocked {
    capability: @network.names[item],
    causes: item_sets.names_of(missing.get(@works[item]) else never, @network.names),
  })
}

pub spec fn is_declared(need: Need, names: [Text]) -> Bool {
  every name: Text {
    if needs.mentions(need, name) { names.has(name) }
  }
}
