// A circuit whose items are capabilities. A Wiring has one for the whole policy, and a Ranking has
// one for just what the modes rely on.

import ./circuits { Gate, is_set, is_wired }
import ./dependencies { Dependency, working_among }
import ./health { Health, is_up }
import ./needs { Need, StandIn, supports }

// The first gates are an item for each of `names`, which holds if it's reported up.
pub type Network {
  pub readonly rules: ProofOnly<Rules>,
  pub readonly names: List<Text>,
  pub readonly gates: List<Gate>,
}
  claim identical(@names, @rules.names) and @rules.suit(@gates)

internal fn Network.new(
  rules: ProofOnly<Rules>,
  take names: List<Text>,
  take gates: List<Gate>,
) -> Network {
  proved require identical(names, rules.names), rules.suit(gates)

  Network { rules, names, gates }
}

// Returns whether each gate would hold if the items in `turned` went the other way. It's `inline`
// because a long list spends most of its time here.
internal inline fn Network.evaluate(self, health: Health, turned: [Size] = []) -> List<Bool> {
  proved require every item in turned { item < @names.size }
  claim result.size >= @gates.size and circuits.agrees(@gates, result)
  claim every item, name in @names { result[item] == (is_up(health, name) != turned.has(item)) }

  var reported = @names.map(name => is_up(health, name))
  for at, item in turned {
    invariant every other, name in @names {
      reported[other] == (is_up(health, name) != turned[..at].has(other))
    }

    reported[item] = not is_up(health, @names[item])
  }

  circuits.evaluate(@gates, reported)
}

pub spec fn Network.settles(self, case: Case) -> Bool { @rules.settle(@gates, case) }

pub spec fn Network.is_gate_for(self, gate: Int, need: Need) -> Bool {
  @rules.is_gate_for(@gates, gate, need)
}

// What a circuit is built from.
pub spec data Rules { names: List<Text>, dependencies: List<Dependency>, stand_ins: List<StandIn> }

// The capabilities that are reported up, and whether each gate holds.
pub spec data Case { up: SpecSet<Text>, values: List<Bool> }

pub spec fn Rules.working(self, up: SpecSet<Text>) -> SpecSet<Text> {
  working_among(up, @dependencies, @stand_ins)
}

pub spec fn Rules.meet(self, up: SpecSet<Text>, need: Need) -> Bool {
  supports(@working(up), @stand_ins, need)
}

// Whether the gates are a circuit that starts with an item for each name, and has no others.
pub spec fn Rules.suit(self, gates: [Gate]) -> Bool {
  is_wired(gates)
    and @names.size <= gates.size
    and every at, gate in gates { (gate is :item) == (at < @names.size) }
}

// Whether the case has the values that these gates take.
pub spec fn Rules.settle(self, gates: [Gate], case: Case) -> Bool {
  circuits.agrees(gates, case.values)
    and every item, name in @names { is_set(case.values, item) == case.up.has(name) }
}

// Whether a gate holds just when what works meets a need.
pub spec fn Rules.is_gate_for(self, gates: [Gate], gate: Int, need: Need) -> Bool {
  gate < gates.size and every case: Case {
    if @settle(gates, case) { is_set(case.values, gate) == @meet(case.up, need) }
  }
}
