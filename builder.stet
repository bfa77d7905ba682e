// Turns needs and dependencies into gates.

import ./circuits { Circuit, Gate, is_set, is_wired }
import ./dependencies { Dependency, relies_on }
import ./needs { Need, StandIns, supports }
import ./networks { Case, Rules }

// The first gates are an item for each capability, which holds if it's reported up. `works` has the
// gate for whether a capability works, and `served` the one for it or any of its stand-ins.
pub type Builder {
  pub readonly rules: ProofOnly<Rules>,
  stand_ins: read StandIns,
  pub readonly circuit: Circuit,
  pub readonly works: Map<Text, Size> = Map(),
  served: Map<Text, Size> = Map(),
}
  claim identical(@rules.stand_ins, @stand_ins.listed) and @rules.suit(@circuit.gates)
  claim every name, gate in @works { @rules.is_gate_for(@circuit.gates, gate, :only(name)) }
  claim every name, gate in @served { @rules.is_gate_for(@circuit.gates, gate, :capability(name)) }
  claim every method {
    identical(@rules, old @rules) and (old @circuit.gates).is_prefix_of(@circuit.gates)
  }

internal fn Builder.new(names: [Text], listed: [Dependency], stand_ins: StandIns) -> Builder {
  spec rules = Rules { names, dependencies: listed, stand_ins: stand_ins.listed }

  claim identical(result.rules, rules)

  Builder { rules: proof_only(rules), stand_ins, circuit: Circuit(names.size) }
}

// `own` has the needs of all of this capability's dependencies.
internal fn Builder.add_capability(edit self, name: Str, item: Size, own: [Need]) {
  proved require item < @rules.names.size and @rules.names[item] == name
  proved require every need in own { @can_add(need) }
  proved require every need in own {
    any each in @rules.dependencies { each.capability == name and identical(each.need, need) }
  }

  proved require every each in @rules.dependencies {
    if each.capability == name {
      any need in own { identical(each.need, need) }
    }
  }

  claim @works.has(name) and every other, _ in old @works { @works.has(other) }

  added = @add_each(own)
  spec before = @circuit.gates
  spec parts = added
  gate = @add_group(own.size + 1, added + [item])
  proof earlier_gates_are_settled(@rules, before, @circuit.gates)
  prove every case: Case {
    if @rules.settle(@circuit.gates, case) {
      is_set(case.values, gate) == @rules.working(case.up).has(name)
    }
  } by {
    dependencies.working_is_as_defined(case.up, @rules.dependencies, @rules.stand_ins, name)
    prove is_set(case.values, gate)
      == (case.up.has(name) and parts.all(part => is_set(case.values, part)))
  }

  @works[name] = gate
}

internal fn Builder.add_each(edit self, parts: [Need]) -> List<Size> {
  proved require every part in parts { @can_add(part) }
  claim identical(@works, old @works) and result.size == parts.size
  claim every at, gate in result { @rules.is_gate_for(@circuit.gates, gate, parts[at]) }

  var added = List<Size>()
  for at, part in parts {
    invariant identical(@works, old @works) and added.size == at

    added.push(@add(part))
  }

  added
}

// Returns a gate that holds when the need is met by capabilities that work.
fn Builder.add(edit self, need: Need) -> Size {
  proved require @can_add(need)
  claim identical(@works, old @works) and @rules.is_gate_for(@circuit.gates, result, need)

  (count, parts) = match need {
    :only(name) => return @gate_of(name)
    :capability(name) => return @add_with_stand_ins(name)
    :all_of(group) => (group.size, group[..])
    :any_of(group) => (1, group[..])
    :at_least(least, group) => (least, group[..])
  }

  added = @add_each(parts)
  spec part_gates = added
  gate = @add_group(count, added)
  prove every case: Case {
    if @rules.settle(@circuit.gates, case) {
      is_set(case.values, gate) == @rules.meet(case.up, need)
    }
  } by {
    parts_are_met_together(@rules, case, parts, part_gates)
  }

  gate
}

fn Builder.add_with_stand_ins(edit self, name: Str) -> Size {
  proved require @can_add(:capability(name))
  claim identical(@works, old @works)
    and @rules.is_gate_for(@circuit.gates, result, :capability(name))

  if @served.get(name) is some(known) { return known }
  prove relies_on(:capability(name), @rules.stand_ins, name)
  prove every each in @stand_ins.replacing(name) {
    relies_on(:capability(name), @rules.stand_ins, each.provider)
  }

  others = @stand_ins.replacing(name).map(stand_in => @gate_of(stand_in.provider))
  alternatives = [@gate_of(name)] + others
  prove every case: Case {
    if @rules.settle(@circuit.gates, case) {
      alternatives.any(each => is_set(case.values, each)) == @rules.meet(case.up, :capability(name))
    }
  } by {
    prove every at, each in @stand_ins.replacing(name) {
      is_set(case.values, alternatives[at + 1]) == @rules.working(case.up).has(each.provider)
    }
  }

  gate = @add_group(1, alternatives)
  proof earlier_gates_are_settled(@rules, old @circuit.gates, @circuit.gates)
  @served[name] = gate
  gate
}

fn Builder.add_group(edit self, count: Size, take parts: List<Size>) -> Size {
  proved require every part in parts { part < @circuit.gates.size }
  claim identical(@works, old @works) and result < @circuit.gates.size
  claim every case: Case {
    if @rules.settle(@circuit.gates, case) {
      is_set(case.values, result) == ((old parts).count(part => is_set(case.values, part)) >= count)
    }
  }

  if count == 1 and parts is [only] { return only }
  @circuit.add_group(count, parts)
}

internal fn Builder.gate_of(self, name: Str) -> Size {
  proved require @works.has(name)
  claim @rules.is_gate_for(@circuit.gates, result, :only(name))

  @works.get(name) else never
}

// Whether each capability that the need relies on already has its gate.
pub spec fn Builder.can_add(self, need: Need) -> Bool {
  every name: Text {
    if relies_on(need, @rules.stand_ins, name) { @works.has(name) }
  }
}

proof fn earlier_gates_are_settled(rules: Rules, earlier: [Gate], gates: [Gate]) {
  require earlier.is_prefix_of(gates)
  claim every case: Case {
    if rules.settle(gates, case) { rules.settle(earlier, case) }
  }
}

proof fn parts_are_met_together(rules: Rules, case: Case, parts: [Need], gates: [Size]) {
  require gates.size == parts.size,
    every at, part in parts { is_set(case.values, gates[at]) == rules.meet(case.up, part) }
  claim gates.count(gate => is_set(case.values, gate))
    == parts.count(part => supports(rules.working(case.up), rules.stand_ins, part))

  if parts.size > 0 {
    parts_are_met_together(rules, case, parts[..parts.size - 1], gates[..parts.size - 1])
  }
}
