// The modes of a policy that has dependencies, as a circuit. It ranks a health, and proposes the
// changes that would alter the rank.

part proofs/rankings

import ./changes { Direction, can_change }
import ./circuits { Gate, holds }
import ./excerpts { Excerpt }
import ./health { Health, is_up, reported_up, up_after }
import ./item_sets { are_numbered, are_tidy, is_within }
import ./needs { Need }
import ./networks { Case, Network, Rules }
import ./queries { CircuitQuery }
import ./search/by_items

// It has just the capabilities and gates that some mode relies on, since a list works it out again
// for each set. `modes` has the gate for each mode's need.
pub type Ranking {
  pub readonly network: Network,
  pub readonly mode_needs: ProofOnly<List<Need>>,
  items: Map<Text, Size>,
  modes: List<Size>,
}
  claim are_numbered(@network.names, @items)
  claim @modes.size == @mode_needs.size
    and every rank, gate in @modes { @network.is_gate_for(gate, @mode_needs[rank]) }

internal fn Ranking.new(
  rules: ProofOnly<Rules>,
  names: [Text],
  gates: [Gate],
  mode_needs: [Need],
  modes: [Size],
) -> Ranking {
  proved require identical(names, rules.names), names.all_distinct(name => name), rules.suit(gates)
  proved require modes.size == mode_needs.size,
    every rank, gate in modes { rules.is_gate_for(gates, gate, mode_needs[rank]) }
  claim result.follows(rules) and identical(result.mode_needs, mode_needs)

  excerpt = Excerpt(gates, modes)
  item_count = excerpt.origins.find_where(at => at >= names.size) else excerpt.origins.size
  relied_on = item_sets.names_of(excerpt.origins[..item_count], names)
  spec narrowed = Rules { ..rules, names: relied_on }
  prove every rank, gate in excerpt.roots {
    narrowed.is_gate_for(excerpt.gates, gate, mode_needs[rank])
  } by {
    a_copy_is_for_the_same_need(rules, gates, narrowed, excerpt, gate, mode_needs[rank])
  }

  items = item_sets.number(relied_on)
  network = Network(proof_only(narrowed), relied_on, excerpt.gates)
  Ranking { network, items, mode_needs: proof_only(mode_needs), modes: excerpt.roots }
}

// Returns the rank of the best mode that would be supported then, or the number of modes.
pub fn Ranking.best_rank(self, health: Health, changed: [Text]) -> Size {
  spec up = up_after(health, changed)

  claim result <= @mode_needs.size
  claim if result < @mode_needs.size { @network.rules.meet(up, @mode_needs[result]) }
  claim every better in 0..result { not @network.rules.meet(up, @mode_needs[better]) }

  values = @network.evaluate(health, changed.filter_map(name => @items.get(name)))
  prove @network.settles(Case { up, values })
  @modes.find_where(gate => values[gate]) else @modes.size
}

// Returns sets of at most `max_size` capabilities that meet a mode's need if they're repaired, or
// break it if they fail, as `changes.candidates` does where there are no dependencies.
internal fn Ranking.candidates(
  self,
  direction: Direction,
  rank: Size,
  health: Health,
  max_size: Size,
) -> List<List<Text>> {
  proved require rank < @mode_needs.size
  claim every set in result { set.size <= max_size }
  claim are_tidy(result)
  claim every wanted: List<Text> {
    if wanted.size <= max_size
        and can_change(direction, health, wanted)
        and @turns(direction, rank, health, wanted) {
      any set in result {
        is_within(set, wanted) and @turns(direction, rank, health, set)
      }
    }
  }

  goals = List.filled_by(@network.gates.size, at => @goal(at, direction, health))
  found = by_items.small_sets(CircuitQuery(goals, @modes[rank], max_size))
  named = item_sets.in_order(found, @network.names)
  prove every wanted: List<Text> {
    if wanted.size <= max_size
        and can_change(direction, health, wanted)
        and @turns(direction, rank, health, wanted) {
      any set in named {
        is_within(set, wanted) and @turns(direction, rank, health, set)
      }
    }
  } by {
    goals_hold_when_needs_turn(self, goals, direction, rank, health, wanted, @numbers(wanted))
    a_subset_turns_too(self, goals, direction, rank, health, found.keys(), named, wanted)
  }

  named
}

// Returns a gate that holds once repairs meet this one, or failures break it. Its items are the
// capabilities that can change.
fn Ranking.goal(self, at: Size, direction: Direction, health: Health) -> Gate {
  proved require at < @network.gates.size
  claim @is_goal(result, at, direction, health)

  match @network.gates[at] {
    :item if is_up(health, @network.names[at]) == (direction == :repair) => circuits.reached()
    :item => :item
    :at_least(count, parts) if direction == :repair => :at_least(count, parts)

    // A group breaks when it loses one more part than it can spare.
    :at_least(count, parts) => :at_least(max(parts.size - count + 1, 0), parts)
  }
}

// Whether a repair meets a mode's need, or a failure breaks it.
pub spec fn Ranking.turns(
  self,
  direction: Direction,
  rank: Size,
  health: Health,
  changed: [Text],
) -> Bool {
  0 <= rank < @mode_needs.size
    and @network.rules.meet(up_after(health, changed), @mode_needs[rank]) == (direction == :repair)
}

pub spec fn Ranking.follows(self, rules: Rules) -> Bool {
  identical(@network.rules.dependencies, rules.dependencies)
    and identical(@network.rules.stand_ins, rules.stand_ins)
}
