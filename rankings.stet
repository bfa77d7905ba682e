// The modes of a policy that has dependencies, as a circuit. It ranks a health, and proposes the
// changes that would alter the rank.

part proofs/rankings

import ./builder { Case, Rules }
import ./changes { Direction, can_change }
import ./circuit_search
import ./circuits { Gate, holds }
import ./excerpts { Excerpt }
import ./health { Health, is_up, reported_up, up_after }
import ./item_sets { are_numbered, are_tidy, is_within }
import ./needs { Need }

// It has just the capabilities and gates that some mode relies on, since a list works it out again
// for each set. The first gates are an item for each of `names`, which holds if it's reported up.
// `modes` has the gate for each mode's need.
pub type Ranking {
  pub readonly rules: ProofOnly<Rules>,
  pub readonly mode_needs: ProofOnly<List<Need>>,
  names: List<Text>,
  items: Map<Text, Size>,
  gates: List<Gate>,
  modes: List<Size>,
}
  claim identical(@names, @rules.names) and @rules.suit(@gates)
  claim are_numbered(@names, @items)
  claim @modes.size == @mode_needs.size
    and every rank, gate in @modes { @rules.is_gate_for(@gates, gate, @mode_needs[rank]) }

internal fn Ranking.new(
  rules: ProofOnly<Rules>,
  names: [Text],
  gates: [Gate],
  mode_needs: [Need],
  modes: [Size],
) -> Ranking {
  proved require identical(names, rules.names), names.all_distinct(name => name), rules.suit(gates)
  proved require modes.size == mode_needs.size,
    every rank, gate in modes { rules.is_gate_for(gates, gate, mode_needs[rank]) }
  claim result.follows(rules) and identical(result.mode_needs, mode_needs)

  excerpt = Excerpt(gates, modes)
  item_count = excerpt.origins.find_where(at => at >= names.size) else excerpt.origins.size
  relied_on = item_sets.names_of(excerpt.origins[..item_count], names)
  spec narrowed = Rules { ..rules, names: relied_on }
  prove every rank, gate in excerpt.roots {
    narrowed.is_gate_for(excerpt.gates, gate, mode_needs[rank])
  } by {
    a_copy_is_for_the_same_need(rules, gates, narrowed, excerpt, gate, mode_needs[rank])
  }

  Ranking {
    rules: proof_only(narrowed),
    mode_needs: proof_only(mode_needs),
    items: item_sets.number(relied_on),
    names: relied_on,
    gates: excerpt.gates,
    modes: excerpt.roots,
  }
}

// Returns whether each gate would hold if the capabilities in `changed` went the other way.
fn Ranking.evaluate(self, health: Health, changed: [Text]) -> List<Bool> {
  spec up = up_after(health, changed)

  claim result.size >= @gates.size and circuits.agrees(@gates, result)
  claim every item, name in @names { result[item] == up.has(name) }

  var reported = @names.map(name => is_up(health, name))
  for at, name in changed {
    invariant every item, each in @names {
      reported[item] == (is_up(health, each) != changed[..at].has(each))
    }

    if @items.get(name) is some(item) { reported[item] = not is_up(health, name) }
  }

  circuits.evaluate(@gates, reported)
}

// Returns the rank of the best mode that would be supported then, or the number of modes.
pub fn Ranking.best_rank(self, health: Health, changed: [Text]) -> Size {
  spec up = up_after(health, changed)

  claim result <= @mode_needs.size
  claim if result < @mode_needs.size { @rules.meet(up, @mode_needs[result]) }
  claim every better in 0..result { not @rules.meet(up, @mode_needs[better]) }

  values = @evaluate(health, changed)
  prove @rules.settle(@gates, Case { up, values })
  @modes.find_where(gate => values[gate]) else @modes.size
}

// Returns sets of at most `max_size` capabilities that meet a mode's need if they're repaired, or
// break it if they fail, as `changes.candidates` does where there are no dependencies.
internal fn Ranking.candidates(
  self,
  direction: Direction,
  rank: Size,
  health: Health,
  max_size: Size,
) -> List<List<Text>> {
  proved require rank < @mode_needs.size
  claim every set in result { set.size <= max_size }
  claim are_tidy(result)
  claim every wanted: List<Text> {
    if wanted.size <= max_size
        and can_change(direction, health, wanted)
        and @turns(direction, rank, health, wanted) {
      any set in result {
        is_within(set, wanted) and @turns(direction, rank, health, set)
      }
    }
  }

  goals = List.filled_by(@gates.size, at => @goal(at, direction, health))
  found = circuit_search.small_sets(goals, @modes[rank], max_size)
  named = item_sets.in_order(found, @names)
  prove every wanted: List<Text> {
    if wanted.size <= max_size
        and can_change(direction, health, wanted)
        and @turns(direction, rank, health, wanted) {
      any set in named {
        is_within(set, wanted) and @turns(direction, rank, health, set)
      }
    }
  } by {
    goals_hold_when_needs_turn(self, goals, direction, rank, health, wanted, @numbers(wanted))
    a_subset_turns_too(self, goals, direction, rank, health, found.keys(), named, wanted)
  }

  named
}

// Returns a gate that holds once repairs meet this one, or failures break it. Its items are the
// capabilities that can change.
fn Ranking.goal(self, at: Size, direction: Direction, health: Health) -> Gate {
  proved require at < @gates.size
  claim @is_goal(result, at, direction, health)

  match @gates[at] {
    :item if is_up(health, @names[at]) == (direction == :repair) => circuits.reached()
    :item => :item
    :at_least(count, parts) if direction == :repair => :at_least(count, parts)

    // A group breaks when it loses one more part than it can spare.
    :at_least(count, parts) => :at_least(max(parts.size - count + 1, 0), parts)
  }
}

// Whether a repair meets a mode's need, or a failure breaks it.
pub spec fn Ranking.turns(
  self,
  direction: Direction,
  rank: Size,
  health: Health,
  changed: [Text],
) -> Bool {
  0 <= rank < @mode_needs.size
    and @rules.meet(up_after(health, changed), @mode_needs[rank]) == (direction == :repair)
}

pub spec fn Ranking.follows(self, rules: Rules) -> Bool {
  identical(@rules.dependencies, rules.dependencies)
    and identical(@rules.stand_ins, rules.stand_ins)
}
