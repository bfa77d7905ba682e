part of rankings

spec fn Ranking.numbers(self, changed: [Text]) -> [Size] {
  claim result.size <= changed.size
  claim every item: Size {
    result.has(item) == any name in changed { @items.get(name) == item }
  }

  changed.filter_map(name => @items.get(name))
}

spec fn Ranking.is_goal(self, goal: Gate, at: Int, direction: Direction, health: Health) -> Bool {
  if @network.gates.get(at) is some(:at_least(count, parts)) {
    needed = if direction == :repair { count } else { max(parts.size - count + 1, 0) }
    return goal is :at_least(least, same) and least == needed and identical(same, parts)
  }

  name = @network.names.get(at) else return false
  if reported_up(health).has(name) == (direction == :repair) {
    goal is :at_least(0, [])
  } else {
    goal is :item
  }
}

spec fn Ranking.are_goals(self, goals: [Gate], direction: Direction, health: Health) -> Bool {
  goals.size == @network.gates.size
    and circuits.is_wired(goals)
    and every at, goal in goals { @is_goal(goal, at, direction, health) }
}

proof fn a_copy_is_for_the_same_need(
  rules: Rules,
  gates: [Gate],
  narrowed: Rules,
  excerpt: Excerpt,
  at: Size,
  need: Need,
) {
  require rules.suit(gates),
    narrowed.suit(excerpt.gates),
    identical(narrowed, Rules { ..rules, names: narrowed.names })
  require excerpts.is_drawn_from(gates, excerpt.gates, excerpt.origins), at < excerpt.gates.size
  require every item, name in narrowed.names { rules.names.get(excerpt.origins[item]) == name }
  require rules.is_gate_for(gates, excerpt.origins[at], need)
  claim every case: Case {
    if narrowed.settle(excerpt.gates, case) { case.values[at] == narrowed.meet(case.up, need) }
  } by {
    values = values_with(rules, gates, case.up, gates.size)
    prove rules.settle(gates, Case { up: case.up, values })
    excerpts.a_copy_has_the_same_value(gates, values, excerpt, case.values, at)
  }
}

// The values of the first `count` gates if just these capabilities are up.
spec fn values_with(rules: Rules, gates: [Gate], up: SpecSet<Text>, count: Int) -> [Bool] {
  claim result.size == max(count, 0)
  claim if rules.suit(gates) {
    every at in 0..count {
      circuits.agrees_at(gates, result, at)
        and (at >= rules.names.size or result[at] == up.has(rules.names[at]))
    }
  }

  if count <= 0 { return [] }
  earlier = values_with(rules, gates, up, count - 1)
  if gates.get(count - 1) is some(:at_least(least, parts)) {
    return earlier + [parts.count(part => circuits.is_set(earlier, part)) >= least]
  }

  earlier + [rules.names.get(count - 1) is some(name) and up.has(name)]
}

proof fn goals_hold_when_needs_turn(
  ranking: Ranking,
  goals: [Gate],
  direction: Direction,
  rank: Size,
  health: Health,
  changed: [Text],
  taken: [Size],
) {
  require ranking.are_goals(goals, direction, health), rank < ranking.modes.size
  require can_change(direction, health, changed)
  require every item, name in ranking.network.names { changed.has(name) == taken.has(item) }
  claim holds(goals, ranking.modes[rank], taken) == ranking.turns(direction, rank, health, changed)

  // Which goals hold tells the value of each gate after the change.
  values = range_list(0, goals.size).map(at => holds(goals, at, taken) == (direction == :repair))
  prove every at in 0..goals.size { circuits.agrees_at(ranking.network.gates, values, at) } by {
    circuits.a_group_counts_its_parts(goals, at, taken)
  }

  prove ranking.network.rules.settle(ranking.network.gates, Case {
    up: up_after(health, changed),
    values,
  })
}

proof fn a_subset_turns_too(
  ranking: Ranking,
  goals: [Gate],
  direction: Direction,
  rank: Size,
  health: Health,
  sets: [List<Size>],
  named: [List<Text>],
  wanted: [Text],
) {
  require ranking.are_goals(goals, direction, health), rank < ranking.modes.size
  require can_change(direction, health, wanted)
  require every set in named { item_sets.names_fit(set) }
  require every set in sets { holds(goals, ranking.modes[rank], set) }
  require every set in sets {
    any each in named { item_sets.spells(ranking.network.names, set, each) }
  }

  require any set in sets {
    every item in set { ranking.numbers(wanted).has(item) }
  }

  claim any set in named {
    is_within(set, wanted) and ranking.turns(direction, rank, health, set)
  }

  at = sets.find_where(set => set.all(item => ranking.numbers(wanted).has(item))) else return
  spelled =
    named.find_where(each => item_sets.spells(ranking.network.names, sets[at], each)) else return
  prove is_within(named[spelled], wanted)
  goals_hold_when_needs_turn(ranking, goals, direction, rank, health, named[spelled], sets[at])
}
