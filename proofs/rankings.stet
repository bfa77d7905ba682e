part of rankings

pub spec fn are_numbered(names: [Text], items: Map<Text, Size>) -> Bool {
  (every name, item in items { item < names.size and names[item] == name })
    and every item, name in names { items.get(name) == item }
}

spec fn Ranking.numbers(self, changed: [Text]) -> [Size] {
  changed.map(name => @items.get(name) else 0)
}

spec fn Ranking.is_goal(self, goal: Gate, at: Int, direction: Direction, health: Health) -> Bool {
  if @gates.get(at) is some(:at_least(count, parts)) {
    needed = if direction == :repair { count } else { max(parts.size - count + 1, 0) }
    return goal is :at_least(least, same) and least == needed and identical(same, parts)
  }

  name = @names.get(at) else return false
  if working(health).has(name) == (direction == :repair) {
    goal is :at_least(0, [])
  } else {
    goal is :item
  }
}

spec fn Ranking.are_goals(self, goals: [Gate], direction: Direction, health: Health) -> Bool {
  goals.size == @gates.size
    and circuits.is_wired(goals)
    and every at, goal in goals { @is_goal(goal, at, direction, health) }
}

proof fn goals_hold_when_needs_turn(
  ranking: Ranking,
  goals: [Gate],
  direction: Direction,
  rank: Size,
  health: Health,
  changed: [Text],
  taken: [Size],
) {
  require ranking.are_goals(goals, direction, health), rank < ranking.modes.size
  require can_change(direction, ranking.names, health, changed)
  require every item, name in ranking.names { changed.has(name) == taken.has(item) }
  claim holds(goals, ranking.modes[rank], taken) == ranking.turns(direction, rank, health, changed)

  // Which goals hold tells the value of each gate after the change.
  values = range_list(0, goals.size).map(at => holds(goals, at, taken) == (direction == :repair))
  prove every at in 0..goals.size { circuits.agrees_at(ranking.gates, values, at) } by {
    circuits.a_group_counts_its_parts(goals, at, taken)
  }

  prove ranking.rules.settle(ranking.gates, Case { up: working_after(health, changed), values })
}

proof fn a_subset_turns_too(
  ranking: Ranking,
  goals: [Gate],
  direction: Direction,
  rank: Size,
  health: Health,
  sets: [List<Size>],
  named: [List<Text>],
  wanted: [Text],
) {
  require ranking.are_goals(goals, direction, health), rank < ranking.modes.size
  require can_change(direction, ranking.names, health, wanted)
  require every set in named { changes.names_fit(set) }
  require every set in sets { holds(goals, ranking.modes[rank], set) }
  require every set in sets {
    any each in named { changes.spells(ranking.names, set, each) }
  }

  require any set in sets {
    every item in set { ranking.numbers(wanted).has(item) }
  }

  claim any set in named {
    is_within(set, wanted) and ranking.turns(direction, rank, health, set)
  }

  at = sets.find_where(set => set.all(item => ranking.numbers(wanted).has(item))) else return
  spelled = named.find_where(each => changes.spells(ranking.names, sets[at], each)) else return
  prove is_within(named[spelled], wanted)
  goals_hold_when_needs_turn(ranking, goals, direction, rank, health, named[spelled], sets[at])
}
