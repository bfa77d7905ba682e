part of by_items

pub spec fn Search.is_for(self, gates: [Gate], goal: Size, max_size: Size) -> Bool {
  identical(@question.gates, gates) and @question.goal == goal and @question.max_size == max_size
}

pub spec fn Search.steps_left(self) -> Int {
  claim result >= 0

  @pending.sum(waiting => most_steps(waiting.undecided(@question.gates)))
}

spec fn Question.accepts(self, set: [Size]) -> Bool {
  set.size <= @max_size
    and holds(@gates, @goal, set)
    and is_ascending(set)
    and every item in set { @gates.get(item) == :item }
}

// Whether these items reach the goal, and wouldn't without any one of them.
spec fn is_minimal(gates: [Gate], goal: Size, wanted: [Size]) -> Bool {
  holds(gates, goal, wanted)
    and every item in wanted { not holds(gates, goal, leaving_out(wanted, item)) }
}

spec fn leaving_out(items: [Size], left_out: Size) -> [Size] {
  claim every item in items { item == left_out or result.has(item) }
  claim every item in result { items.has(item) }
  claim if items.has(left_out) { result.size < items.size }

  items.filter(item => item != left_out)
}

proof fn minimal_sets_are_enough(
  gates: [Gate],
  goal: Size,
  max_size: Size,
  found: Set<List<Size>>,
  wanted: List<Size>,
) {
  require every other: List<Size> {
    if other.size <= max_size and is_minimal(gates, goal, other) { has_subset(found, other) }
  }

  require wanted.size <= Size.max_items(), every item in wanted { 0 <= item <= 1 << 56 }
  claim if wanted.size <= max_size and holds(gates, goal, wanted) { has_subset(found, wanted) }
  decreases wanted.size

  if wanted.first_where(item => holds(gates, goal, leaving_out(wanted, item))) is some(needless) {
    minimal_sets_are_enough(gates, goal, max_size, found, leaving_out(wanted, needless))
  }
}

// Whether the branch has decided only items, and has taken few enough, and none twice.
spec fn Branch.is_within(self, gates: [Gate], max_size: Size) -> Bool {
  @taken.size <= max_size
    and @taken.all_distinct(item => item)
    and (every item in @taken { gates.get(item) == :item })
    and every item in @ruled_out { gates.get(item) == :item and not @taken.has(item) }
}

spec fn Branch.has_decided(self, at: Int) -> Bool {
  (any item in @taken { item == at }) or any item in @ruled_out { item == at }
}

spec fn Branch.undecided(self, gates: [Gate]) -> Int {
  range_list(0, gates.size).count(at => not @has_decided(at))
}

spec fn Branch.can_fork_on(self, item: Size, gates: [Gate], max_size: Size) -> Bool {
  @taken.size < max_size and gates.get(item) == :item and not @has_decided(item)
}

spec fn Question.can_finish(self, branch: Branch, items: [Size]) -> Bool {
  items.size > 0 and every item in items {
    branch.can_fork_on(item, @gates, @max_size) and holds(@gates, @goal, branch.taken + [item])
  }
}

// The wanted items that the branch hasn't taken.
spec fn Branch.missing(self, wanted: [Size]) -> [Size] {
  claim every item in wanted { @taken.has(item) or result.has(item) }

  wanted.filter(item => not @taken.has(item))
}

// Whether the branch's decisions agree with the wanted items, and the rest of those fit.
spec fn Branch.leads_to(self, wanted: [Size], max_size: Size) -> Bool {
  (every item in @taken { wanted.has(item) })
    and (every item in @ruled_out { not wanted.has(item) })
    and @taken.size + @missing(wanted).size <= max_size
}

spec fn Branch.trial(self, wanted: [Size]) -> Trial {
  without_latest = if @taken.last() is some(latest) { leaving_out(wanted, latest) } else { wanted }
  Trial { wanted, without_latest, missing: @missing(wanted) }
}

proof fn a_fork_loses_nothing(
  gates: [Gate],
  max_size: Size,
  branch: Branch,
  item: Size,
  with_item: Branch,
  without_item: Branch,
) {
  require branch.is_within(gates, max_size), branch.can_fork_on(item, gates, max_size)
  require with_item.taken == branch.taken + [item], with_item.ruled_out == branch.ruled_out
  require without_item.taken == branch.taken, without_item.ruled_out == branch.ruled_out + [item]
  claim with_item.is_within(gates, max_size) and without_item.is_within(gates, max_size)
  claim most_steps(with_item.undecided(gates)) + most_steps(without_item.undecided(gates))
      < most_steps(branch.undecided(gates)) by {
    prove range_list(0, gates.size)[item] == item
    halves_take_fewer_steps(
      branch.undecided(gates),
      with_item.undecided(gates),
      without_item.undecided(gates),
    )
  }

  claim every wanted: List<Size> {
    if branch.leads_to(wanted, max_size) {
      with_item.leads_to(wanted, max_size) or without_item.leads_to(wanted, max_size)
    }
  } by {
    taking_leaves_fewer_missing(branch, with_item, item, wanted)
  }
}

proof fn a_last_item_reaches_the_goal(
  gates: [Gate],
  goal: Size,
  states: [Progress],
  taken: [Size],
  item: Size,
) {
  require is_wired(gates), states.size == gates.size <= Size.max_items()
  require (taken + [item]).all_distinct(each => each),
    every each in taken + [item] { gates.get(each) == :item }
  require every at, state in states { state.is_reached() == holds(gates, at, taken) }
  require progress.is_enough(item, goal, gates, states)
  claim holds(gates, goal, taken + [item])

  more = taken + [item]
  pigeonhole_in_range(more, each => each, 0, gates.size)
  prove every at, state in states { not state.is_reached() or holds(gates, at, more) } by {
    circuits.more_still_holds(gates, at, taken, more)
  }
}

proof fn ruling_out_takes_fewer_steps(
  gates: [Gate],
  max_size: Size,
  branch: Branch,
  items: [Size],
  rest: Branch,
) {
  require items.size > 0, branch.can_fork_on(items[0], gates, max_size)
  require rest.taken == branch.taken, rest.ruled_out == branch.ruled_out + items
  claim most_steps(rest.undecided(gates)) < most_steps(branch.undecided(gates))

  prove range_list(0, gates.size)[items[0]] == items[0]

  halves_take_fewer_steps(branch.undecided(gates), rest.undecided(gates), 0)
}

proof fn taking_leaves_fewer_missing(before: Branch, after: Branch, item: Size, wanted: [Size]) {
  require after.taken == before.taken + [item], not before.taken.has(item)
  claim after.missing(wanted).size + Int(wanted.has(item)) <= before.missing(wanted).size

  if wanted.size > 0 {
    taking_leaves_fewer_missing(before, after, item, wanted[..wanted.size - 1])
  }
}

proof fn no_more_are_unsettled(before: [Progress], after: [Progress]) {
  require after.size == before.size
  require every at, state in after { not state.is_unsettled() or before[at].is_unsettled() }
  claim after.count(state => state.is_unsettled()) <= before.count(state => state.is_unsettled())

  last = before.size - 1
  if last >= 0 { no_more_are_unsettled(before[..last], after[..last]) }
}
