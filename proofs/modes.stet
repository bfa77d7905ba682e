part of modes

// Whether a repair meets a mode's need, or a failure breaks it.
spec fn Policy.turns(
  self,
  direction: Direction,
  rank: Int,
  health: Health,
  changed: [Text],
) -> Bool {
  @modes.get(rank) is some(mode)
    and @supports(up_after(health, changed), mode) == (direction == :repair)
}

proof fn what_is_up_decides(policy: Policy) {
  spec listed = policy.stand_ins.listed

  require policy.reliance is not :relied_on(_)

  claim every mode in policy.modes {
    every up: SpecSet<Text> {
      policy.supports(up, mode) == needs.supports(up, listed, mode.need)
    }
  } by {
    depending.unrelated_ones_are_ignored(up, policy.dependencies, listed, mode.need)
  }
}

proof fn more_still_supports(
  policy: Policy,
  fewer: SpecSet<Text>,
  more: SpecSet<Text>,
  mode: Mode,
) {
  require more.has_all(fewer)
  claim if policy.supports(fewer, mode) { policy.supports(more, mode) }

  listed = policy.stand_ins.listed
  depending.more_still_works(fewer, more, policy.dependencies, listed)
  needs.more_still_supports(
    policy.working_with(fewer),
    policy.working_with(more),
    listed,
    mode.need,
  )
}

pub proof fn more_is_never_worse(policy: Policy, fewer: SpecSet<Text>, more: SpecSet<Text>) {
  require more.has_all(fewer)
  claim policy.rank_with(more) <= policy.rank_with(fewer)

  if policy.modes.get(policy.rank_with(fewer)) is some(mode) {
    more_still_supports(policy, fewer, more, mode)
  }
}

pub proof fn same_capabilities_same_rank(policy: Policy, one: SpecSet<Text>, other: SpecSet<Text>) {
  require every name: Text { one.has(name) == other.has(name) }
  claim policy.rank_with(one) == policy.rank_with(other)

  // Each set includes the other.
  more_is_never_worse(policy, one, other)
  more_is_never_worse(policy, other, one)
}

pub proof fn no_change_same_rank(policy: Policy, health: Health) {
  claim policy.rank_after(health, []) == policy.rank_with(reported_up(health))

  same_capabilities_same_rank(policy, reported_up(health), up_after(health, []))
}

// Any set of what's up and isn't being drained leads to the same capabilities that stay.
pub proof fn what_stays(policy: Policy, health: Health, draining: [Text], up: SpecSet<Text>) {
  spec is_rest = every name: Text {
    up.has(name) == (reported_up(health).has(name) and not draining.has(name))
  }

  claim if is_rest {
    every name: Text {
      policy.staying(health, draining).has(name) == policy.working_with(up).has(name)
    }
  }

  if not is_rest { return }
  all = reported_up(health)
  rest = if draining.size == 0 { all } else { all.filter(name => not draining.has(name)) }

  // Each set includes the other.
  depending.more_still_works(up, rest, policy.dependencies, policy.stand_ins.listed)
  depending.more_still_works(rest, up, policy.dependencies, policy.stand_ins.listed)
}

pub proof fn a_mode_survives_if_it_can_spare(
  policy: Policy,
  health: Health,
  draining: [Text],
  up: SpecSet<Text>,
) {
  spec staying = policy.staying(health, draining)
  spec best = policy.rank_with(reported_up(health))

  require reported_up(health).has_all(up)
  require every name: Text { staying.has(name) == policy.working_with(up).has(name) }

  claim policy.can_spare(health, draining) == (policy.rank_with(up) == best < policy.modes.size)

  mode = policy.modes.get(best) else return
  needs.more_still_supports(policy.working_with(up), staying, policy.stand_ins.listed, mode.need)
}

proof fn one_change_is_undone(
  policy: Policy,
  health: Health,
  changed: [Text],
  undone: Str,
  others: [Text],
) {
  require every name: Text { others.has(name) == (changed.has(name) and name != undone) }

  spec up = up_after(health, changed)
  spec rank = policy.rank_after(health, others)

  claim if changed.has(undone) {
    if reported_up(health).has(undone) {
      rank == policy.rank_with(up.with_key(undone)) and rank <= policy.rank_with(up)
    } else {
      rank == policy.rank_with(up.without(undone)) and rank >= policy.rank_with(up)
    }
  }

  if not changed.has(undone) { return }
  if reported_up(health).has(undone) {
    same_capabilities_same_rank(policy, up_after(health, others), up.with_key(undone))
    more_is_never_worse(policy, up, up.with_key(undone))
  } else {
    same_capabilities_same_rank(policy, up_after(health, others), up.without(undone))
  }
}

// A candidate within a minimal repair can't be smaller than it, so it's that repair.
proof fn a_repair_is_a_candidate(
  policy: Policy,
  health: Health,
  rank: Size,
  names: [Text],
  sets: [List<Text>],
) {
  require policy.is_repair(health, names, rank)
  require item_sets.names_fit(names)
  require sets.size <= Size.max_items(), every set in sets { item_sets.names_fit(set) }
  require any set in sets {
    item_sets.is_within(set, names) and policy.turns(:repair, rank, health, set)
  }

  claim any set in sets { are_same(set, names) and policy.is_repair(health, set, rank) }

  at = sets.find_where(
    each => item_sets.is_within(each, names) and policy.turns(:repair, rank, health, each)
  ) else return
  set = sets[at]
  prove every name in names { set.has(name) } by {
    if not set.has(name) {
      more_is_never_worse(policy, up_after(health, set), up_after(health, names).without(name))
    }
  }

  order_is_ignored(policy, health, set, names)
  prove policy.is_repair(health, set, rank)
}

// The same goes for a failure.
proof fn a_failure_is_a_candidate(
  policy: Policy,
  health: Health,
  names: [Text],
  sets: [List<Text>],
) {
  require policy.is_failure(health, names)

  spec current = policy.rank_after(health, [])

  require item_sets.names_fit(names)
  require sets.size <= Size.max_items(), every set in sets { item_sets.names_fit(set) }
  require any set in sets {
    item_sets.is_within(set, names) and policy.turns(:failure, current, health, set)
  }

  claim any set in sets { are_same(set, names) and policy.is_failure(health, set) }

  at = sets.find_where(
    each => item_sets.is_within(each, names) and policy.turns(:failure, current, health, each)
  ) else return
  set = sets[at]
  prove every name in names { set.has(name) } by {
    if not set.has(name) {
      more_still_supports(
        policy,
        up_after(health, names).with_key(name),
        up_after(health, set),
        policy.modes[current],
      )
    }
  }

  order_is_ignored(policy, health, set, names)
  prove policy.is_failure(health, set)
}

proof fn order_is_ignored(policy: Policy, health: Health, one: [Text], other: [Text]) {
  require are_same(one, other), item_sets.names_fit(one), item_sets.names_fit(other)

  spec first = up_after(health, one)
  spec second = up_after(health, other)

  claim policy.rank_with(first) == policy.rank_with(second) by {
    same_capabilities_same_rank(policy, first, second)
  }

  claim every name in one {
    policy.rank_with(first.without(name)) == policy.rank_with(second.without(name))
  } by {
    same_capabilities_same_rank(policy, first.without(name), second.without(name))
  }

  claim every name in one {
    policy.rank_with(first.with_key(name)) == policy.rank_with(second.with_key(name))
  } by {
    same_capabilities_same_rank(policy, first.with_key(name), second.with_key(name))
  }
}

// Sparing capabilities one at a time, for as long as there's still a drop, ends at a minimal
// failure.
pub proof fn a_drop_contains_a_failure(policy: Policy, health: Health, lost: List<Text>) {
  require every name in lost { reported_up(health).has(name) }
  require policy.rank_after(health, lost) > policy.rank_after(health, [])
  claim any names: List<Text> {
    names.size <= lost.size
      and item_sets.is_within(names, lost)
      and policy.is_failure(health, names)
  }

  decreases lost.size

  up = up_after(health, lost)
  current = policy.rank_after(health, [])
  if lost.first_where(name => policy.rank_with(up.with_key(name)) > current) is some(spared) {
    others = lost.filter(name => name != spared)
    one_change_is_undone(policy, health, lost, spared, others)
    a_drop_contains_a_failure(policy, health, others)
  } else {
    prove every name in lost { policy.rank_with(up.with_key(name)) >= current } by {
      more_is_never_worse(policy, up.with_key(name), up_after(health, []))
    }

    // Nothing can be spared, so this set is the one.
    prove item_sets.is_within(lost, lost) and policy.is_failure(health, lost)
  }
}

// Likewise, leaving them out for as long as the mode stays the same ends at a minimal repair.
pub proof fn a_gain_contains_a_repair(
  policy: Policy,
  health: Health,
  max_size: Size,
  listed: [Repair],
  gained: List<Text>,
) {
  spec rank = policy.rank_after(health, gained)

  require every repair in listed { policy.is_repair(health, repair.capabilities, repair.rank) }
  require every names: List<Text> {
    if policy.is_in_scope(names, max_size)
        and policy.is_repair(health, names, policy.rank_after(health, names)) {
      any repair in listed { are_same(repair.capabilities, names) }
    }
  }

  require policy.is_in_scope(gained, max_size),
    every name in gained { not reported_up(health).has(name) }
  require rank < policy.rank_after(health, [])

  claim any repair in listed {
    repair.rank == rank and item_sets.is_within(repair.capabilities, gained)
  }

  decreases gained.size

  up = up_after(health, gained)
  if gained.first_where(name => policy.rank_with(up.without(name)) <= rank) is some(needless) {
    others = gained.filter(name => name != needless)
    one_change_is_undone(policy, health, gained, needless, others)
    a_gain_contains_a_repair(policy, health, max_size, listed, others)
  } else if listed.first_where(repair => are_same(repair.capabilities, gained)) is some(same) {
    // Nothing can be left out, so this set is listed, in some order.
    order_is_ignored(policy, health, same.capabilities, gained)
  }
}
