part of overlap_bound

// How many of these items help a gate.
spec fn helpers(at: Int, items: [Size], gates: [Gate], states: [Progress]) -> Int {
  items.count(item => helps(item, at, gates, states))
}

// Whether each gate that the trial reaches is helped by as many of its missing items as `fewest`
// says.
spec fn are_bounds(fewest: [Size], trial: Trial, gates: [Gate], states: [Progress]) -> Bool {
  every at, least in fewest {
    if holds(gates, at, trial.wanted) { least <= helpers(at, trial.missing, gates, states) }
  }
}

proof fn the_hardest_part_is_a_bound(
  least: Int,
  at: Size,
  fewest: [Size],
  gates: [Gate],
  before: [Progress],
  states: [Progress],
) {
  require is_wired(gates),
    at < gates.size,
    gates.size == before.size == states.size == fewest.size,
    before[at].is_unsettled()

  // Any real list meets this limit, which an importer's proof has to be told.
  require states.size <= Size.max_items()
  require gates[at] is :at_least(count, parts)
    and (least == 0
      or parts.count(part => states[part] != :ruled_out and fewest[part] < least) < count)
  claim every trial: Trial {
    if trial.fits(gates, states)
        and are_bounds(fewest, trial, gates, before)
        and holds(gates, at, trial.wanted) {
      least <= helpers(at, trial.missing, gates, before)
    }
  } by {
    if least > 0 and gates[at] is :at_least(_, parts) {
      prove any part in parts { holds(gates, part, trial.wanted) and fewest[part] >= least }
    }
  }
}

spec fn shares_of(stakes: [Stake], states: [Progress], fewest: [Size]) -> [Int] {
  stakes
    .filter(stake => states.get(stake.part) != :ruled_out)
    .map(stake => (fewest.get(stake.part) else 0) * stake.rate)
}

proof fn the_parts_together_are_a_bound(
  together: Int,
  at: Size,
  stakes: [Stake],
  fewest: [Size],
  gates: [Gate],
  before: [Progress],
  states: [Progress],
) {
  require is_wired(gates),
    at < gates.size,
    gates.size == before.size == states.size == fewest.size,
    before[at].is_unsettled()

  // Any real list meets this limit, which an importer's proof has to be told.
  require states.size <= Size.max_items()
  require gates[at] is :at_least(count, parts)
    and are_fair(stakes, parts, gates, before)
    and is_lowest_sum(together, count, shares_of(stakes, states, fewest))
  claim every trial: Trial {
    if trial.fits(gates, states)
        and are_bounds(fewest, trial, gates, before)
        and holds(gates, at, trial.wanted) {
      together <= full_rate * helpers(at, trial.missing, gates, before)
    }
  } by {
    circuits.a_group_counts_its_parts(gates, at, trial.wanted)
    no_item_counts_twice(at, stakes, trial.missing, gates, before)
    reached_parts_are_paid_for(stakes, trial, fewest, gates, before, states)
  }
}

// What some items count for, over all the parts that they help.
spec fn paid(stakes: [Stake], items: [Size], gates: [Gate], states: [Progress]) -> Int {
  stakes.sum(stake => stake.rate * helpers(stake.part, items, gates, states))
}

proof fn no_item_counts_twice(
  at: Size,
  stakes: [Stake],
  items: [Size],
  gates: [Gate],
  states: [Progress],
) {
  require is_wired(gates), at < gates.size == states.size, states[at].is_unsettled()
  require gates[at] is :at_least(_, parts) and are_fair(stakes, parts, gates, states)
  claim paid(stakes, items, gates, states) <= full_rate * helpers(at, items, gates, states)

  last = items.last() else return
  no_item_counts_twice(at, stakes, items[..items.size - 1], gates, states)
  one_more_item(stakes, items, gates, states)
  prove helps(last, at, gates, states)
    or every stake in stakes { not helps(last, stake.part, gates, states) }
}

proof fn one_more_item(stakes: [Stake], items: [Size], gates: [Gate], states: [Progress]) {
  require items.size > 0
  claim paid(stakes, items, gates, states)
    == paid(stakes, items[..items.size - 1], gates, states)
      + total_rate(items[items.size - 1], stakes, gates, states)

  if stakes.size > 0 {
    one_more_item(stakes[..stakes.size - 1], items, gates, states)
  }
}

proof fn reached_parts_are_paid_for(
  stakes: [Stake],
  trial: Trial,
  fewest: [Size],
  gates: [Gate],
  before: [Progress],
  states: [Progress],
) {
  spec reached = stakes.count(stake => holds(gates, stake.part, trial.wanted))
  spec shares = shares_of(stakes, states, fewest)

  require gates.size == states.size == fewest.size,
    every stake in stakes { stake.part < gates.size }
  require states.size <= Size.max_items(),
    trial.fits(gates, states),
    are_bounds(fewest, trial, gates, before)

  claim covers(paid(stakes, trial.missing, gates, before), reached, shares)

  last = stakes.last() else return
  earlier = stakes[..stakes.size - 1]
  reached_parts_are_paid_for(earlier, trial, fewest, gates, before, states)
  share = fewest[last.part] * last.rate
  payment = last.rate * helpers(last.part, trial.missing, gates, before)
  prove if holds(gates, last.part, trial.wanted) { share <= payment }
  lowest_sums.one_more_share(
    paid(earlier, trial.missing, gates, before),
    earlier.count(stake => holds(gates, stake.part, trial.wanted)),
    shares_of(earlier, states, fewest),
    share,
    payment,
  )
}
