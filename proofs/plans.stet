part of plans

proof fn more_still_serves(fewer: [Use], more: [Use], need: Need) {
  require every use in fewer { more.has(use) }
  claim if serves(fewer, need) { serves(more, need) }

  match need {
    :capability(_) | :only(_) => {}
    :all_of(parts) | :any_of(parts) | :at_least(_, parts) => {
      prove every part in parts {
        if serves(fewer, part) { serves(more, part) }
      } by {
        more_still_serves(fewer, more, part)
      }
    }
  }
}

proof fn distinct_parts_are_counted(options: [PartPlan], parts: [Need], plan: [Use]) {
  require options.all_distinct(option => option.position)
  require every option in options {
    option.position < parts.size and serves(plan, parts[option.position])
  }

  claim parts.count(part => serves(plan, part)) >= options.size
  decreases parts.size

  if parts.size == 0 { return }
  last = parts.size - 1
  if options.find_where(option => option.position == last) is some(at) {
    distinct_parts_are_counted(options.without(at), parts[..last], plan)
  } else {
    distinct_parts_are_counted(options, parts[..last], plan)
  }
}

proof fn joined_plans_fit(options: [PartPlan], parts: [Need]) {
  require every i in 0..options.size {
    every j in 0..i { options[j].position < options[i].position }
  }

  require every option in options {
    option.position < parts.size and fits(option.plan.uses(), parts[option.position])
  }

  spec joined = options.flat_map(option => option.plan.uses())

  claim fits_parts(joined, options.size, parts)

  decreases parts.size

  if parts.size == 0 { return }
  last = parts.size - 1
  if options.last() is some(option) and option.position == last {
    earlier = options[..options.size - 1]
    joined_plans_fit(earlier, parts[..last])
    start = earlier.flat_map(each => each.plan.uses())
    prove identical(joined[..start.size], start)
      and identical(joined[start.size..], option.plan.uses())
  } else {
    joined_plans_fit(options, parts[..last])
  }
}

// How far the options' weights fall below a level, in all.
spec fn savings(options: [PartPlan], level: Int) -> Int {
  options.sum(option => max(level - option.weight, 0))
}

// Whether any way to meet some of the parts pays at least a level for each, less what the options
// save on that level. Unlike "these are the cheapest", this can be shown a part at a time.
spec fn are_unbeaten(
  options: [PartPlan],
  parts: [Need],
  stand_ins: [StandIn],
  up: SpecSet<Text>,
) -> Bool {
  every other: List<Use> {
    every count: Int {
      if fits_parts(other, count, parts) and are_allowed(other, stand_ins, up) {
        pays_enough(other, count, options)
      }
    }
  }
}

spec fn pays_enough(plan: [Use], count: Int, options: [PartPlan]) -> Bool {
  0 <= count <= options.size
    and every level: Int { cost(plan) + savings(options, level) >= count * level }
}

proof fn one_more_part(
  earlier: [PartPlan],
  options: [PartPlan],
  parts: [Need],
  stand_ins: [StandIn],
  up: SpecSet<Text>,
) {
  require parts.size > 0, are_unbeaten(earlier, parts[..parts.size - 1], stand_ins, up)
  require identical(options, earlier)
    or (options.size == earlier.size + 1 and identical(options[..earlier.size], earlier))
  require every other: List<Use> {
    if fits(other, parts[parts.size - 1]) and are_allowed(other, stand_ins, up) {
      options.size > earlier.size and options[earlier.size].weight <= cost(other)
    }
  }

  claim are_unbeaten(options, parts, stand_ins, up)
}

// At the level of the dearest that's taken, the cheapest options pay exactly the bound.
proof fn the_cheapest_are_unbeaten(
  options: [PartPlan],
  sorted: [PartPlan],
  count: Size,
  parts: [Need],
  stand_ins: [StandIn],
  up: SpecSet<Text>,
) {
  require are_unbeaten(options, parts, stand_ins, up)
  require is_permutation(sorted, options), count <= sorted.size
  require every i in 0..sorted.size {
    every j in 0..i { sorted[j].weight <= sorted[i].weight }
  }

  claim every other: List<Use> {
    if fits_parts(other, count, parts) and are_allowed(other, stand_ins, up) {
      sorted[..count].sum(option => option.weight) <= cost(other)
    }
  }

  if count == 0 { return }
  level = sorted[count - 1].weight
  savings_below_level(sorted[..count], level)
}

proof fn savings_below_level(options: [PartPlan], level: Int) {
  require every option in options { option.weight <= level }
  claim options.sum(option => option.weight) + savings(options, level) == level * options.size

  if options.size > 0 { savings_below_level(options[..options.size - 1], level) }
}

proof fn penalties_add_up(options: [PartPlan]) {
  require every option in options { option.weight == cost(option.plan.uses()) }
  claim cost(options.flat_map(option => option.plan.uses())) == options.sum(option => option.weight)

  if options.size > 0 { penalties_add_up(options[..options.size - 1]) }
}

proof fn a_plan_is_within_the_extent(plan: [Use], need: Need, stand_ins: [StandIn]) {
  claim if fits(plan, need) { plan.size <= extent(need, stand_ins) }

  match need {
    :capability(_) | :only(_) => {}
    :all_of(parts) => a_plan_is_within_its_parts(plan, parts.size, parts, stand_ins)
    :any_of(parts) => a_plan_is_within_its_parts(plan, 1, parts, stand_ins)
    :at_least(count, parts) => a_plan_is_within_its_parts(plan, count, parts, stand_ins)
  }
}

proof fn a_plan_is_within_its_parts(plan: [Use], count: Int, parts: [Need], stand_ins: [StandIn]) {
  claim if fits_parts(plan, count, parts) {
    plan.size <= parts.sum(part => extent(part, stand_ins))
  }

  if parts.size == 0 { return }
  last = parts.size - 1
  a_plan_is_within_its_parts(plan, count, parts[..last], stand_ins)
  prove every cut in 0..=plan.size {
    if fits_parts(plan[..cut], count - 1, parts[..last]) and fits(plan[cut..], parts[last]) {
      plan.size <= parts.sum(part => extent(part, stand_ins))
    }
  } by {
    a_plan_is_within_its_parts(plan[..cut], count - 1, parts[..last], stand_ins)
    a_plan_is_within_the_extent(plan[cut..], parts[last], stand_ins)
  }
}

pub proof fn same_capabilities_same_uses(
  one: SpecSet<Text>,
  other: SpecSet<Text>,
  stand_ins: [StandIn],
) {
  require every name: Text { one.has(name) == other.has(name) }
  claim every use: Use {
    is_preferred(use, stand_ins, one) == is_preferred(use, stand_ins, other)
  } by {
    filter_same(
      stand_ins.filter(stand_in => stand_in.replaces == use.capability),
      stand_in => one.has(stand_in.provider),
      stand_in => other.has(stand_in.provider),
    )
  }
}
