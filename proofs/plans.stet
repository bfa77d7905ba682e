part of plans

pub spec fn apart_from(usable: SpecSet<Text>, leaving: Set<Text>) -> SpecSet<Text> {
  claim every name: Text {
    result.has(name) == (usable.has(name) and not leaving.has(name))
  }

  usable.filter(name => not leaving.has(name))
}

// Whether each capability that's taken for replaceable has a stand-in that's staying.
spec fn Drain.has_stand_ins(self, stand_ins: [StandIn], usable: SpecSet<Text>) -> Bool {
  every name in @replaceable {
    any each in stand_ins {
      each.replaces == name and usable.has(each.provider) and not @leaving.has(each.provider)
    }
  }
}

// What a plan's uses weigh in all.
spec fn burden(plan: [Use], drain: Drain) -> Int {
  plan.count(use => drain.leaving.has(use.provider)) * (1 << 95)
    + cost(plan) * (1 << 32)
    + unreplaced(plan, drain)
}

spec fn unreplaced(plan: [Use], drain: Drain) -> Int {
  plan.count(
    use => drain.leaving.has(use.provider)
      and use.provider == use.capability
      and drain.replaceable.has(use.provider)
  )
}

proof fn more_still_serves(fewer: [Use], more: [Use], need: Need) {
  require every use in fewer { more.has(use) }
  claim if serves(fewer, need) { serves(more, need) }

  match need {
    :capability(_) | :only(_) => {}
    :all_of(parts) | :any_of(parts) | :at_least(_, parts) => {
      prove every part in parts {
        if serves(fewer, part) { serves(more, part) }
      } by {
        more_still_serves(fewer, more, part)
      }
    }
  }
}

pub proof fn a_plan_supports_its_need(
  plan: [Use],
  need: Need,
  stand_ins: [StandIn],
  usable: SpecSet<Text>,
) {
  claim if serves(plan, need) and are_allowed(plan, stand_ins, usable) {
    supports(usable, stand_ins, need)
  }

  match need {
    :capability(_) | :only(_) => {}
    :all_of(parts) | :any_of(parts) | :at_least(_, parts) => {
      prove every part in parts {
        if serves(plan, part) and are_allowed(plan, stand_ins, usable) {
          supports(usable, stand_ins, part)
        }
      } by {
        a_plan_supports_its_need(plan, part, stand_ins, usable)
      }
    }
  }
}

proof fn distinct_parts_are_counted(options: [PartPlan], parts: [Need], plan: [Use]) {
  require options.all_distinct(option => option.position)
  require every option in options {
    option.position < parts.size and serves(plan, parts[option.position])
  }

  claim parts.count(part => serves(plan, part)) >= options.size
  decreases parts.size

  if parts.size == 0 { return }
  last = parts.size - 1
  if options.find_where(option => option.position == last) is some(at) {
    distinct_parts_are_counted(options.without(at), parts[..last], plan)
  } else {
    distinct_parts_are_counted(options, parts[..last], plan)
  }
}

proof fn joined_plans_fit(options: [PartPlan], parts: [Need]) {
  require every i in 0..options.size {
    every j in 0..i { options[j].position < options[i].position }
  }

  require every option in options {
    option.position < parts.size and fits(option.plan.uses(), parts[option.position])
  }

  spec joined = options.flat_map(option => option.plan.uses())

  claim fits_parts(joined, options.size, parts)

  decreases parts.size

  if parts.size == 0 { return }
  last = parts.size - 1
  if options.last() is some(option) and option.position == last {
    earlier = options[..options.size - 1]
    joined_plans_fit(earlier, parts[..last])
    start = earlier.flat_map(each => each.plan.uses())
    prove identical(joined[..start.size], start)
      and identical(joined[start.size..], option.plan.uses())
  } else {
    joined_plans_fit(options, parts[..last])
  }
}

// How far the options' weights fall below a level, in all.
spec fn savings(options: [PartPlan], level: Int) -> Int {
  options.sum(option => max(level - option.weight, 0))
}

// Whether any way to meet some of the parts pays at least a level for each, less what the options
// save on that level. Unlike "these are the lightest", this can be shown a part at a time.
spec fn are_unbeaten(
  options: [PartPlan],
  parts: [Need],
  stand_ins: [StandIn],
  usable: SpecSet<Text>,
  drain: Drain,
) -> Bool {
  every other: List<Use> {
    every count: Int {
      if fits_parts(other, count, parts) and are_allowed(other, stand_ins, usable) {
        pays_enough(other, count, options, drain)
      }
    }
  }
}

spec fn pays_enough(plan: [Use], count: Int, options: [PartPlan], drain: Drain) -> Bool {
  0 <= count <= options.size and every level: i128 {
    burden(plan, drain) + savings(options, level) >= count * level
  }
}

proof fn one_more_part(
  earlier: [PartPlan],
  options: [PartPlan],
  parts: [Need],
  stand_ins: [StandIn],
  usable: SpecSet<Text>,
  drain: Drain,
) {
  require parts.size > 0, are_unbeaten(earlier, parts[..parts.size - 1], stand_ins, usable, drain)
  require identical(options, earlier)
    or (options.size == earlier.size + 1 and identical(options[..earlier.size], earlier))
  require every other: List<Use> {
    if fits(other, parts[parts.size - 1]) and are_allowed(other, stand_ins, usable) {
      options.size > earlier.size and options[earlier.size].weight <= burden(other, drain)
    }
  }

  claim are_unbeaten(options, parts, stand_ins, usable, drain)
}

// At the level of the heaviest that's taken, the lightest options pay exactly the bound.
proof fn the_lightest_are_unbeaten(
  options: [PartPlan],
  sorted: [PartPlan],
  count: Size,
  parts: [Need],
  stand_ins: [StandIn],
  usable: SpecSet<Text>,
  drain: Drain,
) {
  require are_unbeaten(options, parts, stand_ins, usable, drain)
  require is_permutation(sorted, options), count <= sorted.size
  require every i in 0..sorted.size {
    every j in 0..i { sorted[j].weight <= sorted[i].weight }
  }

  claim every other: List<Use> {
    if fits_parts(other, count, parts) and are_allowed(other, stand_ins, usable) {
      sorted[..count].sum(option => option.weight) <= burden(other, drain)
    }
  }

  if count == 0 { return }
  level = sorted[count - 1].weight
  savings_below_level(sorted[..count], level)
}

proof fn savings_below_level(options: [PartPlan], level: Int) {
  require every option in options { option.weight <= level }
  claim options.sum(option => option.weight) + savings(options, level) == level * options.size

  if options.size > 0 { savings_below_level(options[..options.size - 1], level) }
}

proof fn weights_add_up(options: [PartPlan], drain: Drain) {
  require every option in options { option.weight == burden(option.plan.uses(), drain) }
  claim burden(options.flat_map(option => option.plan.uses()), drain)
    == options.sum(option => option.weight)

  if options.size > 0 { weights_add_up(options[..options.size - 1], drain) }
}

proof fn a_plan_is_within_the_extent(plan: [Use], need: Need, stand_ins: [StandIn]) {
  claim if fits(plan, need) { plan.size <= extent(need, stand_ins) }

  match need {
    :capability(_) | :only(_) => {}
    :all_of(parts) => a_plan_is_within_its_parts(plan, parts.size, parts, stand_ins)
    :any_of(parts) => a_plan_is_within_its_parts(plan, 1, parts, stand_ins)
    :at_least(count, parts) => a_plan_is_within_its_parts(plan, count, parts, stand_ins)
  }
}

proof fn a_plan_is_within_its_parts(plan: [Use], count: Int, parts: [Need], stand_ins: [StandIn]) {
  claim if fits_parts(plan, count, parts) {
    plan.size <= parts.sum(part => extent(part, stand_ins))
  }

  if parts.size == 0 { return }
  last = parts.size - 1
  a_plan_is_within_its_parts(plan, count, parts[..last], stand_ins)
  prove every cut in 0..=plan.size {
    if fits_parts(plan[..cut], count - 1, parts[..last]) and fits(plan[cut..], parts[last]) {
      plan.size <= parts.sum(part => extent(part, stand_ins))
    }
  } by {
    a_plan_is_within_its_parts(plan[..cut], count - 1, parts[..last], stand_ins)
    a_plan_is_within_the_extent(plan[cut..], parts[last], stand_ins)
  }
}

proof fn same_capabilities_same_uses(
  one: SpecSet<Text>,
  other: SpecSet<Text>,
  stand_ins: [StandIn],
) {
  require every name: Text { one.has(name) == other.has(name) }
  claim every use: Use {
    identical(
      best_stand_in(use.capability, stand_ins, one),
      best_stand_in(use.capability, stand_ins, other),
    )
  } by {
    filter_same(
      stand_ins.filter(stand_in => stand_in.replaces == use.capability),
      stand_in => one.has(stand_in.provider),
      stand_in => other.has(stand_in.provider),
    )
  }
}

proof fn each_weight_outweighs_the_next(
  plan: [Use],
  need: Need,
  stand_ins: [StandIn],
  usable: SpecSet<Text>,
  drain: Drain,
) {
  spec staying = apart_from(usable, drain.leaving)

  require fits(plan, need), are_allowed(plan, stand_ins, usable)
  require every other: List<Use> {
    if fits(other, need) and are_allowed(other, stand_ins, usable) {
      burden(plan, drain) <= burden(other, drain)
    }
  }

  require every name in drain.leaving {
    drain.replaceable.has(name) == is_replaceable(name, need, stand_ins, staying)
  }

  require extent(need, stand_ins) <= max_extent

  claim is_lightest(plan, need, stand_ins, usable, staying)

  prove every other: List<Use> {
    if fits(other, need) {
      0 <= cost(other) < 1 << 63 and unreplaced(other, drain) < 1 << 32
    }
  } by {
    a_plan_is_within_the_extent(other, need, stand_ins)
  }

  prove every other: List<Use> {
    if are_allowed(other, stand_ins, usable) {
      other.count(use => drain.leaving.has(use.provider)) == leaving_in(other, staying)
        and unreplaced(other, drain) == replaceable_in(other, need, stand_ins, staying)
    }
  }

  // An importer's proof doesn't take those steps to cover this plan too.
  a_plan_is_within_the_extent(plan, need, stand_ins)

  // It needs this step for the same reason.
  prove plan.count(use => drain.leaving.has(use.provider)) == leaving_in(plan, staying)
    and unreplaced(plan, drain) == replaceable_in(plan, need, stand_ins, staying)
}

// `all` is what's staying when nothing is leaving.
proof fn a_plan_that_stays_is_lightest(
  plan: [Use],
  need: Need,
  stand_ins: [StandIn],
  usable: SpecSet<Text>,
  all: SpecSet<Text>,
  staying: SpecSet<Text>,
) {
  require every name: Text { all.has(name) == usable.has(name) }
  require is_lightest(plan, need, stand_ins, usable, all), usable.has_all(staying)
  require every use in plan {
    staying.has(use.provider) and is_steered(use, stand_ins, usable, all)
  }

  claim is_lightest(plan, need, stand_ins, usable, staying)
  claim every use in plan { is_steered(use, stand_ins, usable, staying) } by {
    the_best_stand_in_stays_best(use.capability, stand_ins, usable, staying)
  }
}

proof fn the_best_stand_in_stays_best(
  name: Str,
  stand_ins: [StandIn],
  usable: SpecSet<Text>,
  staying: SpecSet<Text>,
) {
  require usable.has_all(staying)
  claim if best_stand_in(name, stand_ins, usable) is some(best) and staying.has(best.provider) {
    best_stand_in(name, stand_ins, staying)?.provider == best.provider
  }
}

proof fn the_lightest_stand_in_is_best(
  name: Str,
  stand_ins: [StandIn],
  usable: SpecSet<Text>,
  staying: SpecSet<Text>,
  offered: [StandIn],
  at: Int,
) {
  spec replacing = stand_ins.filter(each => each.replaces == name)

  require usable.has_all(staying),
    identical(offered, replacing.filter(each => usable.has(each.provider)))
  require 0 <= at < offered.size
  require every i, other in offered {
    (not staying.has(offered[at].provider), offered[at].penalty, at)
      <= (not staying.has(other.provider), other.penalty, i)
  }

  claim steered_stand_in(name, stand_ins, usable, staying)?.provider == offered[at].provider

  those_staying_work(replacing, usable, staying)
  if staying.has(offered[at].provider) {
    earlier = offered[..at].filter(each => staying.has(each.provider))
    later = offered[at..].filter(each => staying.has(each.provider))
    prove identical((earlier + later)[earlier.size], offered[at])
    the_first_cheapest_is_best(name, stand_ins, staying, earlier + later, earlier.size)
  }
}

proof fn one_is_cheapest(offered: [StandIn]) {
  claim offered.size == 0
    or any one in offered { offered.all(other => one.penalty <= other.penalty) }

  if offered.size > 0 { one_is_cheapest(offered[..offered.size - 1]) }
}

proof fn the_first_cheapest_is_best(
  name: Str,
  stand_ins: [StandIn],
  usable: SpecSet<Text>,
  offered: [StandIn],
  at: Int,
) {
  require identical(
    offered,
    stand_ins.filter(each => each.replaces == name).filter(each => usable.has(each.provider)),
  )
  require 0 <= at < offered.size, every other in offered { offered[at].penalty <= other.penalty }
  require every other in offered[..at] { offered[at].penalty < other.penalty }
  claim best_stand_in(name, stand_ins, usable)?.provider == offered[at].provider
}

proof fn those_staying_work(stand_ins: [StandIn], usable: SpecSet<Text>, staying: SpecSet<Text>) {
  require usable.has_all(staying)
  claim identical(
    stand_ins.filter(each => usable.has(each.provider)).filter(each => staying.has(each.provider)),
    stand_ins.filter(each => staying.has(each.provider)),
  )

  if stand_ins.size > 0 {
    those_staying_work(stand_ins[..stand_ins.size - 1], usable, staying)
  }
}

proof fn the_lightest_stays_if_it_can(
  plan: [Use],
  need: Need,
  stand_ins: [StandIn],
  usable: SpecSet<Text>,
  staying: SpecSet<Text>,
) {
  require is_lightest(plan, need, stand_ins, usable, staying), usable.has_all(staying)
  require extent(need, stand_ins) <= max_extent
  claim if supports(staying, stand_ins, need) { is_cheapest(plan, need, stand_ins, staying) }

  if not supports(staying, stand_ins, need) { return }
  other = some_plan(need, stand_ins, staying)
  a_plan_is_within_the_extent(other, need, stand_ins)
  prove fits(other, need)
    and are_allowed(other, stand_ins, usable)
    and leaving_in(other, staying) == 0
  prove leaving_in(plan, staying) == 0
}

// One way to meet a need, which shows that there is one.
spec fn some_plan(need: Need, stand_ins: [StandIn], usable: SpecSet<Text>) -> [Use] {
  claim if supports(usable, stand_ins, need) {
    fits(result, need) and are_allowed(result, stand_ins, usable)
  }

  match need {
    :capability(name) if not usable.has(name) => {
      other = stand_ins.first_where(each => each.replaces == name and usable.has(each.provider))
        else return []
      [Use { capability: name, provider: other.provider, penalty: other.penalty }]
    }
    :capability(name) | :only(name) => [Use { capability: name, provider: name, penalty: 0 }]
    :all_of(parts) => some_plan_of(parts.size, parts, stand_ins, usable)
    :any_of(parts) => some_plan_of(1, parts, stand_ins, usable)
    :at_least(count, parts) => some_plan_of(count, parts, stand_ins, usable)
  }
}

spec fn some_plan_of(
  count: Int,
  parts: [Need],
  stand_ins: [StandIn],
  usable: SpecSet<Text>,
) -> [Use] {
  claim if 0 <= count <= parts.count(part => supports(usable, stand_ins, part)) {
    fits_parts(result, count, parts) and are_allowed(result, stand_ins, usable)
  }

  if parts.size == 0 { return [] }
  last = parts.size - 1
  if count == 0 or not supports(usable, stand_ins, parts[last]) {
    return some_plan_of(count, parts[..last], stand_ins, usable)
  }

  start = some_plan_of(count - 1, parts[..last], stand_ins, usable)
  end = some_plan(parts[last], stand_ins, usable)
  prove identical((start + end)[..start.size], start)
    and identical((start + end)[start.size..], end)
  start + end
}

// Whether each place has the same use as before, or else its capability itself.
spec fn keeps_or_reverts(before: [Use], after: [Use]) -> Bool {
  after.size == before.size and every at, use in after {
    use.capability == before[at].capability
      and (use.provider == use.capability or identical(use, before[at]))
  }
}

proof fn own_providers_still_serve(before: [Use], after: [Use], need: Need) {
  require keeps_or_reverts(before, after)
  claim if serves(before, need) { serves(after, need) }

  match need {
    :capability(_) | :only(_) => {}
    :all_of(parts) | :any_of(parts) | :at_least(_, parts) => {
      prove every part in parts {
        if serves(before, part) { serves(after, part) }
      } by {
        own_providers_still_serve(before, after, part)
      }
    }
  }
}

proof fn own_providers_still_fit(before: [Use], after: [Use], need: Need) {
  require keeps_or_reverts(before, after)
  claim if fits(before, need) { fits(after, need) }

  match need {
    :capability(_) | :only(_) => {}
    :all_of(parts) => own_providers_still_fit_parts(before, after, parts.size, parts)
    :any_of(parts) => own_providers_still_fit_parts(before, after, 1, parts)
    :at_least(count, parts) => own_providers_still_fit_parts(before, after, count, parts)
  }
}

proof fn own_providers_still_fit_parts(before: [Use], after: [Use], count: Int, parts: [Need]) {
  require keeps_or_reverts(before, after)
  claim if fits_parts(before, count, parts) { fits_parts(after, count, parts) }

  if parts.size == 0 { return }
  last = parts.size - 1
  own_providers_still_fit_parts(before, after, count, parts[..last])
  prove every cut in 0..=before.size {
    if fits_parts(before[..cut], count - 1, parts[..last]) and fits(before[cut..], parts[last]) {
      fits_parts(after[..cut], count - 1, parts[..last]) and fits(after[cut..], parts[last])
    }
  } by {
    own_providers_still_fit_parts(before[..cut], after[..cut], count - 1, parts[..last])
    own_providers_still_fit(before[cut..], after[cut..], parts[last])
  }
}

proof fn same_capabilities_same_lightest(
  need: Need,
  stand_ins: [StandIn],
  usable: SpecSet<Text>,
  staying: SpecSet<Text>,
  other_up: SpecSet<Text>,
  other_staying: SpecSet<Text>,
) {
  require every name: Text {
    usable.has(name) == other_up.has(name) and staying.has(name) == other_staying.has(name)
  }

  claim every plan: List<Use> {
    if is_lightest(plan, need, stand_ins, usable, staying) {
      is_lightest(plan, need, stand_ins, other_up, other_staying)
    }
  }
}

// What `providers` claims holds for any sets that have the same members as its own.
pub proof fn same_capabilities_same_plans(
  need: Need,
  stand_ins: [StandIn],
  working: Working,
  leaving: Set<Text>,
  usable: SpecSet<Text>,
  staying: SpecSet<Text>,
) {
  spec all = working.names()
  spec rest = apart_from(all, leaving)

  require every name: Text { all.has(name) == usable.has(name) }
  require every name: Text {
    staying.has(name) == (usable.has(name) and not leaving.has(name))
  }

  claim if supports(usable, stand_ins, need) { supports(all, stand_ins, need) }
  claim if supports(staying, stand_ins, need) { supports(rest, stand_ins, need) }
  claim every use: Use {
    if is_steered(use, stand_ins, all, rest) { is_steered(use, stand_ins, usable, staying) }
  }

  claim every plan: List<Use> {
    if is_lightest(plan, need, stand_ins, all, rest) {
      is_lightest(plan, need, stand_ins, usable, staying)
    }
  }

  same_capabilities_same_uses(all, usable, stand_ins)
  same_capabilities_same_uses(rest, staying, stand_ins)
  same_capabilities_same_lightest(need, stand_ins, all, rest, usable, staying)
}
