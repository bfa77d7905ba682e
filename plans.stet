// Chooses the providers that meet a need at the lowest penalty, keeping off those that are leaving.
// In the claims, `usable` is what works, and `staying` is the part of that which isn't leaving.

part proofs/plans

import ./health { Working }
import ./needs { Need, Penalty, StandIn, StandIns, extent, max_extent, supports }

// Says to use `provider` for `capability`. They're the same, at no penalty, unless it's a stand-in.
pub data Use { capability: Text, provider: Text, penalty: Penalty }

// The capabilities that are leaving, and those of them that could give way to a stand-in somewhere
// in the need.
type Drain { leaving: Set<Text> = Set(), replaceable: Set<Text> = Set() }

// Each of these is above any total of what comes after it. So the lightest plan has the fewest
// leaving providers, then the lowest penalty, and then the fewest replaceable ones, which weigh 1
// more each.
const surcharge: i128 = 1 << 95
const penalty_weight: i128 = 1 << 32

fn Drain.weigh(self, use: Use) -> i128 {
  weight = penalty_weight * use.penalty
  if not @is_leaving(use.provider) { return weight }
  surcharge + weight + Int(use.provider == use.capability and @replaceable.has(use.provider))
}

// Testing for an empty set saves a call for each name when nothing is being drained.
fn Drain.is_leaving(self, name: Str) -> Bool { not @leaving.is_empty() and @leaving.has(name) }

// One way to meet a need. A group has its total weight, and the plans of the parts that it relies
// on. It's a tree so that nested groups don't copy and add up the same uses at each level.
pub type Plan = single(Use) | group(i128, List<PartPlan>)

pub type PartPlan { position: Size, weight: i128, plan: Plan }

fn Plan.weight(self, drain: Drain) -> i128 {
  match self {
    :single(use) => drain.weigh(use)
    :group(total, _) => total
  }
}

fn Plan.add_uses_to(self, edit listed: List<Use>) {
  claim identical(listed, old listed + @uses())

  match self {
    :single(use) => listed.push(use)
    :group(_, parts) => for part in parts { part.plan.add_uses_to(edit listed) }
  }
}

// Returns the uses that meet a need. They only change for what's leaving if they'd rely on it.
internal fn providers(
  need: Need,
  stand_ins: StandIns,
  working: Working,
  leaving: Set<Text>,
) -> List<Use> {
  spec usable = working.names()
  spec staying = apart_from(usable, leaving)
  spec listed = stand_ins.listed

  proved require extent(need, listed) <= max_extent, supports(usable, listed, need)
  claim serves(result, need) and fits(result, need) and cost(result) <= Int.max_value()
  claim every use in result {
    is_allowed(use, listed, usable) and is_steered(use, listed, usable, staying)
  }

  claim has_one_provider_each(result)
  claim if lightest_uses(need, stand_ins, working, Drain {}) returns usual
      and usual.all(use => not leaving.has(use.provider)) {
    identical(result, usual)
  }

  claim if supports(staying, listed, need) { is_cheapest(result, need, listed, staying) }
  claim any way: List<Use> {
    is_lightest(way, need, listed, usable, staying) and every use in result { way.has(use) }
  }

  usual = lightest_uses(need, stand_ins, working, Drain {})
  if leaving.is_empty() or not usual.any(use => leaving.has(use.provider)) {
    proof a_plan_that_stays_is_lightest(
      usual,
      need,
      listed,
      usable,
      apart_from(usable, Set()),
      staying,
    )
    proof a_plan_is_within_the_extent(usual, need, listed)
    return usual
  }

  var replaceable = Set<Text>()
  add_replaceable(need, stand_ins, working, leaving, edit replaceable)
  steered = lightest_uses(need, stand_ins, working, Drain { leaving, replaceable })
  proof the_lightest_stays_if_it_can(steered, need, listed, usable, staying)
  agreed = with_one_provider_each(steered)
  prove every use in agreed { steered.has(use) }
  proof own_providers_still_fit(steered, agreed, need)
  proof own_providers_still_serve(steered, agreed, need)
  proof a_plan_is_within_the_extent(agreed, need, listed)
  agreed
}

internal fn total_penalty(uses: [Use]) -> Int {
  proved require cost(uses) <= Int.max_value()

  uses.sum(use => Int(use.penalty))
}

fn add_replaceable(
  need: Need,
  stand_ins: StandIns,
  working: Working,
  leaving: Set<Text>,
  edit found: Set<Text>,
) {
  spec staying = apart_from(working.names(), leaving)

  claim every name: Text {
    found.has(name)
      == ((old found).has(name)
        or (leaving.has(name) and is_replaceable(name, need, stand_ins.listed, staying)))
  }

  match need {
    :capability(name) if leaving.has(name) => {
      others = stand_ins.replacing(name)
      if others.any(other => working.has(other.provider) and not leaving.has(other.provider)) {
        found.add(name)
      }
    }
    :capability(_) | :only(_) => {}
    :all_of(parts) | :any_of(parts) | :at_least(_, parts) => for part in parts {
      add_replaceable(part, stand_ins, working, leaving, edit found)
    }
  }
}

// An `:only` may keep a leaving capability that gave way to a stand-in in another place. A choice
// has one provider for each capability, so it's then used itself in both.
fn with_one_provider_each(uses: [Use]) -> List<Use> {
  claim keeps_or_reverts(uses, result)
  claim every at, use in result {
    if uses.any(other => other.capability == use.capability and other.provider == use.capability) {
      use.provider == use.capability and use.penalty == 0
    } else {
      identical(use, uses[at])
    }
  }

  own_providers =
    Set.of(uses.filter(use => use.provider == use.capability).map(use => copy use.capability))
  uses.map(use => if own_providers.has(use.capability) { itself(use.capability) } else { copy use })
}

fn lightest_uses(need: Need, stand_ins: StandIns, working: Working, drain: Drain) -> List<Use> {
  spec usable = working.names()
  spec staying = apart_from(usable, drain.leaving)

  proved require extent(need, stand_ins.listed) <= max_extent,
    supports(usable, stand_ins.listed, need)
  proved require drain.has_stand_ins(stand_ins.listed, usable)
  proved require every name in drain.leaving {
    drain.replaceable.has(name) == is_replaceable(name, need, stand_ins.listed, staying)
  }

  claim serves(result, need) and is_lightest(result, need, stand_ins.listed, usable, staying)
  claim every use in result { is_steered(use, stand_ins.listed, usable, staying) }

  plan = lightest(need, stand_ins, working, drain) else never
  var listed = List<Use>()
  plan.add_uses_to(edit listed)
  proof each_weight_outweighs_the_next(listed, need, stand_ins.listed, usable, drain)
  listed
}

// Returns the plan that weighs the least, or none if the need isn't met. That's only sure to be the
// cheapest if nothing is leaving.
fn lightest(need: Need, stand_ins: StandIns, working: Working, drain: Drain) -> Plan? {
  spec usable = working.names()
  spec staying = apart_from(usable, drain.leaving)

  proved require extent(need, stand_ins.listed) <= max_extent
  proved require drain.has_stand_ins(stand_ins.listed, usable)
  claim (result is not none) == supports(usable, stand_ins.listed, need)
  claim if result is some(plan) { serves(plan.uses(), need) }
  claim if result is some(plan) {
    every use in plan.uses() {
      is_allowed(use, stand_ins.listed, usable)
        and is_steered(use, stand_ins.listed, usable, staying)
    }
  }

  claim if result is some(plan) { fits(plan.uses(), need) }
  claim if result is some(plan) { plan.weight(drain) == burden(plan.uses(), drain) }
  claim every other: List<Use> {
    if fits(other, need) and are_allowed(other, stand_ins.listed, usable) {
      result is some(plan) and burden(plan.uses(), drain) <= burden(other, drain)
    }
  }

  match need {
    :capability(name) => :single(try provide(name, stand_ins, working, drain))
    :only(name) => if working.has(name) { :single(itself(name)) } else { none }
    :all_of(parts) => lightest_of(parts.size, parts, stand_ins, working, drain)
    :any_of(parts) => lightest_of(1, parts, stand_ins, working, drain)
    :at_least(count, parts) => lightest_of(count, parts, stand_ins, working, drain)
  }
}

// A capability that's leaving only gives way to a stand-in that isn't.
fn provide(name: Str, stand_ins: StandIns, working: Working, drain: Drain) -> Use? {
  if not working.has(name) { return substitute(name, stand_ins, working, drain) }
  if drain.is_leaving(name)
      and substitute(name, stand_ins, working, drain) is some(other)
      and not drain.is_leaving(other.provider) {
    return other
  }

  itself(name)
}

fn itself(name: Str) -> Use { Use { capability: name, provider: name, penalty: 0 } }

fn substitute(name: Str, stand_ins: StandIns, working: Working, drain: Drain) -> Use? {
  spec usable = working.names()
  spec staying = apart_from(usable, drain.leaving)

  claim (result is not none) == any stand_in in stand_ins.listed {
    stand_in.replaces == name and usable.has(stand_in.provider)
  }

  claim if result is some(use) {
    use.capability == name and is_allowed(use, stand_ins.listed, usable)
  }

  claim every stand_in in stand_ins.listed {
    if stand_in.replaces == name and usable.has(stand_in.provider) {
      result is some(use)
        and (drain.is_leaving(use.provider), use.penalty)
          <= (drain.is_leaving(stand_in.provider), stand_in.penalty)
    }
  }

  claim if result is some(use) {
    use.provider == steered_stand_in(name, stand_ins.listed, usable, staying)?.provider
  }

  offered = stand_ins.replacing(name).filter(stand_in => working.has(stand_in.provider))
  best = try offered.min_by(stand_in => (drain.is_leaving(stand_in.provider), stand_in.penalty))
  spec at =
    offered.find_min_by(stand_in => (drain.is_leaving(stand_in.provider), stand_in.penalty)) else 0
  proof the_lightest_stand_in_is_best(name, stand_ins.listed, usable, staying, offered, at)
  Use { capability: name, provider: best.provider, penalty: best.penalty }
}

// Each use pays its own penalty, so the parts can be weighed separately. The sort is stable, which
// gives a tie to the part that's written first.
fn lightest_of(
  count: Size,
  parts: [Need],
  stand_ins: StandIns,
  working: Working,
  drain: Drain,
) -> Plan? {
  spec usable = working.names()
  spec staying = apart_from(usable, drain.leaving)

  proved require every part in parts { extent(part, stand_ins.listed) <= max_extent }
  proved require parts.sum(part => extent(part, stand_ins.listed)) <= max_extent
  proved require drain.has_stand_ins(stand_ins.listed, usable)
  claim (result is not none)
    == (parts.count(part => supports(usable, stand_ins.listed, part)) >= count)
  claim if result is some(plan) { parts.count(part => serves(plan.uses(), part)) >= count }
  claim if result is some(plan) {
    every use in plan.uses() {
      is_allowed(use, stand_ins.listed, usable)
        and is_steered(use, stand_ins.listed, usable, staying)
    }
  }

  claim if result is some(plan) { fits_parts(plan.uses(), count, parts) }
  claim if result is some(plan) { plan.weight(drain) == burden(plan.uses(), drain) }
  claim every other: List<Use> {
    if fits_parts(other, count, parts) and are_allowed(other, stand_ins.listed, usable) {
      result is some(plan) and burden(plan.uses(), drain) <= burden(other, drain)
    }
  }

  var options = List<PartPlan>()
  for position, part in parts {
    invariant options.size
      == parts[..position].count(done => supports(usable, stand_ins.listed, done))
    invariant options.all_distinct(option => option.position)
    invariant every option in options {
      option.position < position and serves(option.plan.uses(), parts[option.position])
    }

    invariant every option in options {
      every use in option.plan.uses() {
        is_allowed(use, stand_ins.listed, usable)
          and is_steered(use, stand_ins.listed, usable, staying)
      }
    }

    invariant every option in options {
      fits(option.plan.uses(), parts[option.position])
        and option.weight == burden(option.plan.uses(), drain)
    }

    // This is why no other plan weighs less.
    invariant are_unbeaten(options, parts[..position], stand_ins.listed, usable, drain)

    spec earlier = options
    if lightest(part, stand_ins, working, drain) is some(plan) {
      options.push(PartPlan { position, weight: plan.weight(drain), plan })
    }

    proof one_more_part(earlier, options, parts[..position + 1], stand_ins.listed, usable, drain)
  }

  spec in_order = options
  if options.size < count { return none }
  options.sort_by(option => option.weight)
  proof the_lightest_are_unbeaten(in_order, options, count, parts, stand_ins.listed, usable, drain)
  options.truncate(count)
  options.sort_by(option => option.position)
  spec joined = options.flat_map(option => option.plan.uses())

  // Without this step, the claim on the uses takes a long search.
  prove every use in joined {
    is_allowed(use, stand_ins.listed, usable) and is_steered(use, stand_ins.listed, usable, staying)
  }

  proof joined_plans_fit(options, parts)
  proof weights_add_up(options, drain)
  prove every option in options {
    option.position < parts.size and serves(joined, parts[option.position])
  } by {
    more_still_serves(option.plan.uses(), joined, parts[option.position])
  }

  proof distinct_parts_are_counted(options, parts, joined)
  proof a_plan_is_within_its_parts(joined, count, parts, stand_ins.listed)
  :group(total_weight(options), options)
}

fn total_weight(options: [PartPlan]) -> i128 {
  proved require options.all(option => option.weight >= 0),
    options.sum(option => option.weight) <= i128.max_value()

  options.sum(option => option.weight)
}

// A plan's uses, in the order that they're written.
pub spec fn Plan.uses(self) -> [Use] {
  match self {
    :single(use) => [use]
    :group(_, parts) => parts.flat_map(part => part.plan.uses())
  }
}

// Whether the provider works, and is the capability itself or a stand-in for it at the stated
// penalty.
pub spec fn is_allowed(use: Use, stand_ins: [StandIn], usable: SpecSet<Text>) -> Bool {
  is_itself = use.provider == use.capability and use.penalty == 0
  is_listed = any stand_in in stand_ins {
    stand_in.provider == use.provider
      and stand_in.replaces == use.capability
      and stand_in.penalty == use.penalty
  }

  usable.has(use.provider) and (is_itself or is_listed)
}

// Whether a plan meets a need with nothing but the uses that it lists.
pub spec fn serves(plan: [Use], need: Need) -> Bool {
  match need {
    :capability(name) => any use in plan { use.capability == name }
    :only(name) => any use in plan { use.capability == name and use.provider == name }
    :all_of(parts) => parts.all(part => serves(plan, part))
    :any_of(parts) => parts.any(part => serves(plan, part))
    :at_least(count, parts) => parts.count(part => serves(plan, part)) >= count
  }
}

// Whether the provider is the capability itself if that's usable, and otherwise its best stand-in.
pub spec fn is_preferred(use: Use, stand_ins: [StandIn], usable: SpecSet<Text>) -> Bool {
  if usable.has(use.capability) { return use.provider == use.capability }
  use.provider == best_stand_in(use.capability, stand_ins, usable)?.provider
}

// Whether the provider is the capability itself, or else the best stand-in for one that isn't
// staying.
pub spec fn is_steered(
  use: Use,
  stand_ins: [StandIn],
  usable: SpecSet<Text>,
  staying: SpecSet<Text>,
) -> Bool {
  if use.provider == use.capability { return use.penalty == 0 }
  not staying.has(use.capability)
    and (staying.has(use.provider) or not usable.has(use.capability))
    and use.provider == steered_stand_in(use.capability, stand_ins, usable, staying)?.provider
}

spec fn steered_stand_in(
  name: Str,
  stand_ins: [StandIn],
  usable: SpecSet<Text>,
  staying: SpecSet<Text>,
) -> StandIn? {
  best_stand_in(name, stand_ins, staying) else best_stand_in(name, stand_ins, usable)
}

// The first of a capability's cheapest stand-ins that are usable.
spec fn best_stand_in(name: Str, stand_ins: [StandIn], usable: SpecSet<Text>) -> StandIn? {
  claim (result is not none)
    == any each in stand_ins { each.replaces == name and usable.has(each.provider) }

  offered = stand_ins
    .filter(stand_in => stand_in.replaces == name)
    .filter(stand_in => usable.has(stand_in.provider))
  proof one_is_cheapest(offered)
  offered.first_where(one => offered.all(other => one.penalty <= other.penalty))
}

pub spec fn are_allowed(plan: [Use], stand_ins: [StandIn], usable: SpecSet<Text>) -> Bool {
  every use in plan { is_allowed(use, stand_ins, usable) }
}

pub spec fn cost(plan: [Use]) -> Int { plan.sum(use => Int(use.penalty)) }

// Whether a plan is one way to meet a need with these capabilities, and no other costs less.
pub spec fn is_cheapest(
  plan: [Use],
  need: Need,
  stand_ins: [StandIn],
  usable: SpecSet<Text>,
) -> Bool {
  fits(plan, need) and are_allowed(plan, stand_ins, usable) and every other: List<Use> {
    if fits(other, need) and are_allowed(other, stand_ins, usable) { cost(plan) <= cost(other) }
  }
}

// Whether a plan is one way to meet a need, and no other beats it: first by having a leaving
// provider in fewer places, then by costing less, and then by having a replaceable one in fewer.
pub spec fn is_lightest(
  plan: [Use],
  need: Need,
  stand_ins: [StandIn],
  usable: SpecSet<Text>,
  staying: SpecSet<Text>,
) -> Bool {
  fits(plan, need) and are_allowed(plan, stand_ins, usable) and every other: List<Use> {
    if fits(other, need) and are_allowed(other, stand_ins, usable) {
      (leaving_in(plan, staying), cost(plan), replaceable_in(plan, need, stand_ins, staying))
        <= (
          leaving_in(other, staying),
          cost(other),
          replaceable_in(other, need, stand_ins, staying),
        )
    }
  }
}

pub spec fn leaving_in(plan: [Use], staying: SpecSet<Text>) -> Int {
  plan.count(use => not staying.has(use.provider))
}

// In how many places a replaceable capability is its own provider.
spec fn replaceable_in(
  plan: [Use],
  need: Need,
  stand_ins: [StandIn],
  staying: SpecSet<Text>,
) -> Int {
  plan.count(
    use => use.provider == use.capability and is_replaceable(use.provider, need, stand_ins, staying)
  )
}

// Whether a capability isn't staying, but has a stand-in that is, which the need allows somewhere.
spec fn is_replaceable(
  name: Text,
  need: Need,
  stand_ins: [StandIn],
  staying: SpecSet<Text>,
) -> Bool {
  not staying.has(name)
    and needs.allows_stand_in(need, name)
    and any stand_in in stand_ins { stand_in.replaces == name and staying.has(stand_in.provider) }
}

pub spec fn has_one_provider_each(plan: [Use]) -> Bool {
  every one in plan {
    every other in plan {
      if one.capability == other.capability { one.provider == other.provider }
    }
  }
}

// Whether a plan is one way to meet a need, with nothing added. It takes just as many parts of each
// group as that asks for, and has one use for each capability in those, in the order that they're
// written.
pub spec fn fits(plan: [Use], need: Need) -> Bool {
  match need {
    :capability(name) => plan.size == 1 and plan[0].capability == name
    :only(name) => plan.size == 1 and plan[0].capability == name and plan[0].provider == name
    :all_of(parts) => fits_parts(plan, parts.size, parts)
    :any_of(parts) => fits_parts(plan, 1, parts)
    :at_least(count, parts) => fits_parts(plan, count, parts)
  }
}

// Either the last part is left out, or the plan ends with a way to meet it.
spec fn fits_parts(plan: [Use], count: Int, parts: [Need]) -> Bool {
  claim if result { count >= 0 }

  if parts.size == 0 { return count == 0 and plan.size == 0 }
  last = parts.size - 1
  fits_parts(plan, count, parts[..last]) or any cut in 0..=plan.size {
    fits_parts(plan[..cut], count - 1, parts[..last]) and fits(plan[cut..], parts[last])
  }
}
