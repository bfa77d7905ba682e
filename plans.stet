// Chooses the providers that meet a need at the lowest penalty.

import ./health { Health, is_up, working }
import ./needs { Need, Penalty, StandIn, StandIns, supports }

// Says to use `provider` for `capability`. They're the same, at no penalty, unless it's a stand-in.
pub data Use { capability: Text, provider: Text, penalty: Penalty }

// Returns a use for each capability in the parts of the need that it relies on, in the order that
// they're written, or none if the need isn't met.
pub fn cheapest(need: Need, stand_ins: StandIns, health: Health) -> List<Use>? {
  claim (result is not none) == supports(working(health), stand_ins.listed, need)
  claim if result is some(plan) { serves(plan, need) }
  claim if result is some(plan) {
    every use in plan { is_allowed(use, stand_ins.listed, health) }
  }

  match need {
    :capability(name) => [direct(name, health) else try substitute(name, stand_ins, health)]
    :only(name) => [try direct(name, health)]
    :all_of(parts) => cheapest_of(parts.size, parts, stand_ins, health)
    :any_of(parts) => cheapest_of(1, parts, stand_ins, health)
    :at_least(count, parts) => cheapest_of(count, parts, stand_ins, health)
  }
}

pub fn total_penalty(plan: [Use]) -> Int { plan.sum(use => Int(use.penalty)) }

fn direct(name: Str, health: Health) -> Use? {
  if is_up(health, [], name) { Use { capability: name, provider: name, penalty: 0 } } else { none }
}

fn substitute(name: Str, stand_ins: StandIns, health: Health) -> Use? {
  claim (result is not none) == any stand_in in stand_ins.listed {
    stand_in.replaces == name and working(health).has(stand_in.provider)
  }

  claim if result is some(use) {
    use.capability == name and is_allowed(use, stand_ins.listed, health)
  }

  usable = stand_ins.replacing(name).filter(stand_in => is_up(health, [], stand_in.provider))
  best = try usable.min_by(stand_in => stand_in.penalty)
  Use { capability: name, provider: best.provider, penalty: best.penalty }
}

// Each use pays its own penalty, so the parts can be priced separately. The sort is stable, which
// gives a tie to the part that's written first.
fn cheapest_of(count: Size, parts: [Need], stand_ins: StandIns, health: Health) -> List<Use>? {
  spec up = working(health)

  claim (result is not none) == (parts.count(part => supports(up, stand_ins.listed, part)) >= count)
  claim if result is some(plan) { parts.count(part => serves(plan, part)) >= count }
  claim if result is some(plan) {
    every use in plan { is_allowed(use, stand_ins.listed, health) }
  }

  var options = List<PartPlan>()
  for position, part in parts {
    invariant options.size == parts[..position].count(done => supports(up, stand_ins.listed, done))
    invariant options.all_distinct(option => option.position)
    invariant every option in options {
      option.position < position and serves(option.plan, parts[option.position])
    }

    invariant every option in options {
      every use in option.plan { is_allowed(use, stand_ins.listed, health) }
    }

    plan = cheapest(part, stand_ins, health) else continue
    options.push(PartPlan { position, penalty: total_penalty(plan), plan })
  }

  if options.size < count { return none }
  options.sort_by(option => option.penalty)
  options.truncate(count)
  options.sort_by(option => option.position)
  joined = options.flat_map(option => copy option.plan)
  prove every option in options {
    option.position < parts.size and serves(joined, parts[option.position])
  } by {
    more_still_serves(option.plan, joined, parts[option.position])
  }

  proof distinct_parts_are_counted(options, parts, joined)
  joined
}

data PartPlan { position: Size, penalty: Int, plan: List<Use> }

// Whether the provider is up, and is the capability itself or a stand-in for it at the stated
// penalty.
pub spec fn is_allowed(use: Use, stand_ins: [StandIn], health: Health) -> Bool {
  is_itself = use.provider == use.capability and use.penalty == 0
  is_listed = any stand_in in stand_ins {
    stand_in.provider == use.provider
      and stand_in.replaces == use.capability
      and stand_in.penalty == use.penalty
  }

  health.get(use.provider) == :up and (is_itself or is_listed)
}

// Whether a plan meets a need with nothing but the uses that it lists.
pub spec fn serves(plan: [Use], need: Need) -> Bool {
  match need {
    :capability(name) => any use in plan { use.capability == name }
    :only(name) => any use in plan { use.capability == name and use.provider == name }
    :all_of(parts) => parts.all(part => serves(plan, part))
    :any_of(parts) => parts.any(part => serves(plan, part))
    :at_least(count, parts) => parts.count(part => serves(plan, part)) >= count
  }
}

proof fn more_still_serves(fewer: [Use], more: [Use], need: Need) {
  require every use in fewer { more.has(use) }
  claim if serves(fewer, need) { serves(more, need) }

  match need {
    :capability(_) | :only(_) => {}
    :all_of(parts) | :any_of(parts) | :at_least(_, parts) => {
      prove every part in parts {
        if serves(fewer, part) { serves(more, part) }
      } by {
        more_still_serves(fewer, more, part)
      }
    }
  }
}

proof fn distinct_parts_are_counted(options: [PartPlan], parts: [Need], plan: [Use]) {
  require options.all_distinct(option => option.position)
  require every option in options {
    option.position < parts.size and serves(plan, parts[option.position])
  }

  claim parts.count(part => serves(plan, part)) >= options.size
  decreases parts.size

  if parts.size == 0 { return }
  last = parts.size - 1
  if options.find_where(option => option.position == last) is some(at) {
    distinct_parts_are_counted(options.without(at), parts[..last], plan)
  } else {
    distinct_parts_are_counted(options, parts[..last], plan)
  }
}
