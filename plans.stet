// Chooses the providers that meet a need at the lowest penalty.

import ./health { Health, is_up }
import ./needs { Need, Penalty, StandIns }

// Says to use `provider` for `capability`. They're the same, at no penalty, unless it's a stand-in.
pub data Use { capability: Text, provider: Text, penalty: Penalty }

// Returns a use for each capability in the parts of the need that it relies on, in the order that
// they're written, or none if the need isn't met.
pub fn cheapest(need: Need, stand_ins: StandIns, health: Health) -> List<Use>? {
  match need {
    :capability(name) => [direct(name, health) else try substitute(name, stand_ins, health)]
    :only(name) => [try direct(name, health)]
    :all_of(parts) => cheapest_of(parts.size, parts, stand_ins, health)
    :any_of(parts) => cheapest_of(1, parts, stand_ins, health)
    :at_least(count, parts) => cheapest_of(count, parts, stand_ins, health)
  }
}

pub fn total_penalty(plan: [Use]) -> Int { plan.sum(use => Int(use.penalty)) }

fn direct(name: Str, health: Health) -> Use? {
  if is_up(health, [], name) { Use { capability: name, provider: name, penalty: 0 } } else { none }
}

fn substitute(name: Str, stand_ins: StandIns, health: Health) -> Use? {
  working = stand_ins.replacing(name).filter(stand_in => is_up(health, [], stand_in.provider))
  best = try working.min_by(stand_in => stand_in.penalty)
  Use { capability: name, provider: best.provider, penalty: best.penalty }
}

// Each use pays its own penalty, so the parts can be priced separately. The sort is stable, which
// gives a tie to the part that's written first.
fn cheapest_of(count: Size, parts: [Need], stand_ins: StandIns, health: Health) -> List<Use>? {
  var options = List<PartPlan>()
  for position, part in parts {
    plan = cheapest(part, stand_ins, health) else continue
    options.push(PartPlan { position, penalty: total_penalty(plan), plan })
  }

  if options.size < count { return none }
  options.sort_by(option => option.penalty)
  options.truncate(count)
  options.sort_by(option => option.position)
  options.flat_map(option => copy option.plan)
}

data PartPlan { position: Size, penalty: Int, plan: List<Use> }
