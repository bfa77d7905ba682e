// What a mode needs, and which capabilities can stand in for which.

import ./health { Health, is_up }

// A condition over capabilities.
// - `:capability(name)` is met if that capability is up, or one of its stand-ins is.
// - `:only(name)` is met if that very capability is up.
// - The others count how many of their parts are met.
pub type Need =
  | capability(Text)
  | only(Text)
  | all_of(List<Need>)
  | any_of(List<Need>)
  | at_least(Size, List<Need>)

pub type Penalty = u32

// Says that `provider` can do the job of the capability that it `replaces`.
pub data StandIn { provider: Text, replaces: Text, penalty: Penalty }

// A policy's stand-ins, indexed by the capability that they replace.
pub type StandIns { by_capability: Map<Text, List<StandIn>> }

pub fn StandIns.new(listed: [StandIn]) -> StandIns {
  StandIns { by_capability: listed.group_by(stand_in => copy stand_in.replaces) }
}

// Returns the stand-ins for a capability, in the order that they were listed.
pub fn StandIns.replacing(self, name: Str) -> [StandIn] { @by_capability.get(name) else [] }

// Whether a need would be met if the capabilities in `changed` went the other way.
pub fn is_met(need: Need, stand_ins: StandIns, health: Health, changed: [Text]) -> Bool {
  match need {
    :capability(name) => is_up(health, changed, name)
      or stand_ins.replacing(name).any(stand_in => is_up(health, changed, stand_in.provider))
    :only(name) => is_up(health, changed, name)
    :all_of(parts) => parts.all(part => is_met(part, stand_ins, health, changed))
    :any_of(parts) => parts.any(part => is_met(part, stand_ins, health, changed))
    :at_least(count, parts) =>
      parts.count(part => is_met(part, stand_ins, health, changed)) >= count
  }
}

// Returns the first name in the need that isn't among `declared`.
pub fn first_undeclared(need: Need, declared: Set<Text>) -> Text? {
  match need {
    :capability(name) | :only(name) => if not declared.has(name) { return name }
    :all_of(parts) | :any_of(parts) | :at_least(_, parts) => for part in parts {
      if first_undeclared(part, declared) is some(name) { return name }
    }
  }

  none
}
