// What a mode or a capability needs, and which capabilities can stand in for which.

import ./health { Health, is_up_after, up_after }

// A condition over capabilities.
// - `:capability(name)` is met if that capability works, or one of its stand-ins does.
// - `:only(name)` is met if that very capability works.
// - The others count how many of their parts are met.
pub type Need =
  | capability(Text)
  | only(Text)
  | all_of(List<Need>)
  | any_of(List<Need>)
  | at_least(Size, List<Need>)

pub type Penalty = u32

// Needs are walked by recursion, and a native stack has room for several times this many levels.
pub const max_nesting = 20_000

// The most penalties that are sure to add up to an Int.
pub const max_extent = 1 << 31

// Says that `provider` can do the job of the capability that it `replaces`.
pub data StandIn { provider: Text, replaces: Text, penalty: Penalty }

// A policy's stand-ins, indexed by the capability that they replace.
pub type StandIns { pub readonly listed: List<StandIn>, by_capability: Map<Text, List<StandIn>> }
  claim every stand_in in @listed {
    @by_capability.get(stand_in.replaces) is some(group) and group.has(stand_in)
  }

  claim every name, group in @by_capability {
    every stand_in in group { stand_in.replaces == name and @listed.has(stand_in) }
  }

  claim every name, group in @by_capability {
    group == @listed.filter(stand_in => stand_in.replaces == name)
  }

pub fn StandIns.new(listed: [StandIn]) -> StandIns {
  claim result.listed == listed

  StandIns { listed, by_capability: listed.group_by(stand_in => copy stand_in.replaces) }
}

// Returns the stand-ins for a capability, in the order that they were listed.
pub fn StandIns.replacing(self, name: Str) -> [StandIn] {
  claim every stand_in in result { stand_in.replaces == name and @listed.has(stand_in) }
  claim every stand_in in @listed {
    if stand_in.replaces == name { result.has(stand_in) }
  }

  claim result == @listed.filter(stand_in => stand_in.replaces == name)

  @by_capability.get(name) else []
}

// Whether a need would be met if the capabilities in `changed` went the other way.
pub fn is_met(need: Need, stand_ins: StandIns, health: Health, changed: Set<Text>) -> Bool {
  claim result == supports(up_after(health, changed.keys()), stand_ins.listed, need)

  match need {
    :capability(name) => is_up_after(health, changed, name)
      or stand_ins.replacing(name).any(stand_in => is_up_after(health, changed, stand_in.provider))
    :only(name) => is_up_after(health, changed, name)
    :all_of(parts) => are_met(parts.size, parts, stand_ins, health, changed)
    :any_of(parts) => are_met(1, parts, stand_ins, health, changed)
    :at_least(count, parts) => are_met(count, parts, stand_ins, health, changed)
  }
}

// Whether `count` of the parts would be met. It stops as soon as that's settled.
fn are_met(
  count: Size,
  parts: [Need],
  stand_ins: StandIns,
  health: Health,
  changed: Set<Text>,
) -> Bool {
  spec up = up_after(health, changed.keys())

  claim result == (parts.count(part => supports(up, stand_ins.listed, part)) >= count)

  var met = 0
  for at, part in parts {
    if met >= count or count - met > parts.size - at { break }
    if is_met(part, stand_ins, health, changed) { met += 1 }
  }

  met >= count
}

// Returns the first name in the need that isn't among `declared`.
pub fn first_undeclared(need: Need, declared: Set<Text>) -> Text? {
  claim if result is some(name) { mentions(need, name) and not declared.has(name) }
  claim if result is none {
    every name: Text {
      if mentions(need, name) { declared.has(name) }
    }
  }

  match need {
    :capability(name) | :only(name) => if not declared.has(name) { return name }
    :all_of(parts) | :any_of(parts) | :at_least(_, parts) => for part in parts {
      if first_undeclared(part, declared) is some(name) { return name }
    }
  }

  none
}

// Returns a need's extent, or none if that's over the limit, or its groups are nested more than
// `levels` deep.
pub fn measure(need: Need, stand_ins: StandIns, levels: Size) -> Size? {
  spec whole = extent(need, stand_ins.listed)

  claim (result is not none) == (whole <= max_extent and nests_within(need, levels))
  claim if result is some(size) { size == whole }

  var size = 1
  match need {
    :only(_) => {}
    :capability(name) => size += stand_ins.replacing(name).size
    :all_of(parts) | :any_of(parts) | :at_least(_, parts) => {
      if levels == 0 { return none }
      for part in parts {
        size += try measure(part, stand_ins, levels - 1)
        if size > max_extent { return none }
      }
    }
  }

  if size <= max_extent { size } else { none }
}

// How many groups and names a need has, if each capability's stand-ins are written out beside it.
pub spec fn extent(need: Need, stand_ins: [StandIn]) -> Int {
  claim result >= 1

  match need {
    :only(_) => 1
    :capability(name) => 1 + stand_ins.filter(stand_in => stand_in.replaces == name).size
    :all_of(parts) | :any_of(parts) | :at_least(_, parts) =>
      1 + parts.sum(part => extent(part, stand_ins))
  }
}

pub spec fn nests_within(need: Need, levels: Int) -> Bool {
  match need {
    :capability(_) | :only(_) => true
    :all_of(parts) | :any_of(parts) | :at_least(_, parts) =>
      levels > 0 and parts.all(part => nests_within(part, levels - 1))
  }
}

// Whether a name is written anywhere in a need.
pub spec fn mentions(need: Need, name: Text) -> Bool {
  match need {
    :capability(other) | :only(other) => other == name
    :all_of(parts) | :any_of(parts) | :at_least(_, parts) => parts.any(part => mentions(part, name))
  }
}

// What it means for the capabilities that are up to meet a need.
pub spec fn supports(up: SpecSet<Text>, stand_ins: [StandIn], need: Need) -> Bool {
  match need {
    :capability(name) => up.has(name)
      or any stand_in in stand_ins { stand_in.replaces == name and up.has(stand_in.provider) }
    :only(name) => up.has(name)
    :all_of(parts) => parts.all(part => supports(up, stand_ins, part))
    :any_of(parts) => parts.any(part => supports(up, stand_ins, part))
    :at_least(count, parts) => parts.count(part => supports(up, stand_ins, part)) >= count
  }
}

pub proof fn more_still_supports(
  fewer: SpecSet<Text>,
  more: SpecSet<Text>,
  stand_ins: [StandIn],
  need: Need,
) {
  require more.has_all(fewer)
  claim if supports(fewer, stand_ins, need) { supports(more, stand_ins, need) }

  match need {
    :capability(_) | :only(_) => {}
    :all_of(parts) | :any_of(parts) | :at_least(_, parts) => {
      prove every part in parts {
        if supports(fewer, stand_ins, part) { supports(more, stand_ins, part) }
      } by {
        more_still_supports(fewer, more, stand_ins, part)
      }
    }
  }
}

pub spec fn allows_stand_in(need: Need, name: Text) -> Bool {
  match need {
    :capability(other) => other == name
    :only(_) => false
    :all_of(parts) | :any_of(parts) | :at_least(_, parts) =>
      parts.any(part => allows_stand_in(part, name))
  }
}
