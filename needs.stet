// What a mode needs, and which capabilities can stand in for which.

// A condition over capabilities.
// - `:capability(name)` is met if that capability is up, or one of its stand-ins is.
// - `:only(name)` is met if that very capability is up.
// - The others count how many of their parts are met.
pub type Need =
  | capability(Text)
  | only(Text)
  | all_of(List<Need>)
  | any_of(List<Need>)
  | at_least(Size, List<Need>)

pub type Penalty = u32

// Says that `provider` can do the job of the capability that it `replaces`.
pub data StandIn { provider: Text, replaces: Text, penalty: Penalty }

// Returns the first name in the need that isn't among `declared`.
pub fn first_undeclared(need: Need, declared: Set<Text>) -> Text? {
  match need {
    :capability(name) | :only(name) => if not declared.has(name) { return name }
    :all_of(parts) | :any_of(parts) | :at_least(_, parts) => for part in parts {
      if first_undeclared(part, declared) is some(name) { return name }
    }
  }

  none
}
