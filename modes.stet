// Picks the best operating mode that the working capabilities support, says what would restore a
// better one, and finds the small failures that would force a drop.

pub module

import ./needs

pub type Need = needs.Need
pub type StandIn = needs.StandIn

pub data Mode { name: Text, need: Need }

pub type Problem = duplicate_capability(Text) | duplicate_mode(Text) | undeclared(Text)

Problem is Shown {
  fn text(self) -> Text {
    match self {
      :duplicate_capability(name) => "the capability \"{name}\" is declared twice"
      :duplicate_mode(name) => "two modes are named \"{name}\""
      :undeclared(name) => "\"{name}\" isn't a declared capability"
    }
  }
}

// An application's capabilities, its modes from best to worst, and its stand-ins.
pub type Policy { capabilities: Set<Text>, modes: List<Mode>, stand_ins: List<StandIn> }

// Names have to be declared because a misspelled one would never be up, and would silently hold the
// application in a worse mode.
pub fn Policy.new(
  capabilities: [Str],
  take modes: List<Mode>,
  take stand_ins: List<StandIn> = [],
) -> Policy fails Problem {
  var declared = Set<Text>()
  for name in capabilities {
    if declared.has(name) { fail Problem.duplicate_capability(name) }
    declared.add(name)
  }

  var mode_names = Set<Text>()
  for mode in modes {
    if mode_names.has(mode.name) { fail Problem.duplicate_mode(mode.name) }
    mode_names.add(mode.name)
    if needs.first_undeclared(mode.need, declared) is some(name) { fail Problem.undeclared(name) }
  }

  for stand_in in stand_ins {
    if not declared.has(stand_in.provider) { fail Problem.undeclared(stand_in.provider) }
    if not declared.has(stand_in.replaces) { fail Problem.undeclared(stand_in.replaces) }
  }

  Policy { capabilities: declared, modes, stand_ins }
}
