import modes { Mode, Policy, Problem, StandIn }

test "a name can't be used twice" {
  mode = Mode { name: "full", need: :capability("a") }
  expect Policy(["a", "b", "a"], [mode]) fails :duplicate_capability("a")
  expect Policy(["a"], [mode, mode]) fails :duplicate_mode("full")
}

test "a misspelled name is refused, however deep it is in a need" {
  typo: modes.Need = each(:capability("typo"), :only("typo"))
  deep: modes.Need = :all_of([:only("a"), :any_of([:at_least(1, [:capability("a"), typo])])])
  expect Policy(["a"], [Mode { name: "full", need: deep }]) fails :undeclared("typo")
}

test "a misspelled name is refused on either side of a stand-in" {
  (provider, replaces) = each(("a", "typo"), ("typo", "a"))
  expect Policy(["a"], [], [StandIn { provider, replaces, penalty: 1 }]) fails :undeclared("typo")
}

test "a problem's message names what's wrong" {
  expect "{Problem.duplicate_capability("db")}" == `the capability "db" is declared twice`
  expect "{Problem.duplicate_mode("full")}" == `two modes are named "full"`
  expect "{Problem.undeclared("db")}" == `"db" isn't a declared capability`
}
