import modes { Failure, Health, Mode, Need, Policy, Repair, StandIn }
import ./shop { just }

fn one_mode(need: Need) -> Policy { Policy(["a", "b"], [Mode { name: "on", need }]) }

test "a group that asks for nothing is always met" {
  policy = one_mode(each(Need.all_of([]), Need.at_least(0, []), Need.at_least(0, [:only("a")])))
  expect policy.choose(just(["a"])) is some(choice) and choice.providers.is_empty()
  expect policy.failures(just(["a"]), 9).is_empty()
}

test "a group that asks for more parts than it has is never met" {
  policy = one_mode(
    each(Need.any_of([]), Need.at_least(2, [:only("a")]), Need.at_least(1 << 56, [:only("a")]))
  )
  expect policy.choose(just(["a", "b"])) is none
  expect policy.repairs(Health(), 9).is_empty()
}

test "a part that can never be met doesn't hide a failure" {
  policy = one_mode(:any_of([:at_least(1 << 56, [:only("b")]), :only("a")]))
  expect policy.failures(just(["a", "b"]), 9)
    == [Failure { capabilities: ["a"], mode: none, rank: 1 }]
}

test "a part that's written twice counts twice, but is one thing to repair" {
  policy = one_mode(:at_least(2, [:only("a"), :only("a")]))
  expect policy.repairs(Health(), 1) == [Repair { capabilities: ["a"], mode: "on", rank: 0 }]
}

test "sets follow the order in which the capabilities were declared" {
  policy = Policy(
    ["z", "y", "x"],
    [Mode { name: "on", need: :at_least(2, [:only("x"), :only("y"), :only("z")]) }],
  )
  expect policy.repairs(Health(), 2).map(repair => repair.capabilities.join(""))
    == ["zy", "zx", "yx"]
}

test "of stand-ins that tie, the first is used" {
  stand_ins = ["c", "b"].map(provider => StandIn { provider, replaces: "a", penalty: 1 })
  policy = Policy(["a", "b", "c"], [Mode { name: "on", need: :capability("a") }], stand_ins)
  expect policy.choose(just(["b", "c"]))?.provider_for("a") == "c"
}
