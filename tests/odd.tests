import modes { Failure, Health, Need, Policy, Repair, StandIn }
import ./helpers { all_but, describe, just, one_mode }

test "a group that asks for nothing is always met" {
  policy = one_mode(
    ["a", "b"],
    each(Need.all_of([]), Need.at_least(0, []), Need.at_least(0, [:only("a")])),
  )
  expect policy.choose(just(["a"])) is some(choice) and choice.providers.is_empty()
  expect policy.failures(just(["a"]), 9).is_empty()
}

test "a group that asks for more parts than it has is never met" {
  policy = one_mode(
    ["a", "b"],
    each(Need.any_of([]), Need.at_least(2, [:only("a")]), Need.at_least(1 << 56, [:only("a")])),
  )
  expect policy.choose(just(["a", "b"])) is none
  expect policy.repairs(Health(), 9).is_empty()
}

test "a part that can never be met doesn't hide a failure" {
  policy = one_mode(["a", "b"], :any_of([:at_least(1 << 56, [:only("b")]), :only("a")]))
  expect policy.failures(just(["a", "b"]), 9)
    == [Failure { capabilities: ["a"], mode: none, rank: 1 }]
}

test "a part that's written twice counts twice, but is one thing to repair" {
  policy = one_mode(["a", "b"], :at_least(2, [:only("a"), :only("a")]))
  expect policy.repairs(Health(), 1) == [Repair { capabilities: ["a"], mode: "on", rank: 0 }]
}

test "sets follow the order in which the capabilities were declared" {
  policy = one_mode(["z", "y", "x"], :at_least(2, [:only("x"), :only("y"), :only("z")]))
  expect policy.repairs(Health(), 2).map(repair => repair.capabilities.join(""))
    == ["zy", "zx", "yx"]
}

test "of stand-ins that tie, the first is used" {
  stand_ins = ["c", "b"].map(provider => StandIn { provider, replaces: "a", penalty: 1 })
  policy = one_mode(["a", "b", "c"], :capability("a"), stand_ins)
  expect policy.choose(just(["b", "c"]))?.provider_for("a") == "c"
}

test "names that differ only in case are two capabilities" {
  names: List<Text> = ["db", "DB"]
  policy = one_mode(names, :only("db"))
  choice = policy.choose(just(names), ["DB"])
  expect describe(choice) == "on: [db] at 0" and choice?.kept == []
  expect policy.choose(all_but(names, ["db"]), ["DB"]) is none
}
