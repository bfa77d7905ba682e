import modes { Mode, Policy, StandIn }
import ./helpers { all_but, just, one_mode }
import ./model
import ./shop { shop }

test "the best mode that's supported is chosen" {
  expect shop().choose(just(shop.names))?.mode == "full"
  expect shop().choose(all_but(shop.names, ["card", "b", "replica"]))?.mode == "full"
  expect shop().choose(all_but(shop.names, ["card", "invoice"]))?.mode == "read-only"
  expect shop().choose(all_but(shop.names, ["a", "c"]))?.mode == "read-only"
  expect shop().choose(just([]))?.mode == "offline"
}

test "a stand-in meets a need, unless the need is for that capability only" {
  expect shop().choose(all_but(shop.names, ["primary"]))?.mode == "read-only"
}

test "a capability that's unknown or left out is no better than one that's down" {
  var health = just([])
  expect shop().choose(health)?.rank == 2
  health["primary"] = each(:down, :unknown)
  expect shop().choose(health)?.rank == 2
}

test "there may be no mode to run in" {
  expect one_mode(["a"], :capability("a")).choose(just([])) is none
  expect Policy(["a"], []).choose(just(["a"])) is none
}

test "a misspelled name in the health is refused" {
  expect shop().choose(just(["primery"])) fails :undeclared("primery")
}

test "stand-ins don't chain" {
  policy = one_mode(["a", "b", "c"], :capability("a"), [
    StandIn { provider: "b", replaces: "a", penalty: 1 },
    StandIn { provider: "c", replaces: "b", penalty: 1 },
  ])

  expect policy.choose(just(["c"])) is none
}

test "a spare meets two parts of an at-least, but is one member of a quorum" {
  policy = Policy(
    ["a", "b", "spare"],
    [
      Mode { name: "quorum", need: :at_least(2, [:only("a"), :only("b"), :only("spare")]) },
      Mode { name: "features", need: :at_least(2, [:capability("a"), :capability("b")]) },
    ],
    [
      StandIn { provider: "spare", replaces: "a", penalty: 1 },
      StandIn { provider: "spare", replaces: "b", penalty: 1 },
    ],
  )

  expect policy.choose(just(["spare"]))?.mode == "features"
  expect policy.choose(just(["spare", "b"]))?.mode == "quorum"
}

test "the mode is the one that the model picks" {
  for seed in 0..2000 {
    world = model.random_world(seed)
    policy = Policy(world.names, world.modes, world.stand_ins)
    rank = model.rank_with(world, model.up_in(world))
    expect policy.choose(world.health)?.mode == world.modes.get(rank)?.name
  }
}
