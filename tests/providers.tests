import modes { Need, Policy, StandIn, Use }
import ./helpers { all_but, just, one_mode }
import ./model
import ./shop { shop }

// A policy with one mode, in which "spare" stands in for a, b and c at these penalties.
fn with_spare(need: Need, penalties: [u32; 3]) -> Policy {
  names: List<Text> = ["a", "b", "c", "spare"]
  stand_ins = List.filled_by(3, i => {
    StandIn { provider: "spare", replaces: names[i], penalty: penalties[i] }
  })

  one_mode(names, need, stand_ins)
}

fn abc() -> List<Need> { [:capability("a"), :capability("b"), :capability("c")] }

test "only as many providers are used as the mode needs" {
  choice = shop().choose(all_but(shop.names, ["a"])) else panic("there's a mode")
  expect choice.providers.map(use => copy use.provider) == ["primary", "card", "b", "c"]
  expect choice.penalty == 0
  expect choice.provider_for("card") == "card" and choice.provider_for("invoice") is none
}

test "the cheapest stand-in that's up is used" {
  expect shop().choose(all_but(shop.names, ["primary"]))?.providers
    == [Use { capability: "primary", provider: "replica", penalty: 2 }]
  expect shop().choose(all_but(shop.names, ["primary", "replica"]))?.providers
    == [Use { capability: "primary", provider: "snapshot", penalty: 9 }]
}

test "a capability that's up is used, even if a stand-in is free" {
  choice = with_spare(:capability("a"), [0, 0, 0]).choose(just(["spare", "a"]))
  expect choice?.provider_for("a") == "a"
}

test "the cheapest parts are used, and a tie goes to the first" {
  policy = with_spare(:at_least(2, abc()), [5, 5, 1])
  expect policy.choose(just(["spare"]))?.providers == [
    Use { capability: "a", provider: "spare", penalty: 5 },
    Use { capability: "c", provider: "spare", penalty: 1 },
  ]

  expect policy.choose(just(["spare", "b"]))?.penalty == 1
}

test "a capability that's needed twice pays twice" {
  policy = with_spare(:all_of([:capability("a"), :capability("a")]), [3, 0, 0])
  expect policy.choose(just(["spare"]))?.penalty == 6
}

test "the largest penalties add up" {
  policy = with_spare(:all_of(abc()), [0xffff_ffff; 3])
  expect policy.choose(just(["spare"]))?.penalty == 3 * 0xffff_ffff
}

test "the providers are up, are enough for the mode, and cost the least that the model can find" {
  for seed in 0..2000 {
    world = model.random_world(seed)
    up = model.up_in(world)
    choice = Policy(world.names, world.modes, world.stand_ins).choose(world.health) else continue
    used = choice.providers.map(use => copy use.provider)
    expect used.all(name => up.has(name))
    expect model.rank_with(world, used) == choice.rank
    expect choice.penalty == model.lowest_penalty(world, world.modes[choice.rank].need, up)
    expect choice.providers.all(use => choice.provider_for(use.capability) == use.provider)
  }
}

test "the providers are just the model's, in its order, with ties settled as it settles them" {
  var stand_ins_used = 0
  for seed in 0..2000 {
    for world in [model.random_world(seed), model.world_of_ties(seed)] {
      choice = Policy(world.names, world.modes, world.stand_ins).choose(world.health) else continue
      expected = model.providers(world, world.modes[choice.rank].need, model.up_in(world))
      expect choice.providers == expected
      for name in world.names {
        expect choice.provider_for(name)
          == expected?.first_where(use => use.capability == name)?.provider
      }

      stand_ins_used += choice.providers.count(use => use.provider != use.capability)
    }
  }

  expect stand_ins_used > 1000  // The worlds aren't all trivial.
}
