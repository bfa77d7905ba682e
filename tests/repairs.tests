import modes { Health, Mode, Policy }
import ./helpers { all_but, describe_repairs, just }
import ./model
import ./shop { shop }

fn listed(policy: Policy, health: Health, max_size: Size) -> List<Text> {
  describe_repairs(policy.repairs(health, max_size))
}

test "the best mode has nothing to repair" {
  expect listed(shop(), all_but(shop.names, ["card"]), 9).is_empty()
}

test "repairs are listed for each better mode, best first, up to the size that's asked for" {
  health = just(["a", "b"])
  one_step: List<Text> = ["primary: read-only", "replica: read-only", "snapshot: read-only"]
  to_full: List<Text> = ["primary+card: full", "primary+invoice: full"]
  expect listed(shop(), health, 0).is_empty()
  expect listed(shop(), health, 1) == one_step
  expect listed(shop(), health, each(2, 1 << 56)) == to_full + one_step
}

test "a repair is listed once, with the best mode that it reaches" {
  expect listed(shop(), just(["card", "a", "b"]), 9)
    == ["primary: full", "replica: read-only", "snapshot: read-only"]
}

test "a repair isn't listed if part of it does better" {
  policy = Policy(
    ["a", "b"],
    [
      Mode { name: "best", need: :only("a") },
      Mode { name: "next", need: :all_of([:only("a"), :only("b")]) },
    ],
  )

  expect listed(policy, just([]), 2) == ["a: best"]
}

test "a repair that only lowers the penalty isn't listed" {
  expect listed(shop(), just(["snapshot"]), 1).is_empty()
}

test "a misspelled name is refused" {
  expect shop().repairs(just(["typo"]), 1) fails :undeclared("typo")
}

test "the repairs are the ones that the model finds by trying every set" {
  has_dependencies = each(false, true)
  var sizes = Set<Int>()
  for seed in 0..2000 {
    world = if has_dependencies { model.layered_world(seed) } else { model.random_world(seed) }
    max_size = seed % 6
    policy = Policy(world.names, world.modes, world.stand_ins, world.dependencies)
    found = policy.repairs(world.health, max_size)
    expect found.map(repair => (copy repair.capabilities, Int(repair.rank)))
      == model.repairs(world, max_size)
    expect found.all(repair => repair.mode == world.modes[repair.rank].name)
    for repair in found { sizes.add(repair.capabilities.size) }
  }

  expect sizes.has_all(Set.of([1, 2, 3, 4]))  // The random worlds aren't all trivial.
}
