import modes { Failure, Health, Mode, Policy }
import ./helpers { all_but, describe_failures, just, one_mode }
import ./model
import ./shop { shop }

fn listed(health: Health, max_size: Size) -> List<Text> {
  describe_failures(shop().failures(health, max_size))
}

test "failures are listed smallest first, up to the size that's asked for" {
  expect listed(just(shop.names), 0).is_empty()
  expect listed(just(shop.names), 1) == ["primary: read-only"]
  expect listed(just(shop.names), each(2, 1 << 56)) == [
    "primary: read-only",
    "card+invoice: read-only",
    "a+b: read-only",
    "a+c: read-only",
    "b+c: read-only",
  ]
}

test "of one size, the failure that drops furthest comes first" {
  policy = Policy(
    ["a", "b"],
    [
      Mode { name: "best", need: :all_of([:only("a"), :only("b")]) },
      Mode { name: "next", need: :only("b") },
    ],
  )

  expect policy.failures(just(["a", "b"]), 1) == [
    Failure { capabilities: ["b"], mode: none, rank: 2 },
    Failure { capabilities: ["a"], mode: "next", rank: 1 },
  ]
}

test "a larger failure isn't listed for dropping further" {
  policy = Policy(
    ["a", "b"],
    [
      Mode { name: "full", need: :all_of([:only("a"), :only("b")]) },
      Mode { name: "read-only", need: :any_of([:only("a"), :only("b")]) },
    ],
  )

  expect describe_failures(policy.failures(just(["a", "b"]), 2)) == ["a: read-only", "b: read-only"]
}

test "a stand-in has to fail too, if it's up" {
  expect listed(just(["primary", "snapshot"]), 3) == ["primary+snapshot: offline"]
  expect listed(just(["snapshot"]), 3) == ["snapshot: offline"]
}

test "nothing can force a drop from a mode that needs nothing, or from no mode" {
  expect listed(just(["card"]), 9).is_empty()
  policy = one_mode(["a", "b"], :only("a"))
  expect policy.failures(just(["b"]), 9).is_empty()
}

test "a misspelled name is refused" {
  expect shop().failures(just(["typo"]), 1) fails :undeclared("typo")
}

test "the failures are the ones that the model finds by trying every set" {
  has_dependencies = each(false, true)
  var sizes = Set<Int>()
  for seed in 0..2000 {
    world = if has_dependencies { model.layered_world(seed) } else { model.random_world(seed) }
    max_size = seed % 6
    policy = Policy(world.names, world.modes, world.stand_ins, world.dependencies)
    found = policy.failures(world.health, max_size)
    expect found.map(failure => (copy failure.capabilities, Int(failure.rank)))
      == model.failures(world, max_size)
    expect found.all(failure => failure.mode == world.modes.get(failure.rank)?.name)
    for failure in found { sizes.add(failure.capabilities.size) }
  }

  expect sizes.has_all(Set.of([1, 2, 3, 4]))  // The random worlds aren't all trivial.
}
