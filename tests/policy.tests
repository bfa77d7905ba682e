import modes { Dependency, Mode, Policy, Problem, StandIn }
import ./model
import ./zones { zones }

test "a name can't be used twice" {
  mode = Mode { name: "full", need: :capability("a") }
  expect Policy(["a", "b", "a"], [mode]) fails :duplicate_capability("a")
  expect Policy(["a"], [mode, mode]) fails :duplicate_mode("full")
}

test "a misspelled name is refused, however deep it is in a need" {
  typo: modes.Need = each(:capability("typo"), :only("typo"))
  deep: modes.Need = :all_of([:only("a"), :any_of([:at_least(1, [:capability("a"), typo])])])
  expect Policy(["a"], [Mode { name: "full", need: deep }]) fails :undeclared("typo")
}

test "a misspelled name is refused on either side of a stand-in" {
  (provider, replaces) = each(("a", "typo"), ("typo", "a"))
  expect Policy(["a"], [], [StandIn { provider, replaces, penalty: 1 }]) fails :undeclared("typo")
}

fn nested(depth: Int) -> Mode {
  var need = modes.Need.only("a")
  for _ in 0..depth { need = :all_of([need]) }
  Mode { name: "deep", need }
}

test "a need that could overflow the stack is refused at the start" {
  expect Policy(["a"], [nested(20_000)]) succeeds
  expect Policy(["a"], [nested(each(20_001, 300_000))]) fails :too_large("deep")
}

test "so is one with over 2^31 parts, counting the stand-ins at each place" {
  // Each place counts as 2^16, and the group itself as 1.
  stand_ins = List.filled(0xffff, StandIn { provider: "b", replaces: "a", penalty: 1 })
  var parts = List.filled(0x7fff, modes.Need.capability("a"))
  parts.grow_by(0xffff, :only("a"))
  expect Policy(["a", "b"], [Mode { name: "wide", need: :any_of(parts) }], stand_ins) succeeds
  parts.push(:only("a"))
  expect Policy(
    ["a", "b"],
    [Mode { name: "wide", need: :any_of(parts) }],
    stand_ins,
  ) fails :too_large("wide")
}

test "a misspelled name is refused on either side of a dependency" {
  (capability, needed) = each(("db", "rack"), ("rack", "db"))
  expect zones([
    Dependency { capability, need: :any_of([:only("west"), :capability(needed)]) },
  ]) fails :undeclared("rack")
}

test "a dependency may be nested as deep as a mode's need" {
  deepest = Dependency { capability: "b", need: nested(20_000).need }
  expect Policy(["a", "b"], [], dependencies: [deepest, deepest]) succeeds
  deeper = Dependency { capability: "b", need: nested(each(20_001, 300_000)).need }
  expect Policy(["a", "b"], [], dependencies: [deeper]) fails :dependency_too_large("b")
}

test "and may have as many parts" {
  stand_ins = List.filled(0xffff, StandIn { provider: "b", replaces: "a", penalty: 1 })
  var parts = List.filled(0x7fff, modes.Need.capability("a"))
  parts.grow_by(0xffff, :only("a"))
  widest = Dependency { capability: "c", need: :any_of(parts) }
  expect Policy(["a", "b", "c"], [], stand_ins, [widest]) succeeds
  wider = Dependency { capability: "c", need: :any_of(parts + [modes.Need.only("a")]) }
  expect Policy(["a", "b", "c"], [], stand_ins, [wider]) fails :dependency_too_large("c")
}

test "a circle is refused, even through one alternative" {
  back = Dependency { capability: "east", need: :any_of([:capability("west"), :capability("db")]) }
  expect zones([back]) fails :circle(["east", "db", "host"])
}

test "a stand-in makes a circle only where it would count" {
  expect zones([Dependency { capability: "replica", need: :capability("db") }]) fails :circle([
    "replica",
  ])
  expect zones([Dependency { capability: "replica", need: :only("db") }]) succeeds
}

test "a circle leaves out what only leads to it, and may pass through a group that's always met" {
  dependencies: List<Dependency> = [
    Dependency { capability: "a", need: :only("b") },
    Dependency { capability: "b", need: :only("c") },
    Dependency { capability: "c", need: :at_least(0, [:only("b")]) },
  ]

  expect Policy(["a", "b", "c"], [], [], dependencies) fails :circle(["b", "c"])
}

test "a circle is named just when the model has one, and it's a real one" {
  var sizes = Set<Int>()
  for seed in 0..2000 {
    world = model.tangled_world(seed)
    _ = Policy(world.names, world.modes, world.stand_ins, world.dependencies) catch :circle(names) {
      expect Set.of(names).size == names.size > 0
      for at, name in names {
        expect model.depends_directly(world, name, names[(at + 1) % names.size])
      }

      sizes.add(names.size)
      continue
    }

    expect not model.has_circle(world)
  }

  expect sizes.has_all(Set.of([1, 2, 3]))  // The random worlds aren't all trivial.
}

test "a problem's message names what's wrong" {
  expect "{Problem.duplicate_capability("db")}" == `the capability "db" is declared twice`
  expect "{Problem.duplicate_mode("full")}" == `two modes are named "full"`
  expect "{Problem.undeclared("db")}" == `"db" isn't a declared capability`
  expect "{Problem.circle(["db", "host"])}"
    == `a capability depends on itself: "db" needs "host" needs "db"`
  expect "{Problem.too_large("full")}"
    == `the mode "full" has a need that's nested over 20,000 deep, or has over 2^31 parts`
  expect "{Problem.dependency_too_large("db")}"
    == `the capability "db" has a dependency that's nested over 20,000 deep, or has over 2^31 parts`
}
