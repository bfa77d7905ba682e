import modes { Blocked, Dependency, Failure, Health, Mode, Policy, StandIn }
import ./helpers { all_but, describe, describe_failures, describe_repairs, just, one_mode }
import ./model
import ./shop { shop }
import ./zones { zones }

fn chosen(health: Health) -> Text { describe(zones().choose(health)) }

test "whatever meets a dependency adds no provider and no penalty" {
  expect chosen(just(zones.names)) == "full: [db payments] at 0"
  expect chosen(all_but(zones.names, ["dns1"])) == "full: [db payments] at 0"
}

test "a capability that's up but doesn't work gives way to a stand-in that does" {
  expect chosen(all_but(zones.names, ["east"])) == "read-only: [replica] at 5"
  expect chosen(all_but(zones.names, ["east", "west"])) == "offline: [] at 0"
}

test "a capability needs all of its dependencies" {
  expect chosen(all_but(zones.names, ["dns1", "dns2", "west"])) == "read-only: [db] at 0"
}

test "a stand-in that depends on what it replaces goes down with it" {
  policy = zones([Dependency { capability: "replica", need: :only("db") }])
  expect policy.choose(all_but(zones.names, ["db"]))?.mode == "offline"
}

fn repairs(health: Health, max_size: Size = 3) -> List<Text> {
  describe_repairs(zones().repairs(health, max_size))
}

test "a repair names what's down, and not what that holds back" {
  expect repairs(all_but(zones.names, ["east"])) == ["east: full"]
  expect repairs(all_but(zones.names, ["east", "west"])) == ["east: full", "west: read-only"]
  expect repairs(all_but(zones.names, ["dns1", "dns2", "west"])) == ["dns1: full", "dns2: full"]
}

test "a down service on a down host takes both" {
  expect repairs(all_but(zones.names, ["east"], unknown: ["host"])) == ["east+host: full"]
  expect repairs(all_but(zones.names, ["east", "db"], unknown: ["host"])) == ["east+host+db: full"]
  expect repairs(all_but(zones.names, ["east", "db"], unknown: ["host"]), 2).is_empty()
}

fn failures(health: Health, leaving: Str) -> List<Text> {
  found = zones().failures(health, 3)
  expect found.all(failure => failure.mode == leaving)
  found.map(failure => failure.capabilities.join("+"))
}

test "a failure names what's lost directly, and leaves a mode that allows for the rest" {
  expect failures(just(zones.names), "read-only") == ["east", "host", "db", "payments", "dns1+dns2"]
  expect failures(all_but(zones.names, ["east"]), "offline") == ["west", "replica"]
  expect failures(all_but(zones.names, ["dns1"]), "read-only")
    == ["east", "host", "dns2", "db", "payments"]
}

fn blocked(health: Health) -> List<Text> {
  zones().blocked(health).map(entry => "{entry.capability} ({entry.causes.join(", ")})")
}

test "nothing is blocked while every dependency is met, or if there are none" {
  expect blocked(just(zones.names)).is_empty()
    and blocked(all_but(zones.names, ["dns1"])).is_empty()
  expect shop().blocked(just(["card"])).is_empty()
}

test "what's blocked is traced to what's down, at any depth" {
  expect blocked(all_but(zones.names, ["east"])) == ["host (east)", "db (east)"]
  expect blocked(all_but(zones.names, ["east", "west"]))
    == ["host (east)", "db (east)", "replica (west)", "payments (east, west)"]
}

test "what's down or unknown isn't blocked, and the trace goes on through it" {
  expect blocked(all_but(zones.names, ["east"], unknown: ["host"])) == ["db (east, host)"]
  expect blocked(all_but(zones.names, ["east", "db"], unknown: ["host"])).is_empty()
}

test "a stand-in can be a cause, but nothing in a part that's met is" {
  expect blocked(all_but(zones.names, ["dns1", "dns2", "west"]))
    == ["replica (west)", "payments (dns1, dns2)"]
}

test "a dependency that can never be met blocks with no cause" {
  policy = Policy(["a"], [], [], [Dependency { capability: "a", need: :any_of([]) }])
  expect policy.blocked(just(["a"])) == [Blocked { capability: "a", causes: [] }]
}

test "a misspelled name is refused when asking what's blocked" {
  expect each(zones(), shop()).blocked(just(["typo"])) fails :undeclared("typo")
}

test "a dependency that no mode relies on only shows in what's blocked" {
  names: List<Text> = ["db", "host", "batch"]
  hosted = Dependency { capability: "batch", need: :only("host") }
  policy = one_mode(names, :only("db"), dependencies: [hosted])
  outage = all_but(names, ["host"])
  expect describe(policy.choose(outage)) == "on: [db] at 0"
  expect policy.blocked(outage) == [Blocked { capability: "batch", causes: ["host"] }]
  expect policy.repairs(outage, 3).is_empty()
  expect describe_failures(policy.failures(outage, 3)) == ["db: no mode"]

  drained = policy.choose(just(names), ["host"])
  expect describe(drained) == "on: [db] at 0" and drained?.kept == []
}

test "a mode relies on a stand-in's dependency only if it allows the stand-in" {
  names: List<Text> = ["west", "db", "replica"]
  replica = StandIn { provider: "replica", replaces: "db", penalty: 5 }
  hosted = Dependency { capability: "replica", need: :only("west") }
  outage = all_but(names, ["west", "db"])

  lenient = one_mode(names, :capability("db"), [replica], [hosted])
  expect describe_failures(lenient.failures(just(names), 2))
    == ["west+db: no mode", "db+replica: no mode"]
  expect describe_repairs(lenient.repairs(outage, 2)) == ["west: on", "db: on"]

  strict = one_mode(names, :only("db"), [replica], [hosted])
  expect describe_failures(strict.failures(just(names), 2)) == ["db: no mode"]
  expect describe_repairs(strict.repairs(outage, 2)) == ["db: on"]
}

test "the mode that's left allows for a dependency that only a worse mode relies on" {
  names: List<Text> = ["db", "card", "cache"]
  policy = Policy(
    names,
    [
      Mode { name: "full", need: :all_of([:only("card"), :only("db")]) },
      Mode { name: "cached", need: :only("cache") },
    ],
    dependencies: [Dependency { capability: "cache", need: :only("db") }],
  )

  expect policy.failures(just(names), 2) == [
    Failure { capabilities: ["db"], mode: none, rank: 2 },
    Failure { capabilities: ["card"], mode: "cached", rank: 1 },
  ]
}

fn policy_of(world: model.World) -> Policy {
  Policy(world.names, world.modes, world.stand_ins, world.dependencies)
}

test "the mode and the providers are the model's" {
  var held_back = 0
  for seed in 0..2000 {
    world = model.layered_world(seed)
    up = model.up_in(world)
    working = model.working(world, up)
    choice = policy_of(world).choose(world.health)
    expect choice?.mode == world.modes.get(model.rank_with(world, up))?.name
    if choice is some(made) {
      expect made.providers == model.providers(world, world.modes[made.rank].need, working)
      expect made.penalty == model.lowest_penalty(world, world.modes[made.rank].need, working)
    }

    if working != up { held_back += 1 }
  }

  expect held_back > 300  // The worlds aren't all trivial.
}

test "what's blocked is what the model finds by following every path" {
  var sizes = Set<Int>()
  for seed in 0..2000 {
    world = model.layered_world(seed)
    found = policy_of(world).blocked(world.health)
    expect found == model.blocked(world)
    for entry in found { sizes.add(entry.causes.size) }
  }

  expect sizes.has_all(Set.of([0, 1, 2, 3, 4]))
}
