import modes { Dependency, Health, Mode, Need, Policy, StandIn }
import ./helpers { all_but, describe, just, one_mode }
import ./model
import ./shop { shop }

const names: List<Text> = [
  "east", "west", "db", "replica", "archive", "k1", "k2", "k3", "card", "invoice",
]

fn store() -> Policy {
  keys = Need.at_least(2, [:only("k1"), :only("k2"), :only("k3")])
  payment = Need.any_of([:only("card"), :only("invoice")])
  Policy(
    names,
    [
      Mode { name: "full", need: :all_of([:capability("db"), keys, payment]) },
      Mode { name: "read-only", need: :capability("db") },
    ],
    [
      StandIn { provider: "replica", replaces: "db", penalty: 5 },
      StandIn { provider: "archive", replaces: "db", penalty: 9 },
    ],
    [
      Dependency { capability: "db", need: :only("east") },
      Dependency { capability: "k1", need: :only("east") },
      Dependency { capability: "replica", need: :only("west") },
      Dependency { capability: "card", need: :any_of([:only("east"), :only("west")]) },
    ],
  )
}

fn chosen(draining: [Text], down: [Text] = []) -> Text {
  describe(store().choose(all_but(names, down), draining))
}

test "draining what the choice doesn't rely on changes nothing" {
  expect chosen([]) == "full: [db k1 k2 card] at 0"
  expect store().choose(just(names), ["west", "k3", "invoice"]) == store().choose(just(names))
}

test "a leaving capability gives way to a stand-in, however often it's named" {
  expect chosen(["db"]) == "full: [replica k1 k2 card] at 5"
  expect store().choose(just(names), ["db"])?.provider_for("db") == "replica"
  expect chosen(["db", "db"]) == chosen(["db"])
}

test "a group uses its other parts" {
  choice = store().choose(just(names), ["k1", "card"])
  expect describe(choice) == "full: [db k2 k3 invoice] at 0"
  expect choice?.provider_for(each("k1", "card")) is none
}

test "draining a zone covers just what can't work without it" {
  expect chosen(["east"]) == "full: [replica k2 k3 card] at 5"
  expect chosen(["east"], down: ["west"]) == "full: [archive k2 k3 invoice] at 9"
  expect chosen(["east", "west"]) == "full: [archive k2 k3 invoice] at 9"
  expect chosen(["west", "east"]) == chosen(["east", "west"])
}

test "a leaving stand-in gives way to the next, and draining what's down changes nothing" {
  down: List<Text> = ["db", "k2", "k3"]
  expect chosen([], down) == "read-only: [replica] at 5"
  expect chosen(["db"], down) == "read-only: [replica] at 5"
  expect chosen(["replica"], down) == "read-only: [archive] at 9"
  expect chosen(["db", "replica"], down) == "read-only: [archive] at 9"
}

test "an undeclared name is refused, even when everything is down" {
  expect store().choose(each(just(names), all_but(names, down: names)), ["rack"]) fails :undeclared(
    "rack"
  )
  expect shop().choose(just([]), ["card", "rack"]) fails :undeclared("rack")
}

test "a mode that can't do without what's leaving stays, and moves off the rest" {
  expect chosen(["db", "k1", "k2", "card"]) == "full: [replica k1 k3 invoice] at 5"
  expect chosen(["east"], down: ["k3"]) == "full: [replica k1 k2 card] at 5"
  expect chosen(["replica", "archive"], down: ["db", "k2", "k3"]) == "read-only: [replica] at 5"
  expect chosen(names) == chosen([])
}

test "a choice names the leaving providers that it keeps, in declared order" {
  expect chosen(["east"], down: ["k3"]) == "full: [replica k1 k2 card] at 5"
  expect store().choose(all_but(names, ["k3"]), ["east"])?.kept == ["k1"]
  expect chosen(["k2", "east"], down: ["k3"]) == "full: [replica k1 k2 card] at 5"
  expect store().choose(all_but(names, ["k3"]), ["k2", "east"])?.kept == ["k1", "k2"]
  expect store().choose(all_but(names, ["k3"]))?.kept == []
  expect store().choose(just(names), ["east"])?.kept == []
}

test "what's kept is the provider, and not what it stands in for or depends on" {
  policy = one_mode(
    ["power", "a", "b", "c", "d"],
    :any_of([:all_of([:only("a"), :only("b")]), :capability("c")]),
    [StandIn { provider: "d", replaces: "c", penalty: 1000 }],
    ["a", "b", "d"].map(capability => Dependency { capability, need: :only("power") }),
  )
  choice = policy.choose(just(["power", "a", "b", "d"]), ["power"])
  expect describe(choice) == "on: [d] at 1000"
  expect choice?.provider_for("c") == "d" and choice?.kept == ["d"]
}

// One mode and no dependencies, with a replica for db at the largest penalty.
fn with_dear_replica(need: Need) -> Policy {
  replica = StandIn { provider: "replica", replaces: "db", penalty: 0xffff_ffff }
  one_mode(names, need, [replica])
}

test "no penalty is too high a price for keeping off what's leaving" {
  policy =
    with_dear_replica(:any_of([:only("db"), :all_of(List.filled(1000, Need.capability("db")))]))
  expect policy.choose(just(names), ["db"])?.penalty == 1000 * 0xffff_ffff
}

test "of two ways that rely on what's leaving, the one that does in fewer places wins" {
  policy = with_dear_replica(:any_of([
    :all_of([:only("k1"), :only("k2")]),
    :all_of([:only("k3"), :capability("db")]),
  ]))
  expect describe(policy.choose(just(names), ["k1", "k2", "k3", "db"]))
    == "on: [k3 replica] at 4294967295"
}

test "a leaving capability that's kept in one place is its own provider in the others" {
  var parts: List<Need> = [:only("db"), :capability("db")]
  if each(false, true) { parts.reverse() }
  choice = with_dear_replica(:all_of(parts)).choose(just(names), ["db"])
  expect describe(choice) == "on: [db db] at 0"
  expect choice?.provider_for("db") == "db"
}

test "it isn't kept for a part that the mode can do without" {
  policy = with_dear_replica(:all_of([
    :any_of([:only("db"), :only("card")]),
    :capability("db"),
    :only("k1"),
  ]))
  expect describe(policy.choose(just(names), ["db", "k1"])) == "on: [card replica k1] at 4294967295"
}

// Spare can stand in for k1, but not in the quorum.
fn quorum_choice(draining: [Text], down: [Text] = []) -> modes.Choice? {
  members: List<Text> = ["k1", "k2", "k3", "spare"]
  keys = Need.at_least(2, [:only("k1"), :only("k2"), :only("k3")])
  policy = one_mode(members, :all_of([keys, :capability("k1")]), [
    StandIn { provider: "spare", replaces: "k1", penalty: 5 },
  ])
  policy.choose(just(members.filter(name => not down.has(name))), draining)
}

test "draining one more capability doesn't move traffic back onto a replaceable one" {
  (draining, kept): (List<Text>, List<Text>) =
    each((["k1"], []), (["k1", "k2"], ["k2"]), (["k1", "k2", "k3"], ["k2", "k3"]))
  choice = quorum_choice(draining)
  expect describe(choice) == "on: [k2 k3 spare] at 5"
  expect choice?.kept == kept and choice?.provider_for("k1") == "spare"
}

test "a capability is kept, and named once, if its stand-in is leaving or the quorum needs it" {
  no_spare = quorum_choice(["k1", "k2", "spare"])
  expect describe(no_spare) == "on: [k1 k3 k1] at 0" and no_spare?.kept == ["k1"]
  no_k3 = quorum_choice(["k1"], down: ["k3"])
  expect describe(no_k3) == "on: [k1 k2 k1] at 0" and no_k3?.kept == ["k1"]
}

test "of two replaceable members, the first is kept, even if that takes back more places" {
  members = Need.any_of([:only("k1"), :only("k2")])
  policy = one_mode(
    names,
    :all_of([members, :capability("k1"), :capability("k1"), :capability("k2")]),
    ["k1", "k2"].map(replaces => StandIn { provider: "k3", replaces, penalty: 1 }),
  )
  expect describe(policy.choose(just(names), ["k1", "k2"])) == "on: [k1 k1 k1 k3] at 1"
}

test "providers follow the order of the need, and what's kept the order of the names" {
  policy = one_mode(["b", "a"], :all_of([:any_of([:only("a"), :only("b")]), :only("b")]))
  health = just(["a", "b"])
  expect describe(policy.choose(health)) == "on: [a b] at 0"
  off_a = policy.choose(health, ["a"])
  expect describe(off_a) == "on: [b b] at 0" and off_a?.kept == []
  off_both = policy.choose(health, ["a", "b"])
  expect describe(off_both) == "on: [a b] at 0" and off_both?.kept == ["b", "a"]
}

test "a capability is replaceable even if the part that allows its stand-in isn't used" {
  (last, kept): (Need, Text) = each((:capability("k1"), "k2"), (:only("k1"), "k1"))
  members: List<Text> = ["k1", "k2", "card", "spare"]
  policy = one_mode(
    members,
    :all_of([:any_of([:only("k1"), :only("k2")]), :any_of([:only("card"), last])]),
    [StandIn { provider: "spare", replaces: "k1", penalty: 5 }],
  )
  choice = policy.choose(just(members), ["k1", "k2"])
  expect describe(choice) == "on: [{kept} card] at 0" and choice?.kept == [kept]
}

test "the mode never changes, and the providers are the model's" {
  var moved = 0, partly_moved = 0
  for seed in 0..2000 {
    for world in [
      model.layered_world(seed),
      model.world_of_ties(seed),
      model.world_of_quorums(seed),
    ] {
      policy = Policy(world.names, world.modes, world.stand_ins, world.dependencies)
      draining = model.random_draining(world, seed)
      (usual, steered) = (policy.choose(world.health), policy.choose(world.health, draining))
      expect steered?.mode == usual?.mode
      choice = steered else continue

      need = world.modes[choice.rank].need
      working = model.working(world, model.up_in(world))
      leaving = model.leaving(world, draining)
      staying = working.filter(name => not leaving.has(name))
      if model.providers(world, need, staying) is some(expected) {
        expect choice.providers == expected
        if choice != usual { moved += 1 }
      } else {
        expect choice.providers == model.providers_keeping(world, need, working, leaving)
        if choice != usual { partly_moved += 1 }
      }

      used = choice.providers.map(use => copy use.provider)
      expect choice.kept == world.names.filter(name => used.has(name) and leaving.has(name))
      left_up = model.up_in(world).filter(name => not draining.has(name))
      expect choice.kept.is_empty() == (model.rank_with(world, left_up) == choice.rank)

      // Order, repeats and names that don't work make no difference.
      expect policy.choose(world.health, working.filter(name => draining.has(name))) == choice
    }
  }

  expect moved > 300 and partly_moved > 30  // The worlds aren't all trivial.
}
