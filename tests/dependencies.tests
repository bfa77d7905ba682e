import modes { Dependency, Health, Mode, Policy }
import ./model
import ./zones { all_but, zones }

fn chosen(health: Health) -> Text {
  choice = zones().choose(health) else panic("offline needs nothing")
  "{choice.mode} on [{choice.providers.map(use => copy use.provider).join(" ")}] at {choice.penalty}"
}

test "whatever meets a dependency adds no provider and no penalty" {
  expect chosen(all_but([])) == "full on [db payments] at 0"
  expect chosen(all_but(["dns1"])) == "full on [db payments] at 0"
}

test "a capability that's up but doesn't work gives way to a stand-in that does" {
  expect chosen(all_but(["east"])) == "read-only on [replica] at 5"
  expect chosen(all_but(["east", "west"])) == "offline on [] at 0"
}

test "a capability needs all of its dependencies" {
  expect chosen(all_but(["dns1", "dns2", "west"])) == "read-only on [db] at 0"
}

test "a stand-in that depends on what it replaces goes down with it" {
  policy = zones([Dependency { capability: "replica", need: :only("db") }])
  expect policy.choose(all_but(["db"]))?.mode == "offline"
}

fn policy_of(world: model.World) -> Policy {
  Policy(world.names, world.modes, world.stand_ins, world.dependencies)
}

test "the mode and the providers are the model's" {
  var held_back = 0
  for seed in 0..2000 {
    world = model.layered_world(seed)
    up = model.up_in(world)
    working = model.working(world, up)
    choice = policy_of(world).choose(world.health)
    expect choice?.mode == world.modes.get(model.rank_with(world, up))?.name
    if choice is some(made) {
      expect made.providers == model.providers(world, world.modes[made.rank].need, working)
      expect made.penalty == model.lowest_penalty(world, world.modes[made.rank].need, working)
    }

    if working != up { held_back += 1 }
  }

  expect held_back > 300  // The worlds aren't all trivial.
}
