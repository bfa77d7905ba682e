// A slow, plain version of the spec, and small random policies to compare it on. It calls none of
// the package's code.
import modes { Blocked, Dependency, Health, Mode, Need, StandIn, Status, Use }
import random { Rng }

pub data World {
  names: List<Text>,
  modes: List<Mode>,
  stand_ins: List<StandIn>,
  health: Health,
  dependencies: List<Dependency> = [],
}

// There are few names, so needs often share them. Some groups are empty or ask for too many parts,
// and stand-ins may repeat, form cycles or replace themselves. The names are declared in an order
// that's neither the alphabet's nor the health's.
pub fn random_world(seed: Int) -> World {
  var rng = random.new(seed)
  names = List.filled_by(1 + rng.below(7), i => "c{i}")
  ranked = List.filled_by(1 + rng.below(4), i => {
    Mode { name: "m{i}", need: random_need(edit rng, names, 3) }
  })

  stand_ins = List.filled_by(rng.below(6), _ => StandIn {
    provider: names[rng.below(names.size)],
    replaces: names[rng.below(names.size)],
    penalty: u32(rng.below(4)),
  })

  var health = Health()
  tenths_up = rng.below(11)
  for name in names {
    if rng.below(10) < tenths_up {
      health[name] = :up
    } else if rng.below(3) > 0 {
      health[name] = if rng.below(2) == 0 { :down } else { :unknown }
    }
  }

  var declared = copy names
  rng.shuffle(edit declared)
  World { names: declared, modes: ranked, stand_ins, health }
}

// Many capabilities are down, and have several stand-ins at much the same penalty. So the providers
// often tie, which they seldom do in a random world.
pub fn world_of_ties(seed: Int) -> World {
  var world = random_world(seed), rng = random.new(seed)
  spares: List<Text> = ["spare 1", "spare 2", "spare 3"]
  for name in world.names {
    if rng.below(2) == 0 { world.health[name] = :down }
    for _ in 0..rng.below(4) {
      provider = spares[rng.below(spares.size)]
      world.stand_ins.push(StandIn { provider, replaces: name, penalty: u32(rng.below(3)) })
    }
  }

  for spare in spares {
    world.names.push(spare)
    world.health[spare] = if rng.below(5) == 0 { :down } else { :up }
  }

  rng.shuffle(edit world.names)
  rng.shuffle(edit world.stand_ins)
  world
}

// Everything is up, and the one mode has a quorum whose members it also needs where a stand-in
// would do. So which members a drain keeps often decides whether those stand-ins are used.
pub fn world_of_quorums(seed: Int) -> World {
  var world = world_of_ties(seed), rng = random.new(seed + 3)
  members = world.names.filter(name => name.starts_with("c"))
  quorum = Need.at_least(members.size - 1, members.map(name => Need.only(name)))
  world.modes = [Mode { name: "m", need: :all_of([quorum, random_need(edit rng, members, 2)]) }]
  for name in world.names { world.health[name] = :up }
  world
}

// A random world with dependencies, which may form circles.
pub fn tangled_world(seed: Int) -> World {
  var world = random_world(seed), rng = random.new(seed + 1)
  for _ in 0..rng.below(4) {
    world.dependencies.push(random_dependency(edit rng, world.names))
  }

  world
}

// One with as many dependencies as could be added, in some tries, without forming a circle.
pub fn layered_world(seed: Int) -> World {
  var world = random_world(seed), rng = random.new(seed + 1)
  for _ in 0..1 + rng.below(20) {
    world.dependencies.push(random_dependency(edit rng, world.names))
    if has_circle(world) { _ = world.dependencies.pop() }
  }

  world
}

// A few names to drain, which may repeat or be down.
pub fn random_draining(world: World, seed: Int) -> List<Text> {
  var rng = random.new(seed + 2)
  List.filled_by(1 + rng.below(3), _ => copy world.names[rng.below(world.names.size)])
}

fn random_dependency(edit rng: Rng, names: [Text]) -> Dependency {
  depth = rng.below(3)
  Dependency { capability: names[rng.below(names.size)], need: random_need(edit rng, names, depth) }
}

fn random_need(edit rng: Rng, names: [Text], depth: Int) -> Need {
  if rng.below(1 + 2 * depth) == 0 {
    name = names[rng.below(names.size)]
    return if rng.below(4) == 0 { :only(name) } else { :capability(name) }
  }

  size = if rng.below(20) == 0 { 0 } else { 1 + rng.below(4) }
  parts = List.filled_by(size, _ => random_need(edit rng, names, depth - 1))
  match rng.below(3) {
    0 => :all_of(parts)
    1 => :any_of(parts)
    else => :at_least(if rng.below(5) == 0 { rng.below(size + 2) } else { (size + 1) / 2 }, parts)
  }
}

pub fn up_in(world: World) -> List<Text> {
  world.names.filter(name => world.health.get(name) == :up)
}

// Returns what works if just these are reported up. No chain is longer than the list of names.
pub fn working(world: World, up: [Text]) -> List<Text> {
  var found = List<Text>()
  for _ in world.names {
    found = up.filter(name => needs_of(world, name).all(need => holds(world, need, found)))
  }

  found
}

// Returns what works now, but wouldn't if all of `draining` were down.
pub fn leaving(world: World, draining: [Text]) -> List<Text> {
  up = up_in(world)
  staying = working(world, up.filter(name => not draining.has(name)))
  working(world, up).filter(name => not staying.has(name))
}

fn needs_of(world: World, name: Str) -> List<Need> {
  world.dependencies.filter(each => each.capability == name).map(each => copy each.need)
}

pub fn depends_directly(world: World, name: Str, other: Str) -> Bool {
  relies_on(world, :all_of(needs_of(world, name)), other)
}

fn relies_on(world: World, need: Need, other: Str) -> Bool {
  match need {
    :only(_) | :capability(_) => holds(world, need, [other])
    :all_of(parts) | :any_of(parts) | :at_least(_, parts) =>
      parts.any(part => relies_on(world, part, other))
  }
}

// Whether any capabilities are left, once those that depend on none of the rest are taken away in
// turn.
pub fn has_circle(world: World) -> Bool {
  var left = copy world.names
  for _ in world.names {
    left = left.filter(name => left.any(other => depends_directly(world, name, other)))
  }

  not left.is_empty()
}

// Returns the rank of the best mode with just these capabilities up, or the number of modes.
pub fn rank_with(world: World, up: [Text]) -> Int {
  usable = working(world, up)
  for rank, mode in world.modes {
    if holds(world, mode.need, usable) { return rank }
  }

  world.modes.size
}

fn holds(world: World, need: Need, up: [Text]) -> Bool {
  match need {
    :only(name) => up.has(name)
    :capability(name) => up.has(name)
      or world.stand_ins.any(other => other.replaces == name and up.has(other.provider))
    :all_of(parts) => parts.count(part => holds(world, part, up)) == parts.size
    :any_of(parts) => parts.count(part => holds(world, part, up)) > 0
    :at_least(count, parts) => parts.count(part => holds(world, part, up)) >= count
  }
}

// Returns the lowest penalty of any way to meet a need, by trying every set of each group's parts.
pub fn lowest_penalty(world: World, need: Need, up: [Text]) -> Int? {
  (count, parts) = match need {
    :only(name) => return if up.has(name) { 0 } else { none }
    :capability(name) => {
      if up.has(name) { return 0 }
      usable = world.stand_ins.filter(other => other.replaces == name and up.has(other.provider))
      return usable.map(other => Int(other.penalty)).min()
    }
    :all_of(group) => (group.size, group)
    :any_of(group) => (1, group)
    :at_least(least, group) => (Int(least), group)
  }

  prices = parts.filter_map(part => lowest_penalty(world, part, up))
  subsets(prices).filter(picked => picked.size >= count).map(picked => picked.sum()).min()
}

// Returns the uses that meet a need, in the order that they're written. Of the ways that rely on
// `going` in the fewest places, then cost the least, and then use one of `replaceable` for itself
// in the fewest, it's the one whose parts and stand-ins are written first.
pub fn providers(
  world: World,
  need: Need,
  up: [Text],
  going: [Text] = [],
  replaceable: [Text] = [],
) -> List<Use>? {
  if not going.is_empty()
      and providers(world, need, up.filter(name => not going.has(name))) is some(uses) {
    return uses
  }

  (count, parts) = match need {
    :only(name) => return if up.has(name) { [itself(name)] } else { none }
    :capability(name) =>
      return [if up.has(name) { itself(name) } else { try spare(world, name, up) }]
    :all_of(group) => (group.size, group)
    :any_of(group) => (1, group)
    :at_least(least, group) => (Int(least), group)
  }

  plans = parts.filter_map(part => providers(world, part, up, going, replaceable))
  ways = subsets(List.filled_by(plans.size, at => at)).filter(picked => picked.size == count)
  best = try ways.min_by(picked => {
    uses = picked.flat_map(at => copy plans[at])
    unreplaced =
      uses.count(use => use == itself(use.capability) and replaceable.has(use.capability))
    (uses.count(use => going.has(use.provider)), cost(uses), unreplaced, picked[..])
  })

  best.flat_map(at => copy plans[at])
}

// Returns the uses for a need that can't do without what's leaving, as README.md words them.
pub fn providers_keeping(world: World, need: Need, up: [Text], going: [Text]) -> List<Use>? {
  staying = up.filter(name => not going.has(name))
  replaceable =
    going.filter(name => takes_stand_in(need, name) and spare(world, name, staying) is not none)
  uses = try providers(world, need, up, going, replaceable)
  uses.map(use => if uses.has(itself(use.capability)) { itself(use.capability) } else { copy use })
}

fn takes_stand_in(need: Need, name: Str) -> Bool {
  match need {
    :only(_) | :capability(_) => need == :capability(name)
    :all_of(parts) | :any_of(parts) | :at_least(_, parts) =>
      parts.any(part => takes_stand_in(part, name))
  }
}

fn itself(name: Str) -> Use { Use { capability: name, provider: name, penalty: 0 } }

fn spare(world: World, name: Str, up: [Text]) -> Use? {
  usable = world.stand_ins.filter(other => other.replaces == name and up.has(other.provider))
  first = try usable.first_where(one => usable.all(other => one.penalty <= other.penalty))
  Use { capability: name, provider: first.provider, penalty: first.penalty }
}

fn cost(plan: [Use]) -> Int { plan.sum(use => Int(use.penalty)) }

fn subsets<T: Copy + Owned>(items: [T]) -> List<List<T>> {
  var found: List<List<T>> = [[]]
  for item in items { found.append(found.map(subset => subset + [copy item])) }
  found
}

// Returns each repair's capabilities and rank. A set is a repair if its mode is better than
// today's, and than that of each of its proper subsets.
pub fn repairs(world: World, max_size: Int) -> List<(List<Text>, Int)> {
  up = up_in(world)
  var found = List<(List<Text>, Int)>()
  for set in subsets(world.names.filter(name => not up.has(name))) {
    rank = rank_with(world, up + set)
    if set.size > max_size or rank >= rank_with(world, up) { continue }
    if subsets(set).all(part => part == set or rank_with(world, up + part) > rank) {
      found.push((set, rank))
    }
  }

  found.sorted_by(((set, rank)) => (rank, set.size, positions(world, set)))
}

// Returns each failure's capabilities and rank. A set is a failure if losing it forces a drop, and
// losing any of its proper subsets doesn't.
pub fn failures(world: World, max_size: Int) -> List<(List<Text>, Int)> {
  current = rank_without(world, [])
  var found = List<(List<Text>, Int)>()
  for set in subsets(up_in(world)) {
    rank = rank_without(world, set)
    if set.size > max_size or rank <= current { continue }
    if subsets(set).all(part => part == set or rank_without(world, part) <= current) {
      found.push((set, rank))
    }
  }

  found.sorted_by(((set, rank)) => (set.size, -rank, positions(world, set)))
}

fn rank_without(world: World, lost: [Text]) -> Int {
  rank_with(world, up_in(world).filter(name => not lost.has(name)))
}

pub fn blocked(world: World) -> List<Blocked> {
  up = up_in(world)
  usable = working(world, up)
  up.filter(name => not usable.has(name)).map(capability => {
    reached = follow(world, :only(capability), usable)
    Blocked {
      capability,
      causes: world.names.filter(name => reached.has(name) and not up.has(name)),
    }
  })
}

// Returns each capability that a need leads to through unmet parts, once for each path.
fn follow(world: World, need: Need, usable: [Text]) -> List<Text> {
  if holds(world, need, usable) { return [] }
  match need {
    :only(name) => [copy name] + follow(world, :all_of(needs_of(world, name)), usable)
    :capability(_) => world.names
      .filter(other => relies_on(world, need, other))
      .flat_map(other => follow(world, :only(other), usable))
    :all_of(parts) | :any_of(parts) | :at_least(_, parts) =>
      parts.flat_map(part => follow(world, part, usable))
  }
}

// Where each of these names was declared.
fn positions(world: World, names: [Text]) -> List<Size> {
  names.filter_map(name => world.names.find(name))
}
