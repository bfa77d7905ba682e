// Builds large policies, and asks for their lists under a limit on the time.
import modes { Dependency, Failure, Health, Mode, Need, Policy, Repair, StandIn }
import ./helpers { all_but, in_time }

// Everything is reported up but what's in `down`.
pub data Fleet {
  names: Set<Text> = Set(),
  modes: List<Mode> = [],
  stand_ins: List<StandIn> = [],
  dependencies: List<Dependency> = [],
  down: Set<Text> = Set(),
}

pub fn Fleet.pool(edit self, prefix: Str, size: Size) -> List<Text> {
  members = List.filled_by(size, i => "{prefix}{i}")
  @names.extend(members)
  members
}

// Declares a capability, and returns a need for it or a stand-in.
pub fn Fleet.capability(edit self, name: Str) -> Need {
  @names.add(name)
  :capability(name)
}

pub fn Fleet.capabilities(edit self, prefix: Str, size: Size) -> List<Need> {
  @pool(prefix, size).map(name => Need.capability(name))
}

pub fn Fleet.stand_in(edit self, provider: Str, replaces: Str) {
  @names.add(provider)
  @stand_ins.push(StandIn { provider, replaces, penalty: 1 })
}

pub fn Fleet.depend(edit self, capability: Str, need: Need) {
  @names.add(capability)
  @dependencies.push(Dependency { capability, need })
}

// Returns a pool whose members are dealt out to its own hosts, and depend on them.
pub fn Fleet.hosted(edit self, prefix: Str, size: Size, per_host: Size) -> List<Text> {
  (members, hosts) = (@pool(prefix, size), @pool("{prefix} host", size / per_host))
  for i, member in members { @depend(member, :only(hosts[i % hosts.size])) }
  members
}

pub fn Fleet.add_power(edit self, members: [Text]) {
  @names.add("power")
  for member in members { @depend(member, :only("power")) }
}

pub fn Fleet.add_mode(edit self, need: Need) { @modes.push(Mode { name: "m{@modes.size}", need }) }

pub fn at_least(count: Size, members: [Text]) -> Need {
  :at_least(count, members.map(name => Need.only(name)))
}

pub fn Fleet.policy(self) -> Policy { Policy(@names.keys(), @modes, @stand_ins, @dependencies) }

pub fn Fleet.health(self) -> Health { all_but(@names.keys(), @down.keys()) }

pub fn Fleet.failures(self, max_size: Size = 3, time: Duration = 2s) -> List<Failure> {
  (policy, health) = (@policy(), @health())
  in_time(time, () => policy.failures(health, max_size))
}

pub fn Fleet.repairs(self, max_size: Size = 3, time: Duration = 2s) -> List<Repair> {
  (policy, health) = (@policy(), @health())
  in_time(time, () => policy.repairs(health, max_size))
}
