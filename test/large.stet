// Times large policies of the shapes that real ones take, and checks how many sets each one has.
// A search that tried every set of these sizes would never finish.
import modes { Dependency, Health, Mode, Need, Policy, StandIn }

type Case {
  title: Text,
  names: Set<Text> = Set(),
  stand_ins: List<StandIn> = [],
  dependencies: List<Dependency> = [],
  outage: Health = Health(),
}

fn Case.capability(edit self, name: Str) -> Need {
  @names.add(name)
  :capability(name)
}

fn Case.pool(edit self, prefix: Str, size: Size) -> List<Need> {
  List.filled_by(size, i => @capability("{prefix}{i}"))
}

fn Case.stand_in(edit self, provider: Str, replaces: Str) {
  @names.add(provider)
  @stand_ins.push(StandIn { provider, replaces, penalty: 1 })
}

fn Case.depend(edit self, capability: Str, need: Need) {
  @dependencies.push(Dependency { capability, need })
}

type WrongCount { title: Text, found: Int, expected: Int }

WrongCount is Shown {
  fn text(self) -> Text { "{@title}: found {@found} sets, and expected {@expected}" }
}

// A policy with dependencies has a search of its own. So each case is checked again with everything
// depending on the power, which is one more failure.
fn Case.check(self, need: Need, max_size: Size, failures: Int, repairs: Int) {
  @count_sets(need, max_size, failures, repairs)
  var powered = Case { ..self, title: "{@title}, on one power supply" }
  power = powered.capability("power")
  powered.outage["power"] = :up
  for name in @names { powered.depend(name, power) }
  powered.count_sets(need, max_size, failures + 1, repairs)
}

// Counts the failures when everything is up, and the repairs in the outage.
fn Case.count_sets(self, need: Need, max_size: Size, failures: Int, repairs: Int) {
  policy = Policy(@names.keys(), [Mode { name: "on", need }], @stand_ins, @dependencies)
  all_up = Map.of(@names.keys(), name => (copy name, modes.Status.up))
  start = Clock.monotonic()
  @compare(policy.failures(all_up, max_size).size, failures)
  @compare(policy.repairs(@outage, max_size).size, repairs)
  Console.print("{(Clock.monotonic() - start).ms()} ms: {@title}, up to size {max_size}")
}

fn Case.compare(self, found: Int, expected: Int) {
  if found != expected { fail WrongCount { title: @title, found, expected } }
}

fn services() {
  var case = Case { title: "1,000 services, each with a stand-in" }
  parts = case.pool("service", 1000)
  for i in 0..1000 { case.stand_in("backup{i}", "service{i}") }
  case.check(:all_of(parts), 10, failures: 1000, repairs: 0)
}

fn large_quorum() {
  var case = Case { title: "501 of 1,000" }
  parts = case.pool("node", 1000)
  case.check(:at_least(501, parts), 10, failures: 0, repairs: 0)
}

fn tight_quorum() {
  var case = Case { title: "98 of 100" }
  parts = case.pool("node", 100)
  case.check(:at_least(98, parts), 10, failures: 161_700, repairs: 0)
}

fn shared_spare() {
  var case = Case { title: "100 of 200, with a spare for them all" }
  parts = case.pool("node", 200)
  for i in 0..200 { case.stand_in("spare", "node{i}") }
  case.check(:at_least(100, parts), 10, failures: 0, repairs: 1)
}

fn shared_fallback() {
  var case = Case { title: "100 of 200, with a fallback that takes two things" }
  fallback = Need.all_of(case.pool("cloud", 2))
  parts = case.pool("node", 200).map(node => Need.any_of([node, fallback]))
  case.check(:at_least(100, parts), 10, failures: 0, repairs: 1)
}

fn regions() {
  var case = Case { title: "any of 8 regions, with 100 services each and 5 in common" }
  parts = List.filled_by(8, i => Need.all_of(case.pool("r{i}-", 100) + case.pool("global", 5)))
  case.check(:any_of(parts), 7, failures: 5, repairs: 0)
}

fn redundant_dns() {
  var case = Case { title: "any of 8 regions, which share a DNS that has a stand-in" }
  parts = List.filled_by(8, i => {
    network = Need.all_of(case.pool("n{i}-", 50) + [case.capability("dns")])
    Need.all_of([:all_of(case.pool("r{i}-", 50)), network])
  })

  case.stand_in("other dns", "dns")
  case.check(:any_of(parts), 7, failures: 1, repairs: 0)
}

fn shared_backups() {
  var case = Case { title: "either of 2 regions, whose 100 services share their stand-ins" }
  parts = List.filled_by(2, i => Need.all_of(case.pool("r{i}-", 100)))
  for region in 0..2 {
    for i in 0..100 { case.stand_in("backup{i}", "r{region}-{i}") }
  }

  case.check(:any_of(parts), 6, failures: 10_000, repairs: 0)
}

fn ring() {
  var case = Case { title: "a ring of 300 shards, each on 3 neighboring nodes" }
  nodes = case.pool("node", 300)
  shards = List.filled_by(300, i => Need.any_of(List.filled_by(3, j => copy nodes[(i + j) % 300])))
  case.check(:all_of(shards), 10, failures: 300, repairs: 0)
}

fn deep() {
  var case = Case { title: "needs nested 1,000 deep" }
  var need = case.capability("core")
  for i in 0..500 {
    need = :any_of([:all_of([need, case.capability("a{i}")]), case.capability("b{i}")])
  }

  case.check(need, 10, failures: 9, repairs: 10)
}

// Each call has to fit on the stack for the deepest need that a policy accepts.
fn deepest() {
  var case = Case { title: "needs nested 20,000 deep" }
  var need = case.capability("core")
  for _ in 0..10_000 {
    need = :any_of([:all_of([need, case.capability("a")]), case.capability("b")])
  }

  case.check(need, 2, failures: 2, repairs: 2)
  policy = Policy(case.names.keys(), [Mode { name: "on", need }])
  all_but_b = Map.of(["core", "a"], name => (Text(name), modes.Status.up))
  case.compare(policy.choose(all_but_b)?.providers.size else 0, 10_001)
  case.compare(policy.choose(all_but_b, ["core"])?.providers.size else 0, 10_001)
}

fn deepest_dependency() {
  var case = Case { title: "a dependency nested 20,000 deep" }
  var need = case.capability("core")
  for _ in 0..10_000 {
    need = :any_of([:all_of([need, case.capability("a")]), case.capability("b")])
  }

  service = case.capability("service")
  case.depend("service", need)
  case.count_sets(service, 3, failures: 3, repairs: 2)
}

fn chain() {
  var case = Case { title: "a chain of 10,000 dependencies" }
  links = case.pool("link", 10_001)
  for i in 0..10_000 { case.depend("link{i}", links[i + 1]) }
  case.count_sets(links[0], 3, failures: 10_001, repairs: 0)
}

fn hosted_quorum() {
  var case = Case { title: "501 of 1,000, on 50 hosts in 5 zones" }
  (nodes, hosts, zones) = (case.pool("node", 1000), case.pool("host", 50), case.pool("zone", 5))
  for i in 0..1000 { case.depend("node{i}", hosts[i % 50]) }
  for i in 0..50 { case.depend("host{i}", zones[i % 5]) }
  case.count_sets(:at_least(501, nodes), 6, failures: 10, repairs: 0)
}

// Each capability depends on `needed` of the layer below, and the mode needs one that's in the top
// layer.
fn layers(depth: Size, width: Size, needed: Size, failures: Int) {
  var case = Case { title: "{depth} layers, each on {needed} of {width}" }
  var below = case.pool("0-", width)
  for level in 1..depth {
    for i in 0..width { case.depend("{level}-{i}", :at_least(needed, copy below)) }
    below = case.pool("{level}-", width)
  }

  case.count_sets(below[0], 10, failures, repairs: 0)
}

fn main() {
  services()
  tight_quorum()
  deep()
  deepest()
  large_quorum()
  shared_spare()
  shared_fallback()
  regions()
  redundant_dns()
  shared_backups()
  ring()
  deepest_dependency()
  chain()
  hosted_quorum()
  layers(1000, 2, needed: 1, failures: 1000)
  layers(1000, 2, needed: 2, failures: 1999)
  layers(100, 3, needed: 2, failures: 298)
  layers(40, 20, needed: 1, failures: 1)
  layers(40, 20, needed: 10, failures: 1)
}
