// Times large policies of the shapes that real ones take, and checks how many sets each one has.
// A search that tried every set of these sizes would never finish.
import modes { Need }
import ../tests/fleet { Fleet }
import ../tests/helpers { just }

type WrongCount { title: Text, found: Int, expected: Int }

WrongCount is Shown {
  fn text(self) -> Text { "{@title}: found {@found} sets, and expected {@expected}" }
}

// A policy whose modes rely on dependencies is searched in another way. So each case is checked
// again with everything depending on the power, which is one more failure.
fn check(title: Str, made: Fleet, max_size: Size, failures: Int, repairs: Int) {
  count_sets(title, made, max_size, failures, repairs)
  var powered = copy made
  powered.add_power(made.names.keys())
  count_sets("{title}, on one power supply", powered, max_size, failures + 1, repairs)
}

// Counts the failures when everything is up, and the repairs when nothing is but any power.
fn count_sets(title: Str, made: Fleet, max_size: Size, failures: Int, repairs: Int) {
  (policy, all_up) = (made.policy(), made.health())
  outage = just(made.names.keys().filter(name => name == "power"))
  start = Clock.monotonic()
  compare(title, policy.failures(all_up, max_size).size, failures)
  compare(title, policy.repairs(outage, max_size).size, repairs)
  Console.print("{(Clock.monotonic() - start).ms()} ms: {title}, up to size {max_size}")
}

fn compare(title: Str, found: Int, expected: Int) {
  if found != expected { fail WrongCount { title, found, expected } }
}

fn services() {
  title = "1,000 services, each with a stand-in"
  var made = Fleet {}
  parts = made.capabilities("service", 1000)
  for i in 0..1000 { made.stand_in("backup{i}", "service{i}") }
  made.add_mode(:all_of(parts))
  check(title, made, 10, failures: 1000, repairs: 0)
}

fn large_quorum() {
  title = "501 of 1,000"
  var made = Fleet {}
  parts = made.capabilities("node", 1000)
  made.add_mode(:at_least(501, parts))
  check(title, made, 10, failures: 0, repairs: 0)
}

fn tight_quorum() {
  title = "98 of 100"
  var made = Fleet {}
  parts = made.capabilities("node", 100)
  made.add_mode(:at_least(98, parts))
  check(title, made, 10, failures: 161_700, repairs: 0)
}

fn shared_spare() {
  title = "100 of 200, with a spare for them all"
  var made = Fleet {}
  parts = made.capabilities("node", 200)
  for i in 0..200 { made.stand_in("spare", "node{i}") }
  made.add_mode(:at_least(100, parts))
  check(title, made, 10, failures: 0, repairs: 1)
}

fn shared_fallback() {
  title = "100 of 200, with a fallback that takes two things"
  var made = Fleet {}
  fallback = Need.all_of(made.capabilities("cloud", 2))
  parts = made.capabilities("node", 200).map(node => Need.any_of([node, fallback]))
  made.add_mode(:at_least(100, parts))
  check(title, made, 10, failures: 0, repairs: 1)
}

fn regions() {
  title = "any of 8 regions, with 100 services each and 5 in common"
  var made = Fleet {}
  parts = List.filled_by(
    8,
    i => Need.all_of(made.capabilities("r{i}-", 100) + made.capabilities("global", 5)),
  )
  made.add_mode(:any_of(parts))
  check(title, made, 7, failures: 5, repairs: 0)
}

fn redundant_dns() {
  title = "any of 8 regions, which share a DNS that has a stand-in"
  var made = Fleet {}
  parts = List.filled_by(8, i => {
    network = Need.all_of(made.capabilities("n{i}-", 50) + [made.capability("dns")])
    Need.all_of([:all_of(made.capabilities("r{i}-", 50)), network])
  })

  made.stand_in("other dns", "dns")
  made.add_mode(:any_of(parts))
  check(title, made, 7, failures: 1, repairs: 0)
}

fn shared_backups() {
  title = "either of 2 regions, whose 100 services share their stand-ins"
  var made = Fleet {}
  parts = List.filled_by(2, i => Need.all_of(made.capabilities("r{i}-", 100)))
  for region in 0..2 {
    for i in 0..100 { made.stand_in("backup{i}", "r{region}-{i}") }
  }

  made.add_mode(:any_of(parts))
  check(title, made, 6, failures: 10_000, repairs: 0)
}

fn ring() {
  title = "a ring of 300 shards, each on 3 neighboring nodes"
  var made = Fleet {}
  nodes = made.capabilities("node", 300)
  shards = List.filled_by(300, i => Need.any_of(List.filled_by(3, j => copy nodes[(i + j) % 300])))
  made.add_mode(:all_of(shards))
  check(title, made, 10, failures: 300, repairs: 0)
}

fn deep() {
  title = "needs nested 1,000 deep"
  var made = Fleet {}
  var need = made.capability("core")
  for i in 0..500 {
    need = :any_of([:all_of([need, made.capability("a{i}")]), made.capability("b{i}")])
  }

  made.add_mode(need)
  check(title, made, 10, failures: 9, repairs: 10)
}

// Each call has to fit on the stack for the deepest need that a policy accepts.
fn deepest() {
  title = "needs nested 20,000 deep"
  var made = Fleet {}
  var need = made.capability("core")
  for _ in 0..10_000 {
    need = :any_of([:all_of([need, made.capability("a")]), made.capability("b")])
  }

  made.add_mode(need)
  check(title, made, 2, failures: 2, repairs: 2)
  policy = made.policy()
  all_but_b = just(["core", "a"])
  compare(title, policy.choose(all_but_b)?.providers.size else 0, 10_001)
  compare(title, policy.choose(all_but_b, ["core"])?.providers.size else 0, 10_001)
}

fn deepest_dependency() {
  title = "a dependency nested 20,000 deep"
  var made = Fleet {}
  var need = made.capability("core")
  for _ in 0..10_000 {
    need = :any_of([:all_of([need, made.capability("a")]), made.capability("b")])
  }

  service = made.capability("service")
  made.depend("service", need)
  made.add_mode(service)
  count_sets(title, made, 3, failures: 3, repairs: 2)
}

fn chain() {
  title = "a chain of 10,000 dependencies"
  var made = Fleet {}
  links = made.capabilities("link", 10_001)
  for i in 0..10_000 { made.depend("link{i}", links[i + 1]) }
  made.add_mode(links[0])
  count_sets(title, made, 3, failures: 10_001, repairs: 0)
}

fn hosted_quorum() {
  title = "501 of 1,000, on 50 hosts in 5 zones"
  var made = Fleet {}
  nodes = made.capabilities("node", 1000)
  (hosts, zones) = (made.capabilities("host", 50), made.capabilities("zone", 5))
  for i in 0..1000 { made.depend("node{i}", hosts[i % 50]) }
  for i in 0..50 { made.depend("host{i}", zones[i % 5]) }
  made.add_mode(:at_least(501, nodes))
  count_sets(title, made, 6, failures: 10, repairs: 0)
}

// Each capability depends on `needed` of the layer below, and the mode needs one that's in the top
// layer.
fn layers(depth: Size, width: Size, needed: Size, failures: Int) {
  title = "{depth} layers, each on {needed} of {width}"
  var made = Fleet {}
  var below = made.capabilities("0-", width)
  for level in 1..depth {
    for i in 0..width { made.depend("{level}-{i}", :at_least(needed, copy below)) }
    below = made.capabilities("{level}-", width)
  }

  made.add_mode(below[0])
  count_sets(title, made, 10, failures, repairs: 0)
}

fn main() {
  services()
  tight_quorum()
  deep()
  deepest()
  large_quorum()
  shared_spare()
  shared_fallback()
  regions()
  redundant_dns()
  shared_backups()
  ring()
  deepest_dependency()
  chain()
  hosted_quorum()
  layers(1000, 2, needed: 1, failures: 1000)
  layers(1000, 2, needed: 2, failures: 1999)
  layers(100, 3, needed: 2, failures: 298)
  layers(40, 20, needed: 1, failures: 1)
  layers(40, 20, needed: 10, failures: 1)
}
