// Times large policies of the shapes that real ones take, and checks how many sets each one has.
// A search that tried every set of these sizes would never finish.
import modes { Health, Mode, Need, Policy, StandIn }

type Case { title: Text, names: Set<Text> = Set(), stand_ins: List<StandIn> = [] }

fn Case.capability(edit self, name: Str) -> Need {
  @names.add(name)
  :capability(name)
}

fn Case.pool(edit self, prefix: Str, size: Size) -> List<Need> {
  List.filled_by(size, i => @capability("{prefix}{i}"))
}

fn Case.stand_in(edit self, provider: Str, replaces: Str) {
  @names.add(provider)
  @stand_ins.push(StandIn { provider, replaces, penalty: 1 })
}

type WrongCount { title: Text, found: Int, expected: Int }

WrongCount is Shown {
  fn text(self) -> Text { "{@title}: found {@found} sets, and expected {@expected}" }
}

// Counts the failures when everything is up, and the repairs when nothing is.
fn Case.check(self, need: Need, max_size: Size, failures: Int?, repairs: Int?) {
  policy = Policy(@names.keys(), [Mode { name: "on", need }], @stand_ins)
  all_up = Map.of(@names.keys(), name => (copy name, modes.Status.up))
  start = Clock.monotonic()
  if failures is some(expected) { @compare(policy.failures(all_up, max_size).size, expected) }
  if repairs is some(expected) { @compare(policy.repairs(Health(), max_size).size, expected) }
  Console.print("{(Clock.monotonic() - start).ms()} ms: {@title}, up to size {max_size}")
}

fn Case.compare(self, found: Int, expected: Int) {
  if found != expected { fail WrongCount { title: @title, found, expected } }
}

fn services() {
  var case = Case { title: "1,000 services, each with a stand-in" }
  parts = case.pool("service", 1000)
  for i in 0..1000 { case.stand_in("backup{i}", "service{i}") }
  case.check(:all_of(parts), 10, failures: 1000, repairs: 0)
}

fn large_quorum() {
  var case = Case { title: "501 of 1,000" }
  parts = case.pool("node", 1000)
  case.check(:at_least(501, parts), 10, failures: 0, repairs: 0)
}

fn tight_quorum() {
  var case = Case { title: "98 of 100" }
  parts = case.pool("node", 100)
  case.check(:at_least(98, parts), 10, failures: 161_700, repairs: 0)
}

fn shared_spare() {
  var case = Case { title: "100 of 200, with a spare for them all" }
  parts = case.pool("node", 200)
  for i in 0..200 { case.stand_in("spare", "node{i}") }
  case.check(:at_least(100, parts), 10, failures: 0, repairs: 1)
}

fn shared_fallback() {
  var case = Case { title: "100 of 200, with a fallback that takes two things" }
  fallback = Need.all_of(case.pool("cloud", 2))
  parts = case.pool("node", 200).map(node => Need.any_of([node, fallback]))
  case.check(:at_least(100, parts), 10, failures: 0, repairs: 1)
}

fn regions() {
  var case = Case { title: "any of 8 regions, with 100 services each and 5 in common" }
  parts = List.filled_by(8, i => Need.all_of(case.pool("r{i}-", 100) + case.pool("global", 5)))
  case.check(:any_of(parts), 7, failures: 5, repairs: 0)
}

fn redundant_dns() {
  var case = Case { title: "any of 8 regions, which share a DNS that has a stand-in" }
  parts = List.filled_by(8, i => {
    network = Need.all_of(case.pool("n{i}-", 50) + [case.capability("dns")])
    Need.all_of([:all_of(case.pool("r{i}-", 50)), network])
  })

  case.stand_in("other dns", "dns")
  case.check(:any_of(parts), 7, failures: 1, repairs: 0)
}

fn shared_backups() {
  var case = Case { title: "either of 2 regions, whose 100 services share their stand-ins" }
  parts = List.filled_by(2, i => Need.all_of(case.pool("r{i}-", 100)))
  for region in 0..2 {
    for i in 0..100 { case.stand_in("backup{i}", "r{region}-{i}") }
  }

  case.check(:any_of(parts), 6, failures: 10_000, repairs: 0)
}

fn ring() {
  var case = Case { title: "a ring of 300 shards, each on 3 neighboring nodes" }
  nodes = case.pool("node", 300)
  shards = List.filled_by(300, i => Need.any_of(List.filled_by(3, j => copy nodes[(i + j) % 300])))
  case.check(:all_of(shards), 10, failures: 300, repairs: 0)
}

fn deep() {
  var case = Case { title: "needs nested 1,000 deep" }
  var need = case.capability("core")
  for i in 0..500 {
    need = :any_of([:all_of([need, case.capability("a{i}")]), case.capability("b{i}")])
  }

  case.check(need, 10, failures: 9, repairs: 10)
}

// Each call has to fit on the stack for the deepest need that a policy accepts.
fn deepest() {
  var case = Case { title: "needs nested 20,000 deep" }
  var need = case.capability("core")
  for _ in 0..10_000 {
    need = :any_of([:all_of([need, case.capability("a")]), case.capability("b")])
  }

  case.check(need, 2, failures: 2, repairs: 2)
  policy = Policy(case.names.keys(), [Mode { name: "on", need }])
  all_but_b = Map.of(["core", "a"], name => (Text(name), modes.Status.up))
  case.compare(policy.choose(all_but_b)?.providers.size else 0, 10_001)
}

fn main() {
  services()
  tight_quorum()
  deep()
  deepest()
  large_quorum()
  shared_spare()
  shared_fallback()
  regions()
  redundant_dns()
  shared_backups()
  ring()
}
