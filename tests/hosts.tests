// Short lists stay quick when the parts of one need share capabilities.
import modes { Failure, Need }
import ./fleet { Fleet, at_least }

// Returns four groups of services, two to a host.
fn four_groups(edit made: Fleet, size: Size) -> List<List<Text>> {
  List.filled_by(4, group => {
    (services, hosts) = (made.pool("g{group} service", size), made.pool("g{group} host", size / 2))
    for i, service in services { made.depend(service, :only(hosts[i / 2])) }
    services
  })
}

test "no three losses break all of four groups" {
  var made = Fleet {}
  groups = four_groups(edit made, 250)
  made.add_mode(:any_of(groups.map(services => at_least(250, services))))
  expect made.failures() == []
}

test "no three repairs restore a service in each of four groups" {
  var made = Fleet {}
  groups = four_groups(edit made, 300)
  made.add_mode(:all_of(groups.map(services => at_least(1, services))))
  made.down = made.names.filter(name => name.contains("host"))
  expect made.repairs() == []
}

test "398 of 400 nodes, and also all of them, fails with any one" {
  var made = Fleet {}
  nodes = made.pool("node", 400)
  made.add_mode(:all_of([at_least(398, nodes), :all_of(nodes.map(name => Need.only(name)))]))
  expect made.failures() == nodes.map(name => Failure { capabilities: [name], mode: none, rank: 1 })
}

test "a majority of 25 nodes, and also all of them, is listed up to any size" {
  var made = Fleet {}
  nodes = made.pool("node", 25)
  pairs = List.filled_by(each(0, 200), i => at_least(1, made.pool("pair {i} side ", 2)))
  made.add_mode(:all_of([at_least(13, nodes), at_least(25, nodes)] + pairs))
  expect made.failures(max_size: 25).size == 25 + pairs.size
}

// A fleet that's built for one of the lists: all up for its failures, or all down for its repairs.
// Its hosts are either dependencies, or written out in the mode's need.
data Trial { is_outage: Bool, has_dependencies: Bool, fleet: Fleet = Fleet {} }

fn each_trial() -> Trial {
  Trial { is_outage: each(false, true), has_dependencies: each(false, true) }
}

// A group that's broken, or repaired, once `count` of its parts are.
fn Trial.turned_by(self, count: Size, take parts: List<Need>) -> Need {
  :at_least(if @is_outage { count } else { parts.size - count + 1 }, parts)
}

fn Trial.changeable(edit self, prefix: Str, size: Size) -> List<Need> {
  names = @fleet.pool(prefix, size)
  if @is_outage { @fleet.down.extend(names) }
  names.map(name => Need.only(name))
}

// The services themselves are always up.
fn Trial.services(edit self, prefix: Str, per_host: Size) -> List<Need> {
  hosts = @changeable("{prefix} host", 400 / per_host)
  names = @fleet.pool(prefix, 400)
  List.filled_by(names.size, i => {
    host = hosts[i % hosts.size]
    if not @has_dependencies { return Need.all_of([:only(names[i]), host]) }
    @fleet.depend(names[i], host)
    :only(names[i])
  })
}

fn Trial.sets(edit self, need: Need) -> List<List<Text>> {
  @fleet.add_mode(need)
  if @is_outage {
    return @fleet.repairs().map(repair => copy repair.capabilities)
  }

  @fleet.failures().map(failure => copy failure.capabilities)
}

test "groups that would take four hosts in all are ruled out, however they share their own" {
  var trial = each_trial()
  per_host = each(2, 10)
  (groups, turned, hosts_each) = each((4, 4, 1), (7, 4, 1), (2, 2, 2))
  parts = List.filled_by(groups, group => {
    services = trial.services("g{group}-", per_host)
    trial.turned_by((hosts_each - 1) * per_host + 1, services)
  })

  expect trial.sets(trial.turned_by(turned, parts)) == []
}

test "a few capabilities that several groups share don't hide that" {
  var trial = each_trial()
  dns = trial.changeable("dns", 2)
  links = trial.changeable("link", 2)
  parts = List.filled_by(5, group => {
    own = trial.services("g{group}-", per_host: 10)
    linked = if group < 2 { copy links } else { [] }
    trial.turned_by(1, own + [trial.turned_by(2, dns)] + linked)
  })

  expect trial.sets(trial.turned_by(5, parts)) == [["dns0", "dns1"]]
}

test "a part that's out of reach isn't tried again with each way to turn an easy one" {
  var trial = each_trial()
  easy = trial.turned_by(1, trial.services("service", per_host: 10))
  hosts = trial.changeable("host", 150)
  shards = List.filled_by(300, i => {
    trial.turned_by(2, [copy hosts[i % 150], copy hosts[(i + 1 + 4 * (i / 150)) % 150]])
  })

  expect trial.sets(trial.turned_by(2, [easy, trial.turned_by(4, shards)])) == []
}

test "several thresholds in one need are ruled out if each would take four hosts" {
  var trial = each_trial()
  per_host = each(1, 2)
  services = trial.services("service", per_host)
  parts = List.filled_by(5, i => trial.turned_by(3 * per_host + 1, services[i..]))
  expect trial.sets(trial.turned_by(each(1, 3, 5), parts)) == []
}

test "the sets of a far threshold aren't tried when a nearer one covers them" {
  var trial = each_trial()
  services = trial.services("service", per_host: 2)
  counts = each([1, 3], [3, 1])
  parts = counts.map(count => trial.turned_by(count, services))
  expect trial.sets(trial.turned_by(1, parts)).size == if trial.is_outage { 200 } else { 600 }
}
