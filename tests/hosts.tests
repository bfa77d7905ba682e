// Short lists stay quick when the parts of one need share capabilities.
import modes { Failure, Need }
import ./fleet { Fleet, at_least }

// Returns four groups of services, two to a host.
fn four_groups(edit made: Fleet, size: Size) -> List<List<Text>> {
  List.filled_by(4, group => {
    (services, hosts) = (made.pool("g{group} service", size), made.pool("g{group} host", size / 2))
    for i, service in services { made.depend(service, :only(hosts[i / 2])) }
    services
  })
}

test "no three losses break all of four groups" {
  var made = Fleet {}
  groups = four_groups(edit made, 250)
  made.add_mode(:any_of(groups.map(services => at_least(250, services))))
  expect made.failures() == []
}

test "no three repairs restore a service in each of four groups" {
  var made = Fleet {}
  groups = four_groups(edit made, 300)
  made.add_mode(:all_of(groups.map(services => at_least(1, services))))
  made.down = made.names.filter(name => name.contains("host"))
  expect made.repairs() == []
}

test "398 of 400 nodes, and also all of them, fails with any one" {
  var made = Fleet {}
  nodes = made.pool("node", 400)
  made.add_mode(:all_of([at_least(398, nodes), :all_of(nodes.map(name => Need.only(name)))]))
  expect made.failures() == nodes.map(name => Failure { capabilities: [name], mode: none, rank: 1 })
}
