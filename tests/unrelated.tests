// What no mode relies on doesn't slow a list down.
import ./fleet { Fleet, at_least }

test "10,000 unrelated services don't hold up a quorum's 161,700 failures" {
  set_time_limit(120s)
  var made = Fleet {}
  made.add_mode(at_least(98, made.pool("node", 100)))
  _ = made.hosted("service", 10_000, per_host: 10)
  found = made.failures(time: 5s)
  expect found.size == 161_700
  expect found.all(failure => failure.capabilities.size == 3 and failure.mode is none)
}

type Extra = hosted_services | chain | users_of_the_pool | idle_capabilities

fn add_extra(edit made: Fleet, extra: Extra, size: Size) {
  others = made.pool("other", size)
  match extra {
    :hosted_services => _ = made.hosted("other", size, per_host: 10)
    :chain => for i in 1..size { made.depend(others[i], :only(others[i - 1])) }
    :users_of_the_pool => for i, other in others { made.depend(other, :only("node{i % 30}")) }
    :idle_capabilities => made.depend(others[0], :only(others[1]))
  }
}

// Each list has 4,060 sets, so there's no time for a pass over the extras for each.
test "nothing that the modes don't rely on holds up a list, or changes it" {
  extra = each(Extra.all)
  has_power = each(false, true)
  var alone = Fleet {}, crowded = Fleet {}
  add_extra(edit crowded, extra, 30_000)
  add_quorum(edit alone, has_power)
  add_quorum(edit crowded, has_power)
  expect crowded.failures(time: 500ms) == alone.failures()

  alone.down = Set.of(alone.pool("node", 30))
  crowded.down = alone.down
  expect crowded.repairs(time: 500ms) == alone.repairs()
}

fn add_quorum(edit made: Fleet, has_power: Bool) {
  nodes = made.pool("node", 30)
  for count in [28, 3] { made.add_mode(at_least(count, nodes)) }
  if has_power { made.add_power(nodes) }
}

test "one unrelated dependency doesn't make a list work out all of a wide any-of" {
  var made = Fleet {}
  made.add_mode(:all_of([
    at_least(28, made.pool("node", 30)),
    at_least(1, made.pool("mirror", 30_000)),
  ]))
  add_extra(edit made, :idle_capabilities, 2)
  expect made.failures(time: 500ms).size == 4060
}
