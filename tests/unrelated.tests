// What no mode relies on doesn't slow a list down.
import ./fleet { Fleet, at_least }

test "10,000 unrelated services don't hold up a quorum's 161,700 failures" {
  set_time_limit(120s)
  var made = Fleet {}
  made.add_mode(at_least(98, made.pool("node", 100)))
  _ = made.hosted("service", 10_000, per_host: 10)
  found = made.failures(time: 5s)
  expect found.size == 161_700
  expect found.all(failure => failure.capabilities.size == 3 and failure.mode is none)
}
