// Lists stay quick when several thresholds share a pool.
import modes { Repair }
import ./fleet { Fleet, at_least }

fn three_tiers(nodes_down: Size) -> Fleet {
  var made = Fleet {}
  nodes = made.pool("node", 1000)
  made.add_power(nodes)
  for count in [900, 750, 500] { made.add_mode(at_least(count, nodes)) }
  made.down.extend(nodes[..nodes_down])
  made
}

test "no tier can be repaired when 600 of 1,000 nodes are down" {
  expect three_tiers(600).repairs() == []
}

test "any one node repairs the last tier when 501 are down" {
  expect three_tiers(501).repairs()
    == List.filled_by(501, i => Repair { capabilities: ["node{i}"], mode: "m2", rank: 2 })
}

test "a threshold that no mode needs doesn't hold up the failures" {
  var made = Fleet {}
  nodes = made.pool("node", 1000)
  made.add_mode(at_least(501, nodes))
  made.depend("batch", at_least(750, nodes))
  expect made.failures() == []
}

test "a mode that can spare one of many services, which each have a threshold on one pool" {
  var made = Fleet {}
  (nodes, services) = (made.hosted("node", 1000, per_host: 2), made.pool("service", 16))
  for i, service in services { made.depend(service, at_least(994 - i, nodes[i..])) }
  made.add_mode(at_least(15, services))
  expect made.failures().size == 16 * 15 / 2
}

// Each pool is four hosts away from the nearest mode's threshold, so a list up to size 3 is just
// empty. The other thresholds are those of better or worse modes, or of capabilities that no mode
// needs.
test "no number of other thresholds on a pool holds up a list" {
  per_host = each(1, 2, 10)
  others = each(1, 12)
  are_modes = each(true, false)
  for is_outage in [true, false] {
    var made = Fleet {}
    nodes = made.hosted("node", 600, per_host)
    made.down.extend(List.filled_by(300 / per_host, i => "node host{i}"))
    nearest = if is_outage { 301 + 3 * per_host } else { 300 - 3 * per_host }
    counts =
      List.filled_by(others + 1, i => if is_outage { nearest + others - i } else { nearest - i })
    for count in counts {
      need = at_least(count, nodes)
      if are_modes or count == nearest {
        made.add_mode(need)
      } else {
        made.depend("job{count}", need)
      }
    }

    expect if is_outage { made.repairs() == [] } else { made.failures() == [] }
  }
}
