// Lists stay quick when several thresholds share a pool.
import modes { Repair }
import ./fleet { Fleet, at_least }

fn three_tiers(nodes_down: Size) -> Fleet {
  var made = Fleet {}
  nodes = made.pool("node", 1000)
  made.add_power(nodes)
  for count in [900, 750, 500] { made.add_mode(at_least(count, nodes)) }
  made.down.extend(nodes[..nodes_down])
  made
}

test "no tier can be repaired when 600 of 1,000 nodes are down" {
  expect three_tiers(600).repairs() == []
}

test "any one node repairs the last tier when 501 are down" {
  expect three_tiers(501).repairs()
    == List.filled_by(501, i => Repair { capabilities: ["node{i}"], mode: "m2", rank: 2 })
}

test "a threshold that no mode needs doesn't hold up the failures" {
  var made = Fleet {}
  nodes = made.pool("node", 1000)
  made.add_mode(at_least(501, nodes))
  made.depend("batch", at_least(750, nodes))
  expect made.failures() == []
}
