// The policy that the example tests share.
import modes { Health, Mode, Policy, StandIn }

const names: List<Text> = ["primary", "replica", "snapshot", "card", "invoice", "a", "b", "c"]

pub fn shop() -> Policy {
  quorum: modes.Need = :at_least(2, [:only("a"), :only("b"), :only("c")])
  payment: modes.Need = :any_of([:capability("card"), :capability("invoice")])
  Policy(
    names,
    [
      Mode { name: "full", need: :all_of([:only("primary"), payment, quorum]) },
      Mode { name: "read-only", need: :capability("primary") },
      Mode { name: "offline", need: :all_of([]) },
    ],
    [
      StandIn { provider: "snapshot", replaces: "primary", penalty: 9 },
      StandIn { provider: "replica", replaces: "primary", penalty: 2 },
    ],
  )
}

// Everything is up but the capabilities in `down`.
pub fn all_but(down: [Text]) -> Health {
  Map.of(names, name => (copy name, if down.has(name) { modes.Status.down } else { :up }))
}

// Only these capabilities are up, and the rest are unknown.
pub fn just(up: [Text]) -> Health { Map.of(up, name => (copy name, modes.Status.up)) }
