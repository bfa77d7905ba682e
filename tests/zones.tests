// The policy that the examples of dependencies share.
import modes { Dependency, Health, Mode, Policy, StandIn }

pub const names: List<Text> = ["east", "west", "host", "dns1", "dns2", "db", "replica", "payments"]

pub fn zones(extra: [Dependency] = []) -> Policy {
  dependencies: List<Dependency> = [
    Dependency { capability: "host", need: :capability("east") },
    Dependency { capability: "db", need: :capability("host") },
    Dependency { capability: "replica", need: :capability("west") },
    Dependency { capability: "payments", need: :capability("dns1") },
    Dependency {
      capability: "payments",
      need: :any_of([:capability("east"), :capability("west")]),
    },
  ]

  Policy(
    names,
    [
      Mode { name: "full", need: :all_of([:only("db"), :only("payments")]) },
      Mode { name: "read-only", need: :capability("db") },
      Mode { name: "offline", need: :all_of([]) },
    ],
    [
      StandIn { provider: "replica", replaces: "db", penalty: 5 },
      StandIn { provider: "dns2", replaces: "dns1", penalty: 3 },
    ],
    dependencies + extra,
  )
}
