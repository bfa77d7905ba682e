// The policy that the example tests share.
import modes { Health, Mode, Policy, StandIn }

pub const names: List<Text> = ["primary", "replica", "snapshot", "card", "invoice", "a", "b", "c"]

pub fn shop() -> Policy {
  quorum: modes.Need = :at_least(2, [:only("a"), :only("b"), :only("c")])
  payment: modes.Need = :any_of([:capability("card"), :capability("invoice")])
  Policy(
    names,
    [
      Mode { name: "full", need: :all_of([:only("primary"), payment, quorum]) },
      Mode { name: "read-only", need: :capability("primary") },
      Mode { name: "offline", need: :all_of([]) },
    ],
    [
      StandIn { provider: "snapshot", replaces: "primary", penalty: 9 },
      StandIn { provider: "replica", replaces: "primary", penalty: 2 },
    ],
  )
}
