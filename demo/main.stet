// A shop goes through an outage. At each stage this prints the mode to run in, what would restore a
// better one, and what would force a drop.
import modes { Health, Mode, Need, Policy, StandIn }

const capabilities: List<Text> = [
  "database", "replica", "card", "invoice", "node 1", "node 2", "node 3", "local cache",
]

fn shop() -> Policy {
  payment = Need.any_of([:capability("card"), :capability("invoice")])
  quorum = Need.at_least(2, [:only("node 1"), :only("node 2"), :only("node 3")])
  ranked: List<Mode> = [
    // A replica can't take orders, so this mode accepts no stand-in for the database.
    Mode { name: "full", need: :all_of([:only("database"), payment, quorum]) },
    Mode { name: "read-only", need: :capability("database") },
    Mode { name: "offline", need: :capability("local cache") },
  ]

  Policy(capabilities, ranked, [StandIn { provider: "replica", replaces: "database", penalty: 5 }])
}

fn report(title: Str, policy: Policy, health: Health) {
  Console.print(title)
  if policy.choose(health) is some(choice) {
    providers = choice.providers.map(use => {
      if use.provider == use.capability {
        copy use.provider
      } else {
        "{use.provider} for {use.capability}"
      }
    })

    Console.print("  run {choice.mode} on {providers.join(", ")} (penalty {choice.penalty})")
  } else {
    Console.print("  no mode is supported")
  }

  for repair in policy.repairs(health, 2) {
    Console.print("  repairing {repair.capabilities.join(" and ")} gives {repair.mode}")
  }

  for failure in policy.failures(health, 2) {
    Console.print(
      "  losing {failure.capabilities.join(" and ")} leaves {failure.mode else "no mode"}"
    )
  }
}

fn main() {
  policy = shop()
  var health = Health()
  for name in capabilities { health[name] = :up }
  report("Everything is up", policy, health)

  health["database"] = :down
  health["node 1"] = :down
  health["node 2"] = :unknown
  report("The database and node 1 are down, and node 2 isn't answering", policy, health)

  health["replica"] = :down
  report("The replica is down too", policy, health)
}
