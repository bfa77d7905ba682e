# modes

A Stet package that picks the best operating mode that the working capabilities support. It also says
what would restore a better mode, and finds the small failures that would force a drop.

Add it with `stet add DIR local/modes`, where DIR is this folder.

```stet
import local/modes { Health, Mode, Policy, StandIn }

fn main() {
  ranked: List<Mode> = [
    Mode { name: "full", need: :all_of([:only("database"), :capability("payments")]) },
    Mode { name: "read-only", need: :capability("database") },
    Mode { name: "offline", need: :all_of([]) },
  ]

  replica = StandIn { provider: "replica", replaces: "database", penalty: 5 }
  policy = Policy(["database", "replica", "payments"], ranked, [replica])

  var health = Health()
  health["database"] = :down
  health["replica"] = :up
  health["payments"] = :unknown

  if policy.choose(health) is some(choice) {
    Console.print("run {choice.mode} on {choice.provider_for("database") else "nothing"}")
  }

  for repair in policy.repairs(health, 2) {
    Console.print("repairing {repair.capabilities.join(" and ")} gives {repair.mode}")
  }

  for failure in policy.failures(health, 2) {
    Console.print("losing {failure.capabilities.join(" and ")} leaves {failure.mode else "no mode"}")
  }
}
```
```text
run read-only on replica
repairing database and payments gives full
losing replica leaves offline
```

demo/main.stet follows a larger shop through an outage.

## Using it
| A need | Is met when |
|-|-|
| `:capability(name)` | that capability is up, or one of its stand-ins is |
| `:only(name)` | that very capability is up |
| `:all_of(parts)`, `:any_of(parts)` | all of the parts are met, or at least one |
| `:at_least(n, parts)` | n of the parts are met |

One stand-in can meet several parts, so **write the members of a quorum with `:only`**. Stand-ins don't
chain. A capability that's left out of the health is unknown, which is no better than down.

| Call | Returns |
|-|-|
| `Policy(capabilities, modes, stand_ins)` | A policy, whose modes are given best first. It fails on a repeated capability or mode name, or an undeclared capability. |
| `choose(health)` | The best supported mode, its providers and their total penalty, or none. Penalties choose among providers, and never among modes. |
| `repairs(health, max_size)` | The minimal sets of down or unknown capabilities that lead to a better mode, each with the mode that would then be chosen. The best mode's come first, and then the smallest. |
| `failures(health, max_size)` | The minimal sets of working capabilities whose loss forces a drop, each with the mode that would be left. The smallest come first, and then those that drop furthest. |

The last three fail only if the health names an undeclared capability.

`choose` handles a million capabilities in under a second. The lists can be exponentially long in
`max_size`, and so can the search where many parts share capabilities, so start with 2 or 3. The 161,700
failures of a 98-of-100 quorum take a second or two, and 1,000 services with stand-ins take about 0.1 s.

## What's proved
These hold for every policy and health, whenever the call returns. proved.stet and the claims in
modes.stet state them.
- The chosen mode is the best one whose needs are met by what's up. There's none only if no mode's are.
- Every provider is up, and is the capability itself or a declared stand-in at its declared penalty.
  Together they meet the mode's needs, and the total penalty is their sum.
- Gaining a capability never leads to a worse mode.
- Every listed repair reaches the better mode that it names, and stops doing so if any part is left out.
- Every listed failure forces the drop that it names, and forces none if any part is left out.
- The lists have every such repair and failure up to `max_size`, and none that's larger. So if losing up
  to that many capabilities forces a drop, some listed failure is among them.

## What's only tested
- That the providers have the lowest penalty, that the lists are in order and have no repeats, and what
  `provider_for` returns. Tests compare all three calls with a brute-force model on 2,000 random policies.
- How ties are settled, and which policies are refused.
- That the calls finish, without a panic. test/large.stet runs large policies, and needs nested 1,000
  deep. Needs are walked by recursion, so the stack limits their depth.
