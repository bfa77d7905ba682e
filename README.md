# modes

An application may run fully, read-only or offline, depending on what's working. This Stet package picks the
best mode that it can run in right now. It also says what would restore a better mode, and finds the small
failures that would force a drop.

## Choosing a mode
A *capability* is anything that your application uses and that can fail, such as a database. A *policy* declares
your capabilities and lists your *modes* from best to worst, each with its *need*. A *health* reports whether
each capability is up, down or unknown.

To try it, make a program and add the package, where DIR is this folder.

```sh
stet new shop tool empty
cd shop
stet add DIR local/modes
```

Put this in src/main.stet.

```stet
import local/modes { Health, Mode, Policy }

fn main() {
  policy = Policy(
    ["database", "payments"],
    [
      Mode { name: "full", need: :all_of([:capability("database"), :capability("payments")]) },
      Mode { name: "read-only", need: :capability("database") },
    ],
  )

  var health = Health()
  health["database"] = :up
  health["payments"] = :down

  if policy.choose(health) is some(choice) {
    Console.print("run {choice.mode}")
  } else {
    Console.print("no mode can run")
  }
}
```

Then `stet run` prints:

```text
run read-only
```

Build the policy once, and call `choose` whenever the health changes. A capability that's left out of the health
is unknown, which is no better than down.

## Writing a policy
A *stand-in* is a capability that can do another's job, as a replica can for a database. It has a *penalty*, which
is a number that says how much you'd rather not use it. A choice gives a *provider* for each capability that it
relies on, which is either that capability or one of its stand-ins. Penalties choose among providers, and never
among modes. Stand-ins don't chain, so a stand-in for the replica isn't one for the database.

A *dependency* gives a capability a need of its own, as a database needs its host. A capability *works* if the
health reports it up, and the need of each of its dependencies is met. It's *blocked* if it's reported up but
doesn't work. Whatever meets a dependency adds no provider and no penalty. A chain of dependencies can be of any
length.

| A need | Is met when |
|-|-|
| `:capability(name)` | that capability works, or one of its stand-ins does |
| `:only(name)` | that very capability works |
| `:all_of(parts)`, `:any_of(parts)` | all of the parts are met, or at least one |
| `:at_least(n, parts)` | n of the parts are met |

The last three are *groups*, whose parts are needs too. One stand-in can meet several parts, so **write the
members of a quorum with `:only`**. Even then, **a name that's written twice in a quorum votes twice.**

This policy has a stand-in and a dependency. The program also asks what's blocked, what to repair and what else
could go wrong. Last, it *drains* the host, which moves traffic off it before maintenance.

```stet
import local/modes { Dependency, Health, Mode, Policy, StandIn }

fn main() {
  ranked: List<Mode> = [
    Mode { name: "full", need: :all_of([:only("database"), :capability("payments")]) },
    Mode { name: "read-only", need: :capability("database") },
    Mode { name: "offline", need: :all_of([]) },
  ]

  replica = StandIn { provider: "replica", replaces: "database", penalty: 5 }
  hosted = Dependency { capability: "database", need: :capability("host") }
  policy = Policy(["host", "database", "replica", "payments"], ranked, [replica], [hosted])

  var health = Health()
  health["host"] = :down
  health["database"] = :up
  health["replica"] = :up
  health["payments"] = :unknown

  if policy.choose(health) is some(choice) {
    Console.print("run {choice.mode} on {choice.provider_for("database") else "nothing"}")
  }

  for entry in policy.blocked(health) {
    Console.print("{entry.capability} is blocked by {entry.causes.join(" and ")}")
  }

  for repair in policy.repairs(health, 2) {
    Console.print("repairing {repair.capabilities.join(" and ")} gives {repair.mode}")
  }

  for failure in policy.failures(health, 2) {
    Console.print("losing {failure.capabilities.join(" and ")} leaves {failure.mode else "no mode"}")
  }

  // The host is back, and is being drained before maintenance.
  health["host"] = :up
  if policy.choose(health, draining: ["host"]) is some(choice) {
    Console.print("while draining the host, use {choice.provider_for("database") else "nothing"}")
    if choice.kept.is_empty() { Console.print("the host can go down without a drop") }
  }
}
```
```text
run read-only on replica
database is blocked by host
repairing host and payments gives full
losing replica leaves offline
while draining the host, use replica
the host can go down without a drop
```

demo/main.stet follows a larger shop through an outage.

## The calls
| Call | What it does |
|-|-|
| `Policy(capabilities, modes, stand_ins, dependencies)` | It builds a policy, whose modes are given best first. You can leave out the last two arguments. |
| `choose(health, draining)` | It returns the best mode whose need is met, with its providers and their total penalty, or none if there's no such mode. You can leave out `draining`, which is explained below. |
| `repairs(health, max_size)` | It lists the minimal sets of down or unknown capabilities that lead to a better mode, each with the mode that would then be chosen. The best mode's come first, and then the smallest. |
| `failures(health, max_size)` | It lists the minimal sets of capabilities whose loss forces a drop, each with the mode that would be left. They name only what's lost directly. The smallest come first, and then those that drop furthest. |
| `blocked(health)` | It lists each blocked capability with its causes. Those are the down or unknown capabilities that its unmet dependencies lead to, through unmet parts only. |

A set is *minimal* if none of its names could be left out, and `max_size` is the most names that it may have.
**Start with a `max_size` of 2 or 3,** since the lists can be exponentially long in it.

`Policy(…)` fails if a capability's or a mode's name is repeated, if a capability isn't declared, or if a need is
nested over 20,000 deep or has over 2^31 parts. It also fails on a circle of dependencies, even through one
alternative or a stand-in that would count. The other calls fail only if the health, or `draining`, names an
undeclared capability. But a choice's **`provider_for` gives none for a misspelled name,** just as for one that
the choice doesn't use.

## Draining before maintenance
`draining` names what you're moving traffic off, for that one call. A capability is *leaving* if it works,
but wouldn't if all of those were down. It gives way to a stand-in or to a group's other parts, whatever the
penalty. **Draining never changes the mode, so a mode that can't run without leaving providers keeps some.**
The choice names them in `kept`, once each, in declared order. **Check that it's empty before you take down
what you're draining.** If it is, you'll stay in the same mode, and if it isn't, you'll drop.

## What's proved
These hold for every policy and health, whatever is being drained. proved.stet and the claims in modes.stet
state them.

**Finishing**
- `Policy(…)`, `choose`, `repairs`, `failures`, `blocked` and `provider_for` always end, and never panic
  unless they run out of stack or memory. The proof doesn't say how long they take.
- A policy is refused for just the reasons above, and so is a health or a list to drain. A circle that's
  named is a real one, in order, with no name twice.

**The choice**
- The chosen mode is the best one whose needs are met by what works. There's none only if no mode's are.
- Every provider works. It's the capability itself, or a stand-in at its declared penalty.
- The providers meet the mode's needs, and take just as many parts of each group as it asks for. Each group
  picks its own, so "a or b, and also b" may list a, though b alone would do.
- A provider is listed, and pays its penalty, once for each place that relies on it, in the order that the
  need is written. The total penalty is the sum.
- If you drain nothing, no other way to meet the needs has a lower total. A capability that works is its own
  provider, and one that doesn't gets the first of its cheapest stand-ins that work.
- `provider_for` returns the provider that's listed for a capability, so never one that doesn't work.
  It returns none only if the capability isn't listed.
- Gaining a capability never leads to a worse mode.

**Draining**
- It never changes the mode. If none of the providers that you'd get without it is leaving, it doesn't change
  the choice at all.
- `kept` has just the providers that are leaving, once each, in declared order. It's empty exactly when taking
  down all that's being drained would leave the mode as it is.
- If the mode can run without what's leaving, no provider is leaving. The providers are the cheapest of what
  remains, as above.
- If it can't, the choice starts from a way that has a leaving provider in the fewest places, then the lowest
  penalty, and then the fewest places where a replaceable capability is its own provider. Each of its providers
  comes from that way, but may be in more places. "Ties among providers" explains both.

**The lists**
- Every listed repair reaches the better mode that it names, and stops doing so if any part is left out.
- Every listed failure forces the drop that it names, and forces none if any part is left out.
- The lists have every such repair and failure up to `max_size`, and none that's larger. So if losing up
  to that many capabilities forces a drop, some listed failure is among them. And if gaining up to that
  many leads to a better mode, some listed repair for that mode is among them.
- No set is listed twice, even in another order, and no set has a name twice.
- Repairs are in order of mode and then of size, and failures of size and then of how far they drop.

**What's blocked**
- A capability is listed exactly when it's reported up and doesn't work.
- Each of its causes is declared, and is down or unknown. That they're the right ones is only tested.

## What's only tested
- Only tests check which of a group's parts are used when they tie. The same goes for the order of the names in
  a set, and of sets that tie, which is the order in which the capabilities were declared. Tests compare the calls
  with a brute-force model on 2,000 random policies with dependencies and 2,000 without, and `choose` on 2,000
  more that are full of ties. They compare draining on 6,000, and check that order, repeats and names that don't
  work make no difference to it.
- The model also checks which causes `blocked` finds, and that capabilities and causes come once each, in
  declared order.
- Examples check which problem a refusal names, and its message.
- The speed is only tested, and so is whether the deepest need fits on a native stack. test/large.stet runs needs
  nested 20,000 deep, and large policies with and without dependencies. tests/layers.tests runs layers and long
  chains, and test/growth.sh checks how the work grows without dependencies. tests/thresholds.tests, hosts.tests
  and unrelated.tests limit the time for shared pools, shared hosts and what no mode relies on.

## Ties among providers
A capability that works and isn't leaving is its own provider, even if a stand-in has no penalty. Other ties go
to the part or the stand-in that's written first.

When leaving providers have to be kept, the way that has one in the fewest places wins, and then the lowest
penalty. Next comes the one with the fewest places where a *replaceable* capability is its own provider, and
then written order. A leaving capability is replaceable if the mode's need allows a stand-in for it anywhere,
and one of its stand-ins works and isn't leaving. **This won't always give the best list.** A capability that's
kept for an `:only` becomes its own provider everywhere, and the rule doesn't count how many places that is.
So if a quorum has to keep one of two replaceable members, it keeps the first, even if that takes more places
back from a stand-in than the second would.

## Speed and limits
`choose` handles a million capabilities in under a second, and takes about five times as long if draining
moves them all. A list takes about one pass over what the modes rely on for each name in it. Capabilities and
dependencies that no mode relies on add nothing to that. The 161,700 failures of a 98-of-100 quorum take a
second or two. Those of 1,000 services with stand-ins take about 0.1 s, and those of 10,000 take 7 s. Two parts
of the same shape that are each nested 10,000 deep or more can add several seconds.

A dependency that many capabilities share is worked out once in each pass, however many paths lead to it.
The failures of 1,000 layers of two take 0.7 s, and the 10,001 of a chain of 10,000 take 3 s. That chain's
choice, its repair and what it blocks take milliseconds.

Short lists take milliseconds when several thresholds share a pool of 1,000, in one mode or in several. So they
do when groups of services share hosts within each group, and a few capabilities between groups.

In a tangled policy, **the search's time can be exponential in `max_size`, even if the list is short, and it never
gives up.** These stay hard:
- **Layers whose dependencies cross.** Where each capability needs some of three that are picked at random from
  the layer below, the failures of 40 layers up to size 3 take a second or two if they're 10 wide. They can take
  over a minute if they're 25 wide.
- **Dozens of nested thresholds on overlapping parts of one pool.** With 600 services on shared hosts, a list of
  2,000 failures up to size 3 took 10 s, and others took over a minute.
- **Many all-ofs that overlap,** with a `max_size` in the tens, above all if the modes rely on dependencies.

Three more limits only show in very large policies:
- `Policy(…)` takes memory for each dependency times each stand-in that counts in it. 10,000 services that depend
  on one capability with 1,000 stand-ins take 400 MB. With 10,000 stand-ins, they take 3.9 GB and 7 s.
- `provider_for` reads through the providers, so asking it about each of 100,000 services takes 14 s. Loop over
  `providers` instead.
- `blocked` can take 12 to 19 s for 100,000 services. That's when each depends on a cluster that isn't reported
  up, and which needs any of 5,000 hosts in a zone that's down.

The limit on nesting suits a native stack. The stack's depth is checked at run time, and a browser's holds only
hundreds of levels.

## Proofs in a program that imports it
An importer's `stet prove deps` proves all of the package's claims again, and `stet add` may prove some. Either can
take a minute or two. `stet add` still counts 22 guards and eight loops. The claims rule out all but the
checks on the stack's depth. An importer can prove `claim terminates` of its own calls, as
slow/importer_claims.sh does, but `must terminate` doesn't accept those loops.

## Finding your way around the code
modes.stet has the public calls and their claims, and proved.stet has the rules that relate several calls.
Every call builds on health.stet and needs.stet. Lemmas are in the two folders named proofs.

| Call | Where its work is done |
|-|-|
| `Policy(…)` | dependencies.stet and circles.stet put any dependencies in order. builder.stet turns them into gates (circuits.stet, networks.stet), which wiring.stet keeps. excerpts.stet copies the part that the modes rely on, for rankings.stet. |
| `choose` | wiring.stet says what works and what's leaving, and plans.stet picks the providers. |
| `blocked` | wiring.stet finds what's blocked, and causes.stet finds why. |
| `repairs`, `failures` | A search in search/ is given a query (queries.stet), and proposes sets of numbered capabilities, which are called *items*. item_sets.stet names them, and modes.stet keeps those that are minimal. |

The `Reliance` in modes.stet decides how a policy's mode is found, and which search it gets.

| The policy has | Its mode is found by | Its search |
|-|-|-|
| no dependencies, or none that a mode relies on | needs.stet | changes.stet turns a need into a tree (goals.stet), for search/race.stet. That runs by_parts.stet, and races it against by_items.stet if an item is in several places. |
| a dependency that some mode relies on | rankings.stet | rankings.stet gives its circuit to search/by_items.stet. |

The tests in tests/ use only the public calls. They share helpers.stet, fleet.stet for large policies, and the
brute-force model in model.tests. Run `stet prove --thorough` and `stet test --thorough --scripts` after a change.
If it touched a proof, run slow/importer_claims.sh too, since a proof can pass here and fail for an importer.
