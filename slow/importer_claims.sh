#!/bin/sh
# Proves, in a program that imports the package, that its own calls end and don't panic, and some
# facts about what they return. The prover knows less there than it does here, so a proof can pass in
# the package and fail for its users.
# Run this from the package's folder.
set -eu

package=$PWD
work=$(mktemp -d)
trap 'rm -rf "$work"' EXIT

stet new "$work/app" tool empty
cd "$work/app"
stet add "$package" local/modes
rm -f src/main.tests
cat > src/main.stet <<'END'
import local/modes { Blocked, Choice, Dependency, Failure, Health, Mode, Policy, Repair }

pub fn review(policy: Policy, health: Health) -> (Choice?, List<Repair>, List<Failure>) {
  claim terminates
  claim never panics except ["deep recursion", "deep values"]
  claim if succeeds { modes.are_tidy_repairs(result.1) and modes.are_tidy_failures(result.2) }

  (policy.choose(health), policy.repairs(health, 2), policy.failures(health, 2))
}

pub fn make(names: [Text], ranked: List<Mode>) -> Policy {
  claim succeeds == modes.is_valid(names, ranked, [])

  Policy(names, ranked)
}

pub fn make_layered(names: [Text], dependencies: [Dependency]) -> Policy {
  claim terminates
  claim if succeeds { modes.are_valid_dependencies(names, [], dependencies) }

  Policy(names, [], [], dependencies)
}

pub fn held_back(policy: Policy, health: Health) -> List<Blocked> {
  claim terminates
  claim never panics
  claim if succeeds {
    every entry in result { not policy.works(health, entry.capability) }
  }

  policy.blocked(health)
}

pub fn database(policy: Policy, health: Health) -> Text? {
  claim fails == not policy.knows(health)
  claim if succeeds and result is some(name) { health.get(name) == :up }

  choice = try policy.choose(health)
  choice.provider_for("database")
}

pub fn steered(policy: Policy, health: Health, draining: [Text]) -> Text? {
  claim terminates
  claim succeeds == (policy.knows(health) and policy.declares(draining))
  claim if succeeds and result is some(name) { policy.works(health, name) }
  claim if succeeds and result is some(name) and policy.can_spare(health, draining) {
    not policy.is_leaving(health, draining, name)
  }

  choice = try policy.choose(health, draining)
  choice.provider_for("database")
}

pub fn can_take_down(policy: Policy, health: Health, draining: [Text]) -> Bool {
  claim if succeeds { result == policy.can_spare(health, draining) }

  policy.choose(health, draining) is some(choice) and choice.kept.is_empty()
}

pub fn quick_fixes(policy: Policy, health: Health) -> List<Repair> {
  claim if succeeds {
    every repair in result { policy.is_repair(health, repair.capabilities, repair.rank) }
  }

  policy.repairs(health, 1)
}

pub fn survives_any_two(policy: Policy, health: Health) -> Bool {
  claim if succeeds and result {
    every names: List<Text> {
      if policy.is_in_scope(names, 2) { not policy.is_failure(health, names) }
    }
  }

  policy.failures(health, 2).is_empty()
}

fn main() {
  policy = make([], [])
  _ = review(policy, Health())
  _ = held_back(make_layered([], []), Health())
  _ = database(policy, Health())
  _ = steered(policy, Health(), [])
  _ = can_take_down(policy, Health(), [])
  _ = quick_fixes(policy, Health())
  _ = survives_any_two(policy, Health())
}
END
stet prove --thorough
