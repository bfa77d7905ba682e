#!/bin/sh
# Proves, in a program that imports the package, that its own calls end and don't panic. The prover
# knows less there than it does here, so a proof can pass in the package and fail for its users.
# Run this from the package's folder.
set -eu

package=$PWD
work=$(mktemp -d)
trap 'rm -rf "$work"' EXIT

stet new "$work/app" tool empty
cd "$work/app"
stet add "$package" local/modes
rm -f src/main.tests
cat > src/main.stet <<'END'
import local/modes { Choice, Failure, Health, Policy, Repair }

pub fn review(policy: Policy, health: Health) -> (Choice?, List<Repair>, List<Failure>) {
  claim terminates
  claim never panics except ["deep recursion", "deep values"]
  claim if succeeds { modes.are_tidy_repairs(result.1) and modes.are_tidy_failures(result.2) }

  (policy.choose(health), policy.repairs(health, 2), policy.failures(health, 2))
}

fn main() { _ = review(Policy([], []), Health()) }
END
stet prove --thorough
