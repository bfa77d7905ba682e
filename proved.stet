// The spec's rules, stated about the calls that a user makes. This file is only here for its
// proofs.

import ./health { working }
import ./modes { Health, Policy }

fn is_up(health: Health, name: Str) -> Bool { health.get(name) == :up }

// Gaining a capability never leads to a worse mode, or to none.
pub proof fn gaining_is_never_worse(policy: Policy, before: Health, after: Health) {
  require every name: Text {
    if is_up(before, name) { is_up(after, name) }
  }

  claim if policy.choose(before) returns some(was) and policy.choose(after) returns choice {
    choice is some(now) and now.rank <= was.rank
  }

  modes.more_is_never_worse(policy, working(before), working(after))
}

// Nobody is told to use a capability that's down or unknown.
pub proof fn providers_are_up(policy: Policy, health: Health) {
  claim if policy.choose(health) returns some(choice) {
    every use in choice.providers { is_up(health, use.provider) }
  }
}
