// The spec's rules, stated about the calls that a user makes. This file is only here for its
// proofs.

import ./health { reported_up, up_after }
import ./item_sets
import ./modes { Failure, Health, Policy, Repair }

fn is_up(health: Health, name: Str) -> Bool { health.get(name) == :up }

// Nobody is told to use a capability that's listed as blocked, or as the cause of that.
pub proof fn no_provider_is_blocked(policy: Policy, health: Health, draining: [Text]) {
  claim if policy.choose(health, draining) returns some(choice)
      and policy.blocked(health) returns listed {
    every use in choice.providers {
      every entry in listed {
        entry.capability != use.provider and not entry.causes.has(use.provider)
      }
    }
  }
}

// Gaining a capability never leads to a worse mode, or to none.
pub proof fn gaining_is_never_worse(
  policy: Policy,
  before: Health,
  after: Health,
  draining: [Text],
) {
  require every name: Text {
    if is_up(before, name) { is_up(after, name) }
  }

  claim if policy.choose(before, draining) returns some(was)
      and policy.choose(after, draining) returns choice {
    choice is some(now) and now.rank <= was.rank
  }

  modes.more_is_never_worse(policy, reported_up(before), reported_up(after))
}

// Nobody is told to use a capability that's down or unknown, or doesn't work.
pub proof fn providers_are_up(policy: Policy, health: Health, draining: [Text]) {
  claim if policy.choose(health, draining) returns some(choice) {
    every use in choice.providers {
      is_up(health, use.provider) and policy.works(health, use.provider)
    }
  }
}

// Nor does `provider_for` ever name one, and it names the capability itself if that works and
// isn't leaving.
pub proof fn the_provider_to_use_is_up(
  policy: Policy,
  health: Health,
  draining: [Text],
  capability: Text,
) {
  claim if policy.choose(health, draining) returns some(choice)
      and choice.provider_for(capability) is some(provider) {
    is_up(health, provider)
      and policy.works(health, provider)
      and if policy.is_leaving(health, draining, capability) {
        provider != capability or not policy.can_spare(health, draining)
      } else {
        (provider == capability) == policy.works(health, capability)
      }
  }
}

// Asking `provider_for` is as good as reading the list, even if a capability is in it twice.
pub proof fn provider_for_agrees_with_the_list(policy: Policy, health: Health, draining: [Text]) {
  claim if policy.choose(health, draining) returns some(choice) {
    every use in choice.providers { choice.provider_for(use.capability) == use.provider }
  }
}

// Draining never costs a mode, since what's leaving still works.
pub proof fn draining_keeps_the_mode(policy: Policy, health: Health, draining: [Text]) {
  claim if policy.choose(health) returns usual and policy.choose(health, draining) returns steered {
    steered?.mode == usual?.mode and steered?.rank == usual?.rank
  }
}

// If no provider would be leaving, draining doesn't change the choice at all.
pub proof fn draining_moves_nothing_needlessly(policy: Policy, health: Health, draining: [Text]) {
  claim if policy.choose(health) returns some(usual)
      and policy.choose(health, draining) returns steered
      and usual.providers.all(use => not policy.is_leaving(health, draining, use.provider)) {
    steered is some(same) and identical(same, usual)
  }

  if policy.choose(health) returns some(usual)
      and policy.choose(health, draining) returns some(same)
      and usual.providers.all(use => not policy.is_leaving(health, draining, use.provider)) {
    prove identical(same.providers, usual.providers)
    prove if same.kept.size > 0 { same.kept.has(same.kept[0]) }
    prove same.kept.size == 0 and usual.kept.size == 0
  }
}

// If the mode survives the maintenance, so does every provider that I was moved onto beforehand.
pub proof fn providers_outlast_the_maintenance(
  policy: Policy,
  before: Health,
  draining: [Text],
  after: Health,
) {
  require every name: Text {
    is_up(after, name) == (is_up(before, name) and not draining.has(name))
  }

  claim if policy.choose(before, draining) returns some(steered)
      and policy.choose(after) returns some(now)
      and now.rank == steered.rank {
    every use in steered.providers { policy.works(after, use.provider) }
  }

  modes.what_stays(policy, before, draining, reported_up(after))
  modes.a_mode_survives_if_it_can_spare(policy, before, draining, reported_up(after))
}

// The maintenance never brings a drop without warning, and there's no false alarm: a choice keeps
// nothing just if taking down all that I'm draining leaves me in the same mode.
pub proof fn keeping_nothing_means_no_drop(
  policy: Policy,
  before: Health,
  draining: [Text],
  after: Health,
) {
  require every name: Text {
    is_up(after, name) == (is_up(before, name) and not draining.has(name))
  }

  claim if policy.choose(before, draining) returns some(steered)
      and policy.choose(after) returns now {
    steered.kept.is_empty() == (now?.rank == steered.rank)
  }

  modes.what_stays(policy, before, draining, reported_up(after))
  modes.a_mode_survives_if_it_can_spare(policy, before, draining, reported_up(after))
}

// Once a listed repair is made, the mode that it names is chosen, and that's a better one.
pub proof fn a_repair_reaches_its_mode(
  policy: Policy,
  before: Health,
  max_size: Size,
  repair: Repair,
  after: Health,
) {
  require policy.repairs(before, max_size) returns listed and listed.has(repair)
  require every name: Text {
    is_up(after, name) == (is_up(before, name) or repair.capabilities.has(name))
  }

  claim if policy.choose(after) returns choice {
    choice is some(now) and now.mode == repair.mode and now.rank == repair.rank
  }

  claim if policy.choose(before) returns some(was) { repair.rank < was.rank }

  modes.no_change_same_rank(policy, before)
  modes.same_capabilities_same_rank(
    policy,
    reported_up(after),
    up_after(before, repair.capabilities),
  )
}

// If any of a listed repair is left undone, the mode is worse than the one that it names.
pub proof fn part_of_a_repair_falls_short(
  policy: Policy,
  before: Health,
  max_size: Size,
  repair: Repair,
  left_out: Text,
  after: Health,
) {
  require policy.repairs(before, max_size) returns listed and listed.has(repair)
  require every name: Text {
    if is_up(after, name) { is_up(before, name) or repair.capabilities.has(name) }
  }

  require repair.capabilities.has(left_out) and not is_up(after, left_out)
  claim if policy.choose(after) returns some(now) { now.rank > repair.rank }

  modes.more_is_never_worse(
    policy,
    reported_up(after),
    up_after(before, repair.capabilities).without(left_out),
  )
}

// Once a listed failure happens, the mode that it names is chosen, and that's a worse one or none.
pub proof fn a_failure_forces_its_drop(
  policy: Policy,
  before: Health,
  max_size: Size,
  failure: Failure,
  after: Health,
) {
  require policy.failures(before, max_size) returns listed and listed.has(failure)
  require every name: Text {
    is_up(after, name) == (is_up(before, name) and not failure.capabilities.has(name))
  }

  claim if policy.choose(after) returns choice {
    choice?.mode == failure.mode
      and (if choice is some(now) { now.rank == failure.rank } else { true })
  }

  claim if policy.choose(before) returns choice { choice is some(was) and was.rank < failure.rank }

  modes.same_capabilities_same_rank(
    policy,
    reported_up(after),
    up_after(before, failure.capabilities),
  )
}

// If any of a listed failure is spared, and nothing else is lost, there's no drop.
pub proof fn part_of_a_failure_is_survived(
  policy: Policy,
  before: Health,
  max_size: Size,
  failure: Failure,
  spared: Text,
  after: Health,
) {
  require policy.failures(before, max_size) returns listed and listed.has(failure)
  require every name: Text {
    if is_up(before, name) { is_up(after, name) or failure.capabilities.has(name) }
  }

  require failure.capabilities.has(spared) and is_up(after, spared)
  claim if policy.choose(before) returns some(was) and policy.choose(after) returns choice {
    choice is some(now) and now.rank <= was.rank
  }

  modes.no_change_same_rank(policy, before)
  modes.more_is_never_worse(
    policy,
    up_after(before, failure.capabilities).with_key(spared),
    reported_up(after),
  )
}

// No drop comes as a surprise: if losing a few capabilities forces one, a listed failure is among
// them.
pub proof fn no_drop_is_a_surprise(
  policy: Policy,
  before: Health,
  max_size: Size,
  lost: List<Text>,
  after: Health,
) {
  require policy.is_in_scope(lost, max_size), every name in lost { is_up(before, name) }
  require every name: Text {
    is_up(after, name) == (is_up(before, name) and not lost.has(name))
  }

  require policy.choose(before) returns some(was)
    and policy.choose(after) returns choice
    and choice?.rank != was.rank
  claim if policy.failures(before, max_size) returns listed {
    any failure in listed { item_sets.is_within(failure.capabilities, lost) }
  }

  // Both choices are put in terms of changes to `before`, as the claims on `failures` are.
  modes.no_change_same_rank(policy, before)
  modes.same_capabilities_same_rank(policy, reported_up(after), up_after(before, lost))
  modes.more_is_never_worse(policy, reported_up(after), reported_up(before))
  modes.a_drop_contains_a_failure(policy, before, lost)
}

// No repair is overlooked: if gaining a few capabilities leads to a better mode, a listed repair
// for that mode is among them.
pub proof fn no_repair_is_overlooked(
  policy: Policy,
  before: Health,
  max_size: Size,
  gained: List<Text>,
  after: Health,
  rank: Size,
) {
  require policy.is_in_scope(gained, max_size), every name in gained { not is_up(before, name) }
  require every name: Text {
    is_up(after, name) == (is_up(before, name) or gained.has(name))
  }

  require policy.choose(after) returns some(now) and now.rank == rank
  require policy.choose(before) returns was and was?.rank != rank
  claim if policy.repairs(before, max_size) returns listed {
    any repair in listed {
      repair.rank == rank and item_sets.is_within(repair.capabilities, gained)
    }
  }

  modes.no_change_same_rank(policy, before)
  modes.same_capabilities_same_rank(policy, reported_up(after), up_after(before, gained))
  modes.more_is_never_worse(policy, reported_up(before), reported_up(after))
  if policy.repairs(before, max_size) returns listed {
    modes.a_gain_contains_a_repair(policy, before, max_size, listed, gained)
  }
}
