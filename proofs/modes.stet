part of modes

pub proof fn more_is_never_worse(policy: Policy, fewer: SpecSet<Text>, more: SpecSet<Text>) {
  require more.has_all(fewer)
  claim policy.rank_with(more) <= policy.rank_with(fewer)

  if policy.modes.get(policy.rank_with(fewer)) is some(mode) {
    needs.more_still_supports(fewer, more, policy.stand_ins.listed, mode.need)
  }
}

pub proof fn same_capabilities_same_rank(policy: Policy, one: SpecSet<Text>, other: SpecSet<Text>) {
  require every name: Text { one.has(name) == other.has(name) }
  claim policy.rank_with(one) == policy.rank_with(other)

  more_is_never_worse(policy, one, other)
  more_is_never_worse(policy, other, one)
}

proof fn one_change_is_undone(
  policy: Policy,
  health: Health,
  changed: [Text],
  undone: Str,
  others: [Text],
) {
  require every name: Text { others.has(name) == (changed.has(name) and name != undone) }

  spec up = working_after(health, changed)
  spec rank = policy.rank_after(health, others)

  claim if changed.has(undone) {
    if working(health).has(undone) {
      rank == policy.rank_with(up.with_key(undone)) and rank <= policy.rank_with(up)
    } else {
      rank == policy.rank_with(up.without(undone)) and rank >= policy.rank_with(up)
    }
  }

  if not changed.has(undone) { return }
  if working(health).has(undone) {
    same_capabilities_same_rank(policy, working_after(health, others), up.with_key(undone))
    more_is_never_worse(policy, up, up.with_key(undone))
  } else {
    same_capabilities_same_rank(policy, working_after(health, others), up.without(undone))
    more_is_never_worse(policy, up.without(undone), up)
  }
}
