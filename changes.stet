// Proposes the small sets of capabilities that would change whether a need is met.

import ./goals { Goal }
import ./health { Health, is_up }
import ./needs { Need, StandIns }
import ./search

// Returns sets of at most `max_size` capabilities whose repair meets the need. Every minimal one is
// among them. Smaller sets come first, and the order of `names` settles the rest.
pub fn candidates(
  need: Need,
  stand_ins: StandIns,
  names: [Text],
  health: Health,
  max_size: Size,
) -> List<List<Text>> {
  var items = Map<Text, Size>()
  for item, name in names { items[name] = item }

  var sets = search.small_sets(goal_of(need, stand_ins, items, health), max_size).keys()
  sets.sort_by(set => (set.size, set[..]))
  sets.map(set => set.map(item => copy names[item]))
}

fn goal_of(need: Need, stand_ins: StandIns, items: Map<Text, Size>, health: Health) -> Goal {
  (count, parts) = match need {
    :only(name) => return capability_goal(name, items, health)
    :capability(name) => {
      others =
        stand_ins.replacing(name).map(other => capability_goal(other.provider, items, health))
      return goals.at_least(1, [capability_goal(name, items, health)] + others)
    }
    :all_of(group) => (group.size, group[..])
    :any_of(group) => (1, group[..])
    :at_least(least, group) => (least, group[..])
  }

  goals.at_least(count, parts.map(part => goal_of(part, stand_ins, items, health)))
}

fn capability_goal(name: Str, items: Map<Text, Size>, health: Health) -> Goal {
  if is_up(health, [], name) { return goals.reached() }
  :item(items.get(name) else panic("a policy's names are declared"))
}
