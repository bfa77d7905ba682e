// Proposes the small sets of capabilities that would change whether a need is met, for a policy
// whose modes rely on no dependency. rankings.stet does that for the others.

part proofs/changes

import ./dependencies { relies_on }
import ./goals { Goal, holds, is_simplified, weight }
import ./health { Health, is_up, reported_up, up_after }
import ./item_sets { are_numbered, are_tidy, is_within, names_fit, spells }
import ./needs { Need, StandIn, StandIns, extent, max_extent, supports }
import ./queries { GoalQuery }
import ./search/race

// Repairs meet a need by bringing capabilities up, and failures break it by taking them down.
pub type Direction = repair | failure

// Returns sets of at most `max_size` capabilities that meet the need if they're repaired, or break
// it if they fail. Every minimal one is among them. Smaller sets come first, and the order of
// `names` settles the rest.
internal fn candidates(
  direction: Direction,
  need: Need,
  stand_ins: StandIns,
  names: [Text],
  health: Health,
  max_size: Size,
) -> List<List<Text>> {
  proved require names.all_distinct(name => name), extent(need, stand_ins.listed) <= max_extent
  proved require every name: Text {
    if relies_on(need, stand_ins.listed, name) { names.has(name) }
  }

  claim every set in result { set.size <= max_size }
  claim are_tidy(result)
  claim every wanted: List<Text> {
    if wanted.size <= max_size
        and can_change(direction, health, wanted)
        and turns(direction, need, stand_ins.listed, health, wanted) {
      any set in result {
        is_within(set, wanted) and turns(direction, need, stand_ins.listed, health, set)
      }
    }
  }

  question = Question { direction, stand_ins, items: item_sets.number(names), health }
  goal = question.goal(need)
  found = race.small_sets(GoalQuery(goal, names.size, max_size))
  named = item_sets.in_order(found, names)
  spec sets = found.keys()
  prove every wanted: List<Text> {
    if wanted.size <= max_size
        and can_change(direction, health, wanted)
        and turns(direction, need, stand_ins.listed, health, wanted) {
      any set in named {
        is_within(set, wanted) and turns(direction, need, stand_ins.listed, health, set)
      }
    }
  } by {
    numbers_match(question, names, wanted)
    prove item_sets.has_subset(found, question.numbers(wanted))
    a_subset_turns_too(question, names, need, goal, sets, named, wanted)
  }

  named
}

// What it takes to turn a need into a goal, whose items are the capabilities that can change.
type Question {
  direction: Direction,
  stand_ins: read StandIns,
  items: Map<Text, Size>,
  health: read Health,
}

fn Question.goal(self, need: Need) -> Goal {
  proved require @has_items_for(need)
  claim @expresses(result, need)
  claim @is_well_formed(result) and weight(result) < 3 * extent(need, @stand_ins.listed)

  (count, parts) = match need {
    :only(name) => return @capability(name)
    :capability(name) => return @with_stand_ins(name)
    :all_of(group) => (group.size, group[..])
    :any_of(group) => (1, group[..])
    :at_least(least, group) => (least, group[..])
  }

  // An importer can't prove this if it's a `map`.
  var part_goals = List<Goal>()
  part_goals.reserve(parts.size)
  for at, part in parts {
    invariant part_goals.size == at and every i, goal in part_goals {
      @expresses(goal, parts[i])
        and @is_well_formed(goal)
        and weight(goal) < 3 * extent(parts[i], @stand_ins.listed)
    }

    part_goals.push(@goal(part))
  }

  prove every changed: List<Text> {
    every taken: List<Size> {
      if @matches(changed, taken) {
        @group_holds(count, part_goals, taken)
          == turns(@direction, need, @stand_ins.listed, @health, changed)
      }
    }
  } by {
    parts_turn_together(self, parts, part_goals, changed, taken)
  }

  @group(count, part_goals)
}

fn Question.with_stand_ins(self, name: Str) -> Goal {
  proved require @has_items_for(:capability(name))
  claim @expresses(result, :capability(name))
  claim @is_well_formed(result)
    and weight(result) <= 2 * extent(:capability(name), @stand_ins.listed)

  others = @stand_ins.replacing(name).map(stand_in => @capability(stand_in.provider))
  alternatives = [@capability(name)] + others
  prove every changed: List<Text> {
    every taken: List<Size> {
      if @matches(changed, taken) {
        @group_holds(1, alternatives, taken)
          == turns(@direction, :capability(name), @stand_ins.listed, @health, changed)
      }
    }
  } by {
    alternatives_turn_together(self, name, @stand_ins.replacing(name), alternatives, changed, taken)
  }

  @group(1, alternatives)
}

// A group that needs `count` parts breaks when it loses one more than it can spare.
fn Question.group(self, count: Size, take parts: List<Goal>) -> Goal {
  claim every taken: List<Size> {
    holds(result, taken) == @group_holds(count, old parts, taken)
  }

  claim if (old parts).all(part => @is_well_formed(part)) { @is_well_formed(result) }
  claim weight(result) <= (old parts).sum(part => weight(part) + 1)

  match @direction {
    :repair => goals.at_least(count, parts)
    :failure => goals.at_least(parts.size - count + 1, parts)
  }
}

fn Question.capability(self, name: Str) -> Goal {
  proved require @items.has(name)
  claim @expresses_name(result, name)
  claim @is_well_formed(result) and weight(result) <= 1

  if is_up(@health, name) == (@direction == :repair) { return goals.reached() }
  :item(@items.get(name) else never)
}

// Whether these are all up for a failure, or none of them is for a repair.
pub spec fn can_change(direction: Direction, health: Health, changed: [Text]) -> Bool {
  every name in changed { reported_up(health).has(name) == (direction == :failure) }
}

// Whether a repair meets the need, or a failure breaks it.
pub spec fn turns(
  direction: Direction,
  need: Need,
  stand_ins: [StandIn],
  health: Health,
  changed: [Text],
) -> Bool {
  supports(up_after(health, changed), stand_ins, need) == (direction == :repair)
}
