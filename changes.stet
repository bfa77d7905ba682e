// Proposes the small sets of capabilities that would change whether a need is met.

import ./goals { Goal }
import ./health { Health, is_up }
import ./needs { Need, StandIns }
import ./search

// Repairs meet a need by bringing capabilities up, and failures break it by taking them down.
pub type Direction = repair | failure

// Returns sets of at most `max_size` capabilities that meet the need if they're repaired, or break
// it if they fail. Every minimal one is among them. Smaller sets come first, and the order of
// `names` settles the rest.
pub fn candidates(
  direction: Direction,
  need: Need,
  stand_ins: StandIns,
  names: [Text],
  health: Health,
  max_size: Size,
) -> List<List<Text>> {
  var items = Map<Text, Size>()
  for item, name in names { items[name] = item }

  goal = Question { direction, stand_ins, items, health }.goal(need)
  var sets = search.small_sets(goal, max_size).keys()
  sets.sort_by(set => (set.size, set[..]))
  sets.map(set => set.map(item => copy names[item]))
}

// What it takes to turn a need into a goal, whose items are the capabilities that can change.
type Question {
  direction: Direction,
  stand_ins: read StandIns,
  items: Map<Text, Size>,
  health: read Health,
}

fn Question.goal(self, need: Need) -> Goal {
  match need {
    :capability(name) => {
      others = @stand_ins.replacing(name).map(stand_in => @capability(stand_in.provider))
      @group(1, [@capability(name)] + others)
    }
    :only(name) => @capability(name)
    :all_of(parts) => @group(parts.size, parts.map(part => @goal(part)))
    :any_of(parts) => @group(1, parts.map(part => @goal(part)))
    :at_least(count, parts) => @group(count, parts.map(part => @goal(part)))
  }
}

// A group that needs `count` parts breaks when it loses one more than it can spare.
fn Question.group(self, count: Size, take parts: List<Goal>) -> Goal {
  match @direction {
    :repair => goals.at_least(count, parts)
    :failure => goals.at_least(parts.size - count + 1, parts)
  }
}

fn Question.capability(self, name: Str) -> Goal {
  if is_up(@health, [], name) == (@direction == :repair) { return goals.reached() }
  :item(@items.get(name) else panic("a policy's names are declared"))
}
