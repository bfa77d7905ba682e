// Checks a search on random goals, by trying every set of their items.
import random { Rng }
import ../goals { Goal }

pub const item_count = 8

pub fn check(search: fn(Goal, Size) -> Set<List<Size>>) {
  for seed in 0..300 {
    var rng = random.new(seed)
    goal = random_goal(edit rng, 3)
    max_size = rng.below(7)
    found = search(goal, max_size)
    expect found.all(set => set.size <= max_size and reaches(goal, set))
    for bits in 0..(1 << item_count) {
      taken = List.filled_by(item_count, item => Size(item)).filter(item => (bits >> item) % 2 == 1)
      if taken.size <= max_size and reaches(goal, taken) {
        expect found.any(set => set.all(item => taken.has(item)))
      }
    }
  }
}

fn random_goal(edit rng: Rng, depth: Int) -> Goal {
  if rng.below(1 + 2 * depth) == 0 { return :item(rng.below(item_count)) }
  parts = List.filled_by(2 + rng.below(3), _ => random_goal(edit rng, depth - 1))
  :at_least(1 + rng.below(parts.size), parts)
}

fn reaches(goal: Goal, taken: [Size]) -> Bool {
  match goal {
    :item(item) => taken.has(item)
    :at_least(count, parts) => parts.count(part => reaches(part, taken)) >= count
  }
}
