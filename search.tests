import random { Rng }
import ./race

fn any_of(items: [Size]) -> Goal { at_least(1, items.map(item => Goal.item(item))) }

fn sets(goal: Goal, max_size: Size) -> List<List<Size>> {
  small_sets(goal, max_size).keys().sorted()
}

test "a settled goal has the empty set, or none" {
  expect sets(goals.reached(), 0) == [[]]
  expect sets(goals.impossible(), 9).is_empty()
}

test "sets are found up to the size that's asked for" {
  goal = at_least(2, [any_of([0, 1]), any_of([1, 2])])
  expect sets(goal, 0).is_empty()
  expect sets(goal, 1) == [[1]]
  expect sets(goal, 2).has([1]) and sets(goal, 2).has([0, 2])
}

test "if no item is shared, just the minimal sets are found" {
  goal = at_least(2, [any_of([0, 1]), at_least(2, [:item(2), :item(3)]), :item(4)])
  expect sets(goal, 9) == [[0, 2, 3], [0, 4], [1, 2, 3], [1, 4], [2, 3, 4]]
}

fn random_goal(edit rng: Rng, depth: Int) -> Goal {
  if rng.below(1 + 2 * depth) == 0 { return :item(rng.below(8)) }
  parts = List.filled_by(2 + rng.below(3), _ => random_goal(edit rng, depth - 1))
  :at_least(1 + rng.below(parts.size), parts)
}

fn works(goal: Goal, taken: [Size]) -> Bool {
  match goal {
    :item(item) => taken.has(item)
    :at_least(count, parts) => parts.count(part => works(part, taken)) >= count
  }
}

test "every set that's found works, and every small set that works contains one" {
  for seed in 0..300 {
    var rng = random.new(seed)
    goal = random_goal(edit rng, 3)
    max_size = rng.below(7)
    found = sets(goal, max_size)
    expect found.all(set => set.size <= max_size and works(goal, set))
    for bits in 0..256 {
      taken = List.filled_by(8, item => Size(item)).filter(item => (bits >> item) % 2 == 1)
      if taken.size <= max_size and works(goal, taken) {
        expect found.any(set => set.all(item => taken.has(item)))
      }
    }
  }
}

test "the race's sets work too, and every small set that works contains one" {
  for seed in 0..300 {
    var rng = random.new(seed)
    goal = random_goal(edit rng, 3)
    max_size = rng.below(7)
    found = race.small_sets(goal, 8, max_size)
    expect found.all(set => set.size <= max_size and works(goal, set))
    for taken in sets(goal, max_size) { expect found.any(set => set.all(item => taken.has(item))) }
  }
}
