import ./random_goals

fn any_of(items: [Size]) -> Goal { at_least(1, items.map(item => Goal.item(item))) }

fn sets(goal: Goal, max_size: Size) -> List<List<Size>> {
  small_sets(goal, max_size).keys().sorted()
}

test "a settled goal has the empty set, or none" {
  expect sets(goals.reached(), 0) == [[]]
  expect sets(goals.impossible(), 9).is_empty()
}

test "sets are found up to the size that's asked for" {
  goal = at_least(2, [any_of([0, 1]), any_of([1, 2])])
  expect sets(goal, 0).is_empty()
  expect sets(goal, 1) == [[1]]
  expect sets(goal, 2).has([1]) and sets(goal, 2).has([0, 2])
}

test "if no item is shared, just the minimal sets are found" {
  goal = at_least(2, [any_of([0, 1]), at_least(2, [:item(2), :item(3)]), :item(4)])
  expect sets(goal, 9) == [[0, 2, 3], [0, 4], [1, 2, 3], [1, 4], [2, 3, 4]]
}

test "every set that's found works, and every small set that works contains one" {
  random_goals.check((goal, max_size) => small_sets(goal, max_size))
}
