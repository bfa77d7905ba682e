import ./random_goals { item_count }

test "every set that's found works, and every small set that works contains one" {
  random_goals.check((goal, max_size) => small_sets(GoalQuery(goal, item_count, max_size)))
}
