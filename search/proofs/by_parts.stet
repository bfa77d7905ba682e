part of by_parts

pub spec fn Search.is_for(self, goal: Goal, max_size: Size) -> Bool {
  identical(@goal, goal) and @max_size == max_size
}

pub spec fn Search.steps_left(self) -> Int {
  claim result >= 0

  @pending.sum(waiting => most_steps(weight(waiting.goal)))
}

// Whether these items include the branch's, and reach its goal.
spec fn Branch.is_finished_by(self, items: [Size]) -> Bool {
  (every item in @taken { items.has(item) }) and holds(@goal, items)
}

// Whether whatever finishes this branch finishes the other.
spec fn Branch.narrows(self, other: Branch) -> Bool {
  every items: List<Size> {
    if @is_finished_by(items) { other.is_finished_by(items) }
  }
}

// Whether the branch has only items of the whole goal, and can't take any of them a second time.
spec fn Branch.draws_on(self, whole: Goal) -> Bool {
  @taken.all_distinct(item => item)
    and (every item in @taken { mentions(whole, item) and not mentions(@goal, item) })
    and every item: Size {
      if mentions(@goal, item) { mentions(whole, item) }
    }
}

// The wanted items that the branch hasn't taken.
spec fn Branch.missing(self, wanted: [Size]) -> [Size] {
  claim result.size <= wanted.size
  claim every item: Size {
    result.has(item) == (wanted.has(item) and not @taken.has(item))
  }

  wanted.filter(item => not @taken.has(item))
}

// Whether the branch has taken only wanted items, and the rest of them finish it and fit.
spec fn Branch.leads_to(self, wanted: [Size], max_size: Size) -> Bool {
  (every item in @taken { wanted.has(item) })
    and holds(@goal, @missing(wanted))
    and @taken.size + @missing(wanted).size <= max_size
}

proof fn taking_leaves_fewer_missing(before: Branch, after: Branch, item: Size, wanted: [Size]) {
  require after.taken == before.taken + [item]
  claim after.missing(wanted).size + Int(before.missing(wanted).has(item))
    <= before.missing(wanted).size

  if wanted.size > 0 {
    taking_leaves_fewer_missing(before, after, item, wanted[..wanted.size - 1])
  }
}

// Whether settling this part would get the search any nearer its end.
spec fn Branch.can_fork_on(self, part: Goal) -> Bool {
  is_open(part) and if part is :item(item) { mentions(@goal, item) } else { offers(@goal, part) }
}

spec fn Branch.is_simpler_than(self, other: Branch) -> Bool {
  is_simplified(@goal) and weight(@goal) < weight(other.goal)
}
