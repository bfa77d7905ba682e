part of changes

// Whether the names and the items stand for the same capabilities, all of which can change.
spec fn Question.matches(self, changed: [Text], taken: [Size]) -> Bool {
  (every name in changed { reported_up(@health).has(name) == (@direction == :failure) })
    and every name, item in @items { changed.has(name) == taken.has(item) }
}

// Whether the goal is reached by just the changes that turn the need.
spec fn Question.expresses(self, goal: Goal, need: Need) -> Bool {
  every changed: List<Text> {
    every taken: List<Size> {
      if @matches(changed, taken) {
        holds(goal, taken) == turns(@direction, need, @stand_ins.listed, @health, changed)
      }
    }
  }
}

spec fn Question.expresses_name(self, goal: Goal, name: Str) -> Bool {
  every changed: List<Text> {
    every taken: List<Size> {
      if @matches(changed, taken) {
        holds(goal, taken) == (up_after(@health, changed).has(name) == (@direction == :repair))
      }
    }
  }
}

spec fn Question.group_holds(self, count: Int, parts: [Goal], taken: [Size]) -> Bool {
  reached = goals.reached_count(parts, taken)
  if @direction == :repair { reached >= count } else { parts.size - reached < count }
}

spec fn Question.numbers(self, changed: [Text]) -> [Size] {
  claim result.size <= changed.size
  claim every item: Size {
    result.has(item) == any name in changed { @items.get(name) == item }
  }

  changed.filter_map(name => @items.get(name))
}

spec fn Question.has_items_for(self, need: Need) -> Bool {
  every name: Text {
    if relies_on(need, @stand_ins.listed, name) { @items.has(name) }
  }
}

// Whether the goal is simplified, and each of its items is the number of some name.
spec fn Question.is_well_formed(self, goal: Goal) -> Bool {
  is_simplified(goal) and every item: Size {
    if goals.mentions(goal, item) {
      any _, number in @items { number == item }
    }
  }
}

spec fn items_fit(items: [Size]) -> Bool {
  items.size <= Size.max_items() and every item in items { 0 <= item <= 1 << 56 }
}

proof fn numbers_match(question: Question, names: [Text], wanted: [Text]) {
  require are_numbered(names, question.items),
    can_change(question.direction, question.health, wanted)
  claim question.matches(wanted, question.numbers(wanted))
}

proof fn names_match(
  question: Question,
  names: [Text],
  wanted: [Text],
  set: [Size],
  named: [Text],
) {
  require are_numbered(names, question.items),
    can_change(question.direction, question.health, wanted)
  require every item in set { question.numbers(wanted).has(item) }
  require named.size == set.size,
    every i, item in set { item < names.size and named[i] == names[item] }
  claim is_within(named, wanted) and question.matches(named, set)
}

spec fn Question.met_count(self, parts: [Need], changed: [Text]) -> Int {
  parts.count(part => supports(up_after(@health, changed), @stand_ins.listed, part))
}

proof fn parts_turn_together(
  question: Question,
  parts: [Need],
  part_goals: [Goal],
  changed: List<Text>,
  taken: List<Size>,
) {
  require parts.size <= Size.max_items()
  require part_goals.size == parts.size,
    every i, part in parts { question.expresses(part_goals[i], part) }
  require question.matches(changed, taken), names_fit(changed), items_fit(taken)

  spec met = question.met_count(parts, changed)

  claim goals.reached_count(part_goals, taken)
    == if question.direction == :repair { met } else { parts.size - met }

  if parts.size > 0 {
    parts_turn_together(
      question,
      parts[..parts.size - 1],
      part_goals[..parts.size - 1],
      changed,
      taken,
    )
  }
}

proof fn alternatives_turn_together(
  question: Question,
  name: Text,
  others: [StandIn],
  alternatives: [Goal],
  changed: List<Text>,
  taken: List<Size>,
) {
  require every other in others {
    other.replaces == name and question.stand_ins.listed.has(other)
  }

  require every other in question.stand_ins.listed {
    if other.replaces == name { others.has(other) }
  }

  require name.size <= Size.max_items()
  require alternatives.size == others.size + 1, question.expresses_name(alternatives[0], name)
  require every i, other in others { question.expresses_name(alternatives[i + 1], other.provider) }
  require question.matches(changed, taken), names_fit(changed), items_fit(taken)
  claim question.group_holds(1, alternatives, taken) == turns(
    question.direction,
    :capability(name),
    question.stand_ins.listed,
    question.health,
    changed,
  )

  up = up_after(question.health, changed)
  is_repair = question.direction == :repair

  prove supports(up, question.stand_ins.listed, :capability(name))
    == any each in alternatives { holds(each, taken) == is_repair }
}

proof fn a_subset_turns_too(
  question: Question,
  names: [Text],
  need: Need,
  goal: Goal,
  sets: [List<Size>],
  named: [List<Text>],
  wanted: [Text],
) {
  require every set in sets { items_fit(set) }
  require every set in named { names_fit(set) }
  require are_numbered(names, question.items),
    can_change(question.direction, question.health, wanted)
  require question.expresses(goal, need), every set in sets { holds(goal, set) }
  require any set in sets {
    every item in set { question.numbers(wanted).has(item) }
  }

  require every set in sets {
    any each in named { spells(names, set, each) }
  }

  claim any set in named {
    is_within(set, wanted)
      and turns(question.direction, need, question.stand_ins.listed, question.health, set)
  }

  if sets.find_where(set => set.all(item => question.numbers(wanted).has(item))) is some(at) {
    spelled = named.find_where(each => spells(names, sets[at], each)) else return
    names_match(question, names, wanted, sets[at], named[spelled])
  }
}
