// The searches and the circuits number the capabilities, and call them items. This module goes from
// names to items and back, and has the terms for claims about sets of either.

internal fn number(names: [Text]) -> Map<Text, Size> {
  claim if names.all_distinct(name => name) { are_numbered(names, result) }

  var items = Map<Text, Size>()
  for item, name in names { items[name] = item }
  items
}

internal fn names_of(items: [Size], names: [Text]) -> List<Text> {
  proved require every item in items { item < names.size }
  claim spells(names, items, result) and names_fit(result)

  var named = List<Text>()
  named.reserve(items.size)
  for item in items { named.push(names[item]) }
  named
}

// Names the items of each set. Smaller sets come first, and the order of `names` settles the rest.
internal fn in_order(found: Set<List<Size>>, names: [Text]) -> List<List<Text>> {
  proved require names.all_distinct(name => name)
  proved require every set in found {
    is_ascending(set) and every item in set { item < names.size }
  }

  claim are_tidy(result)
  claim every named in result {
    names_fit(named) and any set in found { spells(names, set, named) }
  }

  claim every set in found {
    any named in result { spells(names, set, named) }
  }

  var sets = found.keys()
  sets.sort()
  sets.sort_by_int(set => set.size)
  named = sets.map(set => names_of(set, names))
  prove every set in found { sets.has(set) }
  prove every at, set in sets { spells(names, set, named[at]) }
  proof naming_is_tidy(names, sets, named)
  named
}

pub spec fn are_numbered(names: [Text], items: Map<Text, Size>) -> Bool {
  (every name, item in items { item < names.size and names[item] == name })
    and every item, name in names { items.get(name) == item }
}

// Whether `named` has the name of each of the items.
pub spec fn spells(names: [Text], items: [Size], named: [Text]) -> Bool {
  named.size == items.size
    and every i, item in items { item < names.size and named[i] == names[item] }
}

pub spec fn has_subset(sets: Set<List<Size>>, wanted: [Size]) -> Bool {
  any set in sets {
    every item in set { wanted.has(item) }
  }
}

pub spec fn is_ascending(items: [Size]) -> Bool {
  every i in 0..items.size {
    every j in 0..i { items[j] < items[i] }
  }
}

pub spec fn is_within(part: [Text], whole: [Text]) -> Bool {
  every name in part { whole.has(name) }
}

pub spec fn are_same(one: [Text], other: [Text]) -> Bool {
  is_within(one, other) and is_within(other, one)
}

// Whether no set has a name twice, no two have the same names, and smaller ones come first.
pub spec fn are_tidy(sets: [List<Text>]) -> Bool {
  (every set in sets { set.all_distinct(name => name) }) and every i in 0..sets.size {
    every j in 0..i {
      not are_same(sets[j], sets[i]) and sets[j].size <= sets[i].size
    }
  }
}

// Whether a proof's list is one that a program could hold. The prover infers that here, but not
// when it checks these lemmas again for an importer.
pub spec fn names_fit(names: [Text]) -> Bool {
  names.size <= Size.max_items() and every name in names { name.size <= Size.max_items() }
}

proof fn naming_is_tidy(names: [Text], sets: [List<Size>], named: [List<Text>]) {
  require names.all_distinct(name => name), every set in sets { is_ascending(set) }
  require every i in 0..sets.size {
    every j in 0..i { sets[j] != sets[i] and sets[j].size <= sets[i].size }
  }

  require named.size == sets.size, every at, set in sets { spells(names, set, named[at]) }
  claim are_tidy(named)

  prove every i in 0..sets.size {
    every j in 0..i { not are_same(named[j], named[i]) }
  } by {
    if are_same(named[j], named[i]) { same_members_sorted(sets[j], sets[i], (a, b) => a < b) }
  }
}
