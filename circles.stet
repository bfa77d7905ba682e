// Puts capabilities in an order that has each one after those that it depends on, or finds a
// circle. The package `graph` can do this too, but isn't proved to end, or that its circle is a
// real one.

// For each capability, those that it depends on directly.
pub type Links = Map<Text, List<Text>>

// Each of these depends on the next, and the last on the first.
pub data Circle { names: List<Text> }

// A capability that can't be placed until these others have been.
type Visit { name: Text, awaited: List<Text> }

internal fn in_order(links: Links) -> List<Text> fails Circle {
  proved require every _, others in links {
    every other in others { links.has(other) }
  }

  claim if succeeds { is_ordered(links, result) }
  claim if succeeds {
    every name: Text { result.has(name) == links.has(name) }
  }

  claim if fails Circle { names } { is_circle(links, names) and names.all_distinct(name => name) }

  var unseen = Set.of(links.keys()), placed = Set<Text>()
  for start, awaited in links {
    invariant is_ordered(links, placed.keys())
    invariant every name: Text { links.has(name) == (unseen.has(name) or placed.has(name)) }
    invariant every name in unseen { _rest.has(name) }

    if not unseen.swap_remove(start) { continue }
    place(Visit { name: start, awaited }, links, edit unseen, edit placed)
  }

  placed.keys()
}

// Places a capability, after all that it depends on. The path is kept in a list, and not on the
// stack, so that a chain can be of any length.
fn place(take start: Visit, links: Links, edit unseen: Set<Text>, edit placed: Set<Text>)
    fails Circle {
  proved require every _, others in links {
    every other in others { links.has(other) }
  }

  proved require links.get(start.name) == start.awaited, not unseen.has(start.name)
  proved require every name: Text {
    links.has(name) == (unseen.has(name) or placed.has(name) or name == start.name)
  }

  proved require is_ordered(links, placed.keys())
  claim if succeeds { is_ordered(links, placed.keys()) }
  claim if succeeds {
    every name: Text { links.has(name) == (unseen.has(name) or placed.has(name)) }
  }

  claim every name in unseen { (old unseen).has(name) }
  claim if fails Circle { names } { is_circle(links, names) and names.all_distinct(name => name) }

  var path: List<Visit> = [start]
  while path.last() is some(visit) {
    invariant is_ordered(links, placed.keys())
    invariant every name in unseen { (old unseen).has(name) }
    invariant every name in placed { links.has(name) }
    invariant every name, _ in links {
      unseen.has(name) or placed.has(name) or any each in path { each.name == name }
    }

    invariant every each in path { each.is_waiting(links, placed) and not unseen.has(each.name) }
    invariant every i in 1..path.size { leads_to(links, path[i - 1].name, path[i].name) }
    invariant path.all_distinct(each => each.name)
    decreases (unseen.size, path.sum(each => each.awaited.size + 1))

    next = visit.awaited.last() else {
      placed.add(visit.name)
      _ = path.pop()
      continue
    }

    if placed.has(next) {
      _ = path[path.size - 1].awaited.pop()
    } else if unseen.swap_remove(next) {
      path.push(Visit { name: next, awaited: links.get(next) else never })
    } else {
      from = path.find_where(earlier => earlier.name == next) else never
      fail Circle { names: path[from..].map(each => copy each.name) }
    }
  }
}

// Whether the visit awaits only its own links, and all of those that aren't placed.
spec fn Visit.is_waiting(self, links: Links, placed: Set<Text>) -> Bool {
  links.get(@name) is some(others)
    and (every other in @awaited { others.has(other) })
    and every other in others { placed.has(other) or @awaited.has(other) }
}

pub spec fn leads_to(links: Links, name: Text, other: Text) -> Bool {
  links.get(name) is some(others) and others.has(other)
}

pub spec fn is_ordered(links: Links, order: [Text]) -> Bool {
  every at, name in order {
    links.get(name) is some(others) and every other in others { order[..at].has(other) }
  }
}

pub spec fn is_circle(links: Links, names: [Text]) -> Bool {
  names.size > 0
    and leads_to(links, names[names.size - 1], names[0])
    and every i in 1..names.size { leads_to(links, names[i - 1], names[i]) }
}
