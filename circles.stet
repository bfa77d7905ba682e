// Puts capabilities in an order that has each one after those that it depends on, or finds a
// circle. The package `graph` can do this too, but isn't proved to end, or that its circle is a
// real one.

// For each capability, those that it depends on directly.
pub type Links = Map<Text, List<Text>>

// Each of these depends on the next, and the last on the first.
pub data Circle { names: List<Text> }

// A capability that can't be placed until these others have been.
type Visit { name: Text, awaited: List<Text> }

// The path is kept in a list, and not on the stack, so that a chain can be of any length.
internal fn in_order(links: Links) -> List<Text> fails Circle {
  var unseen = Set.of(links.keys()), placed = Set<Text>()
  for start, awaited in links {
    if not unseen.swap_remove(start) { continue }
    var path: List<Visit> = [Visit { name: start, awaited }]
    while path.last() is some(visit) {
      next = visit.awaited.last() else {
        placed.add(visit.name)
        _ = path.pop()
        continue
      }

      if placed.has(next) {
        _ = path[path.size - 1].awaited.pop()
      } else if unseen.swap_remove(next) {
        path.push(Visit { name: next, awaited: links.get(next) else never })
      } else {
        from = path.find_where(earlier => earlier.name == next) else never
        fail Circle { names: path[from..].map(each => copy each.name) }
      }
    }
  }

  placed.into_list()
}
