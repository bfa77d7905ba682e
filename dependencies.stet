// What capabilities need of each other.

part proofs/dependencies

import ./circles { Circle, Links }
import ./needs { Need, StandIn, StandIns, mentions, supports }

// Says that `capability` only works while `need` is met by capabilities that work.
pub data Dependency { capability: Text, need: Need }

// Returns the names, with each one after all that it depends on.
internal fn in_order(names: [Text], dependencies: [Dependency], stand_ins: StandIns) -> List<Text>
    fails Circle {
  proved require every each in dependencies {
    names.has(each.capability) and every other: Text {
      if relies_on(each.need, stand_ins.listed, other) { names.has(other) }
    }
  }

  claim if succeeds {
    every name: Text { result.has(name) == names.has(name) }
  }

  claim if succeeds {
    every at, name in result {
      every each in dependencies {
        every other: Text {
          if each.capability == name and relies_on(each.need, stand_ins.listed, other) {
            result[..at].has(other)
          }
        }
      }
    }
  }

  claim if succeeds {
    every circle: List<Text> { not is_circle(dependencies, stand_ins.listed, circle) }
  }

  claim if fails Circle(circle) {
    is_circle(dependencies, stand_ins.listed, circle.names)
      and circle.names.all_distinct(name => name)
  }

  linked = links(names, dependencies, stand_ins)
  order = circles.in_order(linked)
  prove every circle: List<Text> { not is_circle(dependencies, stand_ins.listed, circle) } by {
    if is_circle(dependencies, stand_ins.listed, circle) {
      an_order_has_no_circle(linked, order, circle)
    }
  }

  order
}

// Links each capability to those that its dependencies name, and the stand-ins that count there.
fn links(names: [Text], dependencies: [Dependency], stand_ins: StandIns) -> Links {
  proved require every dependency in dependencies { names.has(dependency.capability) }
  claim every name: Text { result.has(name) == names.has(name) }
  claim are_linked(result, dependencies, stand_ins.listed)

  var linked = Links()
  for name in names { linked[name] = [] }
  for at, dependency in dependencies {
    invariant every name: Text { linked.has(name) == names.has(name) }
    invariant are_linked(linked, dependencies[..at], stand_ins.listed)

    edit others = linked.get(dependency.capability) else never
    others.append(relied_on_by(dependency.need, stand_ins).into_list())
  }

  linked
}

// Whether any of these needs relies on a capability that has a dependency.
internal fn matter_to(dependencies: [Dependency], wanted: [Need], stand_ins: StandIns) -> Bool {
  claim result == any need in wanted { not are_unrelated(dependencies, stand_ins.listed, need) }

  dependents = Set.of(dependencies.map(dependency => copy dependency.capability))
  wanted.any(need => relied_on_by(need, stand_ins).any(name => dependents.has(name)))
}

// Returns the capabilities that a need relies on. A name's stand-ins are only looked up once,
// however many places it's written in.
internal fn relied_on_by(need: Need, stand_ins: StandIns) -> Set<Text> {
  claim every name: Text { result.has(name) == relies_on(need, stand_ins.listed, name) }

  var found = Set<Text>(), with_stand_ins = Set<Text>()
  add_names(need, edit found, edit with_stand_ins)
  for at, name in with_stand_ins.keys() {
    invariant every other: Text {
      found.has(other)
        == (mentions(need, other) or any each in stand_ins.listed {
          each.provider == other and with_stand_ins.keys()[..at].has(each.replaces)
        })
    }

    found.extend(stand_ins.replacing(name).map(stand_in => copy stand_in.provider))
  }

  found
}

fn add_names(need: Need, edit named: Set<Text>, edit with_stand_ins: Set<Text>) {
  claim every name: Text {
    named.has(name) == ((old named).has(name) or mentions(need, name))
  }

  claim every name: Text {
    with_stand_ins.has(name)
      == ((old with_stand_ins).has(name) or needs.allows_stand_in(need, name))
  }

  match need {
    :only(name) => named.add(name)
    :capability(name) => {
      named.add(name)
      with_stand_ins.add(name)
    }
    :all_of(parts) | :any_of(parts) | :at_least(_, parts) => for part in parts {
      add_names(part, edit named, edit with_stand_ins)
    }
  }
}

// The capabilities that work if these are reported up. They're what's left once each with an unmet
// dependency has been taken away.
pub spec fn working_among(
  up: SpecSet<Text>,
  dependencies: [Dependency],
  stand_ins: [StandIn],
) -> SpecSet<Text> {
  claim up.has_all(result)
  claim is_self_sufficient(result, dependencies, stand_ins)
  claim if dependencies.size == 0 { identical(result, up) }
  decreases up.size()

  unmet = dependencies.first_where(
    each => up.has(each.capability) and not supports(up, stand_ins, each.need)
  ) else return up
  working_among(up.without(unmet.capability), dependencies, stand_ins)
}

// Whether these capabilities meet all of their own dependencies.
spec fn is_self_sufficient(
  names: SpecSet<Text>,
  dependencies: [Dependency],
  stand_ins: [StandIn],
) -> Bool {
  every each in dependencies {
    if names.has(each.capability) { supports(names, stand_ins, each.need) }
  }
}

// Whether these capabilities meet each dependency of the one with this name.
pub spec fn sustains(
  working: SpecSet<Text>,
  dependencies: [Dependency],
  stand_ins: [StandIn],
  name: Text,
) -> Bool {
  every each in dependencies {
    if each.capability == name { supports(working, stand_ins, each.need) }
  }
}

// Whether each of these depends on the next, and the last on the first.
pub spec fn is_circle(dependencies: [Dependency], stand_ins: [StandIn], names: [Text]) -> Bool {
  names.size > 0
    and depends_on(dependencies, stand_ins, names[names.size - 1], names[0])
    and every i in 1..names.size { depends_on(dependencies, stand_ins, names[i - 1], names[i]) }
}

pub spec fn depends_on(
  dependencies: [Dependency],
  stand_ins: [StandIn],
  name: Text,
  other: Text,
) -> Bool {
  any each in dependencies {
    each.capability == name and relies_on(each.need, stand_ins, other)
  }
}

// Whether a capability is named anywhere in a need, or is a stand-in that would count there.
pub spec fn relies_on(need: Need, stand_ins: [StandIn], name: Text) -> Bool {
  mentions(need, name) or any stand_in in stand_ins {
    stand_in.provider == name and needs.allows_stand_in(need, stand_in.replaces)
  }
}

pub spec fn are_unrelated(dependencies: [Dependency], stand_ins: [StandIn], need: Need) -> Bool {
  every each in dependencies { not relies_on(need, stand_ins, each.capability) }
}

pub spec fn are_linked(linked: Links, dependencies: [Dependency], stand_ins: [StandIn]) -> Bool {
  every name: Text {
    every other: Text {
      circles.leads_to(linked, name, other) == depends_on(dependencies, stand_ins, name, other)
    }
  }
}
