part of dependencies

// Nothing is taken away from a set that meets its own dependencies.
proof fn the_self_sufficient_work(
  up: SpecSet<Text>,
  names: SpecSet<Text>,
  dependencies: [Dependency],
  stand_ins: [StandIn],
) {
  require up.has_all(names), is_self_sufficient(names, dependencies, stand_ins)
  claim working_among(up, dependencies, stand_ins).has_all(names)
  decreases up.size()

  unmet = dependencies.first_where(
    each => up.has(each.capability) and not supports(up, stand_ins, each.need)
  ) else return
  needs.more_still_supports(names, up, stand_ins, unmet.need)
  the_self_sufficient_work(up.without(unmet.capability), names, dependencies, stand_ins)
}

pub proof fn more_still_works(
  fewer: SpecSet<Text>,
  more: SpecSet<Text>,
  dependencies: [Dependency],
  stand_ins: [StandIn],
) {
  require more.has_all(fewer)
  claim working_among(more, dependencies, stand_ins)
    .has_all(working_among(fewer, dependencies, stand_ins))

  the_self_sufficient_work(
    more,
    working_among(fewer, dependencies, stand_ins),
    dependencies,
    stand_ins,
  )
}

// A capability works if it's reported up and its dependencies are met by capabilities that work.
pub proof fn working_is_as_defined(
  up: SpecSet<Text>,
  dependencies: [Dependency],
  stand_ins: [StandIn],
  name: Text,
) {
  spec working = working_among(up, dependencies, stand_ins)

  claim working.has(name) == (up.has(name) and sustains(working, dependencies, stand_ins, name))

  if up.has(name) and sustains(working, dependencies, stand_ins, name) {
    more = working.with_key(name)
    prove every each in dependencies {
      if more.has(each.capability) { supports(more, stand_ins, each.need) }
    } by {
      needs.more_still_supports(working, more, stand_ins, each.need)
    }

    // With this capability, what works still meets its own dependencies. So it wasn't taken away.
    the_self_sufficient_work(up, more, dependencies, stand_ins)
  }
}

pub proof fn unrelated_ones_are_ignored(
  up: SpecSet<Text>,
  dependencies: [Dependency],
  stand_ins: [StandIn],
  need: Need,
) {
  spec working = working_among(up, dependencies, stand_ins)

  require are_unrelated(dependencies, stand_ins, need)

  claim supports(working, stand_ins, need) == supports(up, stand_ins, need)

  match need {
    :capability(_) | :only(_) => {
      prove every name: Text {
        if relies_on(need, stand_ins, name) { working.has(name) == up.has(name) }
      } by {
        working_is_as_defined(up, dependencies, stand_ins, name)
      }
    }
    :all_of(parts) | :any_of(parts) | :at_least(_, parts) => {
      prove every part in parts {
        supports(working, stand_ins, part) == supports(up, stand_ins, part)
      } by {
        unrelated_ones_are_ignored(up, dependencies, stand_ins, part)
      }
    }
  }
}

// None of a circle can be the first of it to be placed.
pub proof fn an_order_has_no_circle(linked: Links, order: [Text], names: [Text]) {
  require circles.is_ordered(linked, order), circles.is_circle(linked, names)
  claim every name in names { not order.has(name) }
  decreases order.size

  last = order.last() else return
  an_order_has_no_circle(linked, order[..order.size - 1], names)
  at = names.find(last) else return
  prove circles.leads_to(linked, last, names[if at + 1 < names.size { at + 1 } else { 0 }])
}
