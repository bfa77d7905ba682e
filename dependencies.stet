// What capabilities need of each other.

import ./circles { Links }
import ./needs { Need, StandIns }

// Says that `capability` only works while `need` is met by capabilities that work.
pub data Dependency { capability: Text, need: Need }

// Links each capability to those that its dependencies name, and the stand-ins that count there.
internal fn links(names: [Text], dependencies: [Dependency], stand_ins: StandIns) -> Links {
  var linked = Map.of(names, name => (copy name, List<Text>()))
  for dependency in dependencies {
    edit others = linked.get(dependency.capability) else never
    others.append(providers(dependency.need, stand_ins).into_list())
  }

  linked
}

// A name's stand-ins are only looked up once, however many places it's written in.
fn providers(need: Need, stand_ins: StandIns) -> Set<Text> {
  var found = Set<Text>(), replaceable = Set<Text>()
  add_names(need, edit found, edit replaceable)
  for name in replaceable {
    for stand_in in stand_ins.replacing(name) { found.add(stand_in.provider) }
  }

  found
}

fn add_names(need: Need, edit named: Set<Text>, edit replaceable: Set<Text>) {
  match need {
    :only(name) => named.add(name)
    :capability(name) => {
      named.add(name)
      replaceable.add(name)
    }
    :all_of(parts) | :any_of(parts) | :at_least(_, parts) => for part in parts {
      add_names(part, edit named, edit replaceable)
    }
  }
}
