// What's reported up, what would be if some capabilities changed, and what works.

pub type Status = up | down | unknown

// Each capability's status, by its name. One that's left out is unknown.
pub type Health = Map<Text, Status>

pub fn is_up(health: Health, name: Str) -> Bool { health.get(name) == :up }

// Whether a capability would be up if each of `changed` went the other way, so that those which are
// up failed, and the rest were repaired.
pub fn is_up_after(health: Health, changed: Set<Text>, name: Str) -> Bool {
  claim result == up_after(health, changed.keys()).has(name)

  is_up(health, name) != changed.has(name)
}

// The capabilities that work. Without dependencies that's all that's reported up, and the health
// needn't be copied.
pub type Working = as_reported(read Health) | just(Set<Text>)

// Without `inline`, a large drain is measurably slower.
pub inline fn Working.has(self, name: Str) -> Bool {
  claim result == @names().has(name)

  match self {
    :as_reported(health) => is_up(health, name)
    :just(names) => names.has(name)
  }
}

pub spec fn Working.names(self) -> SpecSet<Text> {
  match self {
    :as_reported(health) => reported_up(health)
    :just(names) => SpecSet.of(names.keys())
  }
}

// The capabilities that are reported up, whether or not their dependencies let them work.
pub spec fn reported_up(health: Health) -> SpecSet<Text> {
  claim every name: Text { result.has(name) == (health.get(name) == :up) }

  SpecSet.of(health.keys()).filter(name => health.get(name) == :up)
}

// The capabilities that would be up if each of `changed` went the other way.
pub spec fn up_after(health: Health, changed: [Text]) -> SpecSet<Text> {
  claim every name: Text {
    result.has(name) == (reported_up(health).has(name) != changed.has(name))
  }

  // Every real name passes the filter on its size, which an importer's proof has to be told.
  up = reported_up(health)
  up.union(SpecSet.of(changed.filter(name => name.size <= Size.max_items())))
    .filter(name => up.has(name) != changed.has(name))
}
