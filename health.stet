// What's working, and what would be if some capabilities changed.

pub type Status = up | down | unknown

// Each capability's status, by its name. One that's left out is unknown.
pub type Health = Map<Text, Status>

// Whether a capability would be up if each of `changed` went the other way, so that those which are
// up failed, and the rest were repaired.
pub fn is_up(health: Health, changed: [Text], name: Str) -> Bool {
  (health.get(name) == :up) != changed.any(other => other == name)
}
