// What the tests share. This isn't a .tests file, so that test/large.stet can use it too.
import modes { Choice, Dependency, Failure, Health, Mode, Need, Policy, Repair, StandIn }
import tasks

// Only these capabilities are up, and the rest are left out.
pub fn just(up: [Text]) -> Health { Map.of(up, name => (copy name, modes.Status.up)) }

// Each of `names` is up, but for those in `down` and `unknown`.
pub fn all_but(names: [Text], down: [Text], unknown: [Text] = []) -> Health {
  var health = just(names)
  for name in down { health[name] = :down }
  for name in unknown { health[name] = :unknown }
  health
}

// A policy whose only mode is named "on".
pub fn one_mode(
  names: [Text],
  need: Need,
  stand_ins: [StandIn] = [],
  dependencies: [Dependency] = [],
) -> Policy {
  Policy(names, [Mode { name: "on", need }], stand_ins, dependencies)
}

pub fn describe(choice: Choice?) -> Text {
  made = choice else return "no mode"
  "{made.mode}: [{made.providers.map(use => copy use.provider).join(" ")}] at {made.penalty}"
}

pub fn describe_repairs(repairs: [Repair]) -> List<Text> {
  repairs.map(repair => "{repair.capabilities.join("+")}: {repair.mode}")
}

pub fn describe_failures(failures: [Failure]) -> List<Text> {
  failures.map(failure => "{failure.capabilities.join("+")}: {failure.mode else "no mode"}")
}

// Fails if the call computes for longer than this. A test measures that in steps, so it doesn't
// depend on the machine.
pub fn in_time<R: Copy + Owned, E: Copy>(limit: Duration, call: concurrent fn() -> R fails E) -> R {
  tasks.isolated(limits: tasks.Limits { cpu: :total(limit) }, call)
}
