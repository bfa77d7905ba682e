// Picks the best operating mode that the working capabilities support, says what would restore a
// better one, and finds the small failures that would force a drop.

pub module

must only panic explicitly

part proofs/modes

import ./changes { Direction }
import ./dependencies as depending
import ./health as status { Working, reported_up, up_after }
import ./item_sets { are_same, are_tidy }
import ./needs { StandIns, max_extent, max_nesting }
import ./networks { Rules }
import ./plans
import ./wiring as wired { Wiring }

pub type Need = needs.Need
pub type StandIn = needs.StandIn
pub type Dependency = depending.Dependency
pub type Status = status.Status
pub type Health = status.Health
pub type Use = plans.Use
pub type Blocked = wired.Blocked

pub data Mode { name: Text, need: Need }

// The mode to run in, and how. Its rank is its position among the policy's modes, so 0 is the best.
// `penalty` is the sum of the providers' penalties. `kept` names the providers that are leaving,
// once each, in the order that they were declared.
pub data Choice {
  mode: Text,
  rank: Size,
  providers: List<Use>,
  penalty: Int,
  kept: List<Text> = [],
}

// Returns what to use for a capability, or none if this choice doesn't rely on it.
pub fn Choice.provider_for(self, capability: Str) -> Str? {
  claim terminates
  claim never panics
  claim (result is not none) == any use in @providers { use.capability == capability }
  claim if result is some(provider) {
    any use in @providers { use.capability == capability and use.provider == provider }
  }

  @providers.first_where(use => use.capability == capability)?.provider
}

// Capabilities that are down or unknown, and the better mode that would be chosen if they were up.
pub data Repair { capabilities: List<Text>, mode: Text, rank: Size }

// Capabilities that are up, and the worse mode that would be chosen if they failed. `mode` is none
// if no mode would be left, and `rank` is then the number of modes.
pub data Failure { capabilities: List<Text>, mode: Text?, rank: Size }

pub type Problem =
  | duplicate_capability(Text)
  | duplicate_mode(Text)
  | undeclared(Text)
  | too_large(Text)
  | dependency_too_large(Text)
  | circle(List<Text>)  // Each of these depends on the next, and the last on the first.

Problem is Shown {
  fn text(self) -> Text {
    match self {
      :duplicate_capability(name) => "the capability \"{name}\" is declared twice"
      :duplicate_mode(name) => "two modes are named \"{name}\""
      :undeclared(name) => "\"{name}\" isn't a declared capability"
      :too_large(name) => "the mode \"{name}\" has a need that's nested over {max_nesting.with_commas()} deep, or has over 2^31 parts"
      :dependency_too_large(name) => "the capability \"{name}\" has a dependency that's nested over {max_nesting.with_commas()} deep, or has over 2^31 parts"
      :circle(names) => {
        around = (names + names.first_items(1)).map(name => "\"{name}\"")
        "a capability depends on itself: {around.join(" needs ")}"
      }
    }
  }
}

// An application's capabilities, its modes from best to worst, its stand-ins and its dependencies.
pub type Policy {
  capabilities: Set<Text>,
  modes: List<Mode>,
  stand_ins: StandIns,
  dependencies: ProofOnly<List<Dependency>>,
  reliance: Reliance,
}
  claim every mode in @modes { needs.extent(mode.need, @stand_ins.listed) <= max_extent }

  // Every name is declared.
  claim every mode in @modes {
    every name: Text {
      if needs.mentions(mode.need, name) { @capabilities.has(name) }
    }
  }

  claim every stand_in in @stand_ins.listed {
    @capabilities.has(stand_in.provider) and @capabilities.has(stand_in.replaces)
  }

  claim (@reliance is :no_dependencies) == (@dependencies.size == 0)
  claim @reliance is :relied_on(_) or every mode in @modes {
    depending.are_unrelated(@dependencies, @stand_ins.listed, mode.need)
  }

  claim if @reliance is :unrelated(wiring) | :relied_on(wiring) {
    identical(wiring.network.rules, Rules {
      names: @capabilities.keys(),
      dependencies: @dependencies,
      stand_ins: @stand_ins.listed,
    })
      and wiring.ranking.mode_needs.size == @modes.size
      and every rank, mode in @modes { identical(wiring.ranking.mode_needs[rank], mode.need) }
  }

// Whether a policy has dependencies, and whether its modes rely on any. If they don't, what's
// reported up decides the mode. The wiring then only says what's blocked or leaving, and the lists
// are found as if there were no dependencies.
type Reliance = no_dependencies | unrelated(Wiring) | relied_on(Wiring)

// Names have to be declared because a misspelled one would never be up, and would silently hold the
// application in a worse mode. A need that's too large is refused here, when the application
// starts, since it would otherwise overflow the stack or a sum during an outage.
pub fn Policy.new(
  capabilities: [Text],
  take modes: List<Mode>,
  stand_ins: [StandIn] = [],
  dependencies: [Dependency] = [],
) -> Policy fails Problem {
  claim terminates
  claim never panics except ["deep recursion"]
  claim succeeds
    == (is_valid(capabilities, old modes, stand_ins)
      and are_valid_dependencies(capabilities, stand_ins, dependencies))
  claim if succeeds {
    result.modes == old modes
      and result.stand_ins.listed == stand_ins
      and identical(result.dependencies, dependencies)
  }

  claim if succeeds {
    every name: Text { result.capabilities.has(name) == capabilities.has(name) }
  }

  claim if fails :circle(names) {
    depending.is_circle(dependencies, stand_ins, names) and names.all_distinct(name => name)
  }

  declared = check_capabilities(capabilities)
  indexed = StandIns(stand_ins)
  check_modes(modes, declared, indexed)
  check_stand_ins(stand_ins, declared)
  check_dependencies(dependencies, declared, indexed)
  reliance = reliance_of(declared, modes, indexed, dependencies)
  Policy {
    capabilities: declared,
    modes,
    stand_ins: indexed,
    dependencies: proof_only(dependencies),
    reliance,
  }
}

fn check_capabilities(capabilities: [Text]) -> Set<Text> {
  claim succeeds == capabilities.all_distinct(name => name)
  claim if succeeds {
    every name: Text { result.has(name) == capabilities.has(name) }
  }

  var declared = Set<Text>()
  for at, name in capabilities {
    invariant every other: Text { declared.has(other) == capabilities[..at].has(other) }

    if declared.has(name) { fail Problem.duplicate_capability(name) }
    declared.add(name)
  }

  declared
}

fn check_modes(modes: [Mode], declared: Set<Text>, stand_ins: StandIns) {
  claim succeeds
    == (modes.all_distinct(mode => mode.name)
      and every mode in modes { is_acceptable(mode.need, declared.keys(), stand_ins.listed) })

  var mode_names = Set<Text>()
  for at, mode in modes {
    invariant every name in mode_names {
      any earlier in modes[..at] { earlier.name == name }
    }

    invariant modes[..at].all_distinct(earlier => earlier.name)
    invariant every earlier in modes[..at] {
      mode_names.has(earlier.name)
        and is_acceptable(earlier.need, declared.keys(), stand_ins.listed)
    }

    Mode { name, need } = mode
    if mode_names.has(name) { fail Problem.duplicate_mode(name) }
    mode_names.add(name)
    if needs.measure(need, stand_ins, max_nesting) is none { fail Problem.too_large(name) }
    if needs.first_undeclared(need, declared) is some(other) { fail Problem.undeclared(other) }
  }
}

fn check_stand_ins(stand_ins: [StandIn], declared: Set<Text>) {
  for stand_in in stand_ins {
    if not declared.has(stand_in.provider) { fail Problem.undeclared(stand_in.provider) }
    if not declared.has(stand_in.replaces) { fail Problem.undeclared(stand_in.replaces) }
  }
}

// A circle is found later, when the dependencies are wired.
fn check_dependencies(dependencies: [Dependency], declared: Set<Text>, stand_ins: StandIns) {
  claim succeeds == every each in dependencies {
    declared.has(each.capability) and is_acceptable(each.need, declared.keys(), stand_ins.listed)
  }

  for dependency in dependencies {
    Dependency { capability, need } = dependency
    if not declared.has(capability) { fail Problem.undeclared(capability) }
    if needs.measure(need, stand_ins, max_nesting) is none {
      fail Problem.dependency_too_large(capability)
    }

    if needs.first_undeclared(need, declared) is some(name) { fail Problem.undeclared(name) }
  }
}

fn reliance_of(
  declared: Set<Text>,
  modes: [Mode],
  stand_ins: StandIns,
  dependencies: [Dependency],
) -> Reliance {
  spec names = declared.keys()
  spec listed = stand_ins.listed

  proved require every each in listed { names.has(each.provider) }
  proved require every mode in modes { wired.is_declared(mode.need, names) }
  proved require every each in dependencies {
    names.has(each.capability) and wired.is_declared(each.need, names)
  }

  if dependencies.is_empty() { return :no_dependencies }
  mode_needs = modes.map(mode => copy mode.need)
  is_relied_on = depending.matter_to(dependencies, mode_needs, stand_ins)
  wiring = Wiring(declared.keys(), mode_needs, stand_ins, dependencies) catch circle {
    fail Problem.circle(circle.names)
  }

  if is_relied_on { :relied_on(wiring) } else { :unrelated(wiring) }
}

// Returns the best mode whose needs are met, with the providers that meet them at the lowest
// penalty, or none if no mode's are met. Fails if `health` or `draining` has a name that wasn't
// declared.
//
// A capability is leaving if it works, but wouldn't if all of `draining` were down. No provider is
// leaving, whatever that adds to the penalty, unless the mode can't run without one. The choice
// then names them as kept.
pub fn Policy.choose(self, health: Health, draining: [Text] = []) -> Choice? fails Problem {
  spec best = @rank_with(reported_up(health))
  spec usable = @working_with(reported_up(health))
  spec staying = @staying(health, draining)
  spec listed = @stand_ins.listed

  claim terminates
  claim never panics except ["deep recursion"]
  claim succeeds == (@knows(health) and @declares(draining))
  claim if succeeds { (result is none) == (best == @modes.size) }
  claim if succeeds and result is some(choice) {
    choice.rank == best and choice.mode == @modes[best].name
  }

  claim if succeeds and result is some(choice) {
    plans.serves(choice.providers, @modes[best].need)
      and every use in choice.providers { plans.is_allowed(use, listed, usable) }
  }

  claim if succeeds and result is some(choice) {
    choice.penalty == choice.providers.sum(use => Int(use.penalty))
  }

  claim if succeeds and result is some(choice) {
    plans.has_one_provider_each(choice.providers)
      and every use in choice.providers { plans.is_steered(use, listed, usable, staying) }
  }

  // It lists no more than one way to meet the need.
  claim if succeeds and result is some(choice) { plans.fits(choice.providers, @modes[best].need) }

  // If the mode can run on what's staying, it does, and no other such way costs less.
  claim if succeeds and result is some(choice) and @can_spare(health, draining) {
    plans.is_cheapest(choice.providers, @modes[best].need, listed, staying)
      and every use in choice.providers { plans.is_preferred(use, listed, staying) }
  }

  // It always can if nothing is being drained.
  claim if succeeds and result is not none and draining.size == 0 {
    @can_spare(health, draining) and identical(staying, usable)
  }

  // In any case, its uses all come from a way that relies the least on what's leaving.
  claim if succeeds and result is some(choice) {
    any way: List<Use> {
      plans.is_lightest(way, @modes[best].need, listed, usable, staying)
        and every use in choice.providers { way.has(use) }
    }
  }

  // It names as kept just its providers that are leaving, once each, in declared order.
  claim if succeeds and result is some(choice) {
    every name: Text {
      choice.kept.has(name)
        == (@is_leaving(health, draining, name)
          and any use in choice.providers { use.provider == name })
    }
  }

  claim if succeeds and result is some(choice) { @are_in_declared_order(choice.kept) }
  claim if succeeds and result is some(choice) {
    choice.kept.is_empty() == @can_spare(health, draining)
  }

  @check_health(health)
  @check_declared(draining)
  rank = @best_rank(health, [])
  proof no_change_same_rank(self, health)
  mode = try @modes.get(rank)

  working = @working(health)
  leaving = @leaving(health, draining)
  proof plans.same_capabilities_same_plans(mode.need, listed, working, leaving, usable, staying)
  providers = plans.providers(mode.need, @stand_ins, working, leaving)
  proof plans.a_plan_supports_its_need(providers, mode.need, listed, staying)

  kept = @kept(providers, leaving)
  Choice { mode: mode.name, rank, penalty: plans.total_penalty(providers), providers, kept }
}

fn Policy.kept(self, providers: [Use], leaving: Set<Text>) -> List<Text> {
  proved require every name in leaving { @capabilities.has(name) }
  claim every name: Text {
    result.has(name) == (leaving.has(name) and any use in providers { use.provider == name })
  }

  claim @are_in_declared_order(result)
  claim result.is_empty() == providers.all(use => not leaving.has(use.provider))

  used = Set.of(providers.filter(use => leaving.has(use.provider)).map(use => copy use.provider))
  if used.is_empty() { [] } else { @in_declared_order(used) }
}

fn Policy.in_declared_order(self, names: Set<Text>) -> List<Text> {
  claim every name: Text {
    result.has(name) == (names.has(name) and @capabilities.has(name))
  }

  claim @are_in_declared_order(result)

  @capabilities.keys().filter(name => names.has(name))
}

fn Policy.working(self, health: Health) -> Working {
  proved require @knows(health)
  claim every name: Text { result.names().has(name) == @works(health, name) }

  match @reliance {
    :no_dependencies => :as_reported(health)
    :unrelated(wiring) | :relied_on(wiring) => :just(wiring.working(health))
  }
}

fn Policy.leaving(self, health: Health, draining: [Text]) -> Set<Text> {
  proved require @knows(health)
  claim every name: Text { result.has(name) == @is_leaving(health, draining, name) }

  drained = draining.filter(name => status.is_up(health, name))
  prove every name: Text {
    drained.has(name) == (draining.has(name) and reported_up(health).has(name))
  }

  prove every name: Text {
    if @works(health, name) { @capabilities.keys().has(name) }
  }

  proof what_stays(self, health, draining, up_after(health, drained))
  proof what_stays(self, health, draining, reported_up(health))
  if drained.is_empty() { return Set() }
  match @reliance {
    :no_dependencies => Set.of(drained)
    :unrelated(wiring) | :relied_on(wiring) => wiring.lost_after(health, drained)
  }
}

// Lists every repair of at most `max_size` capabilities that leads to a better mode, and would lead
// to a worse one than that if any were left out. The best mode's come first, and then the smallest.
pub fn Policy.repairs(self, health: Health, max_size: Size) -> List<Repair> fails Problem {
  claim terminates
  claim never panics except ["deep recursion", "deep values"]
  claim fails == not @knows(health)
  claim if succeeds {
    every repair in result {
      @is_repair(health, repair.capabilities, repair.rank)
        and repair.mode == @modes[repair.rank].name
    }
  }

  claim if succeeds {
    every repair in result { repair.capabilities.size <= max_size }
  }

  claim if succeeds {
    every names: List<Text> {
      if @is_in_scope(names, max_size) and @is_repair(health, names, @rank_after(health, names)) {
        any repair in result { are_same(repair.capabilities, names) }
      }
    }
  }

  claim if succeeds { are_tidy_repairs(result) }

  @check_health(health)
  var found = List<Repair>()
  for rank in 0..@best_rank(health, []) {
    invariant every names: List<Text> {
      if @is_in_scope(names, max_size)
          and @is_repair(health, names, @rank_after(health, names))
          and @rank_after(health, names) < rank {
        any repair in found { are_same(repair.capabilities, names) }
      }
    }

    // A set leads to just one mode, so it can't come up again at a later rank.
    invariant are_tidy_repairs(found)
    invariant every repair in found {
      repair.rank < rank and @is_repair(health, repair.capabilities, repair.rank)
    }

    sets = @repairs_to(rank, health, max_size)
    prove every repair in found {
      every set in sets { not are_same(repair.capabilities, set) }
    } by {
      if are_same(repair.capabilities, set) {
        order_is_ignored(self, health, repair.capabilities, set)
      }
    }

    mode = @modes[rank].name
    found.append(sets.map(capabilities => Repair { capabilities, mode, rank }))
  }

  found
}

fn Policy.repairs_to(self, rank: Size, health: Health, max_size: Size) -> List<List<Text>> {
  proved require rank < @rank_after(health, [])
  claim are_tidy(result)
  claim every set in result { set.size <= max_size and @is_repair(health, set, rank) }
  claim every names: List<Text> {
    if @is_in_scope(names, max_size) and @is_repair(health, names, rank) {
      any set in result { are_same(set, names) }
    }
  }

  var sets = @candidates(:repair, rank, health, max_size)
  prove every names: List<Text> {
    if @is_in_scope(names, max_size) and @is_repair(health, names, rank) {
      any set in sets { are_same(set, names) and @is_repair(health, set, rank) }
    }
  } by {
    a_repair_is_a_candidate(self, health, rank, names, sets)
  }

  sets.retain(set => @is_minimal_repair(health, set, rank))
  sets
}

// A set that goes on to a still better mode is left for that mode's turn.
fn Policy.is_minimal_repair(self, health: Health, repaired: [Text], rank: Size) -> Bool {
  claim if rank < @rank_after(health, []) { result == @is_repair(health, repaired, rank) }

  @best_rank(health, repaired) == rank
    and repaired.all(name => @rank_leaving_out(health, repaired, name) > rank)
}

// Lists every failure of at most `max_size` capabilities that forces a drop from the current mode,
// and wouldn't if any were left out. The smallest come first, and then those that drop the
// furthest.
pub fn Policy.failures(self, health: Health, max_size: Size) -> List<Failure> fails Problem {
  claim terminates
  claim never panics except ["deep recursion", "deep values"]
  claim fails == not @knows(health)
  claim if succeeds {
    every failure in result {
      @is_failure(health, failure.capabilities)
        and failure.rank == @rank_after(health, failure.capabilities)
        and failure.mode == @modes.get(failure.rank)?.name
    }
  }

  claim if succeeds {
    every failure in result { failure.capabilities.size <= max_size }
  }

  claim if succeeds {
    every names: List<Text> {
      if @is_in_scope(names, max_size) and @is_failure(health, names) {
        any failure in result { are_same(failure.capabilities, names) }
      }
    }
  }

  claim if succeeds { are_tidy_failures(result) }

  @check_health(health)
  var found = @failing_sets(health, max_size).map(capabilities => {
    rank = @best_rank(health, capabilities)
    Failure { capabilities, mode: @modes.get(rank)?.name, rank }
  })

  found.sort_by(failure => (failure.capabilities.size, -failure.rank))
  found
}

fn Policy.failing_sets(self, health: Health, max_size: Size) -> List<List<Text>> {
  claim are_tidy(result)
  claim every set in result { set.size <= max_size and @is_failure(health, set) }
  claim every names: List<Text> {
    if @is_in_scope(names, max_size) and @is_failure(health, names) {
      any set in result { are_same(set, names) }
    }
  }

  current = @best_rank(health, [])
  if current == @modes.size { return [] }
  var sets = @candidates(:failure, current, health, max_size)
  prove every names: List<Text> {
    if @is_in_scope(names, max_size) and @is_failure(health, names) {
      any set in sets { are_same(set, names) and @is_failure(health, set) }
    }
  } by {
    a_failure_is_a_candidate(self, health, names, sets)
  }

  sets.retain(set => @is_minimal_failure(health, set, current))
  sets
}

fn Policy.is_minimal_failure(self, health: Health, failed: [Text], current: Size) -> Bool {
  claim if current == @rank_after(health, []) { result == @is_failure(health, failed) }

  @best_rank(health, failed) > current
    and failed.all(name => @rank_leaving_out(health, failed, name) == current)
}

// Lists each capability that's reported up but doesn't work, with its causes. Both are in the order
// that they were declared.
pub fn Policy.blocked(self, health: Health) -> List<Blocked> fails Problem {
  claim terminates
  claim never panics
  claim fails == not @knows(health)
  claim if succeeds {
    every name: Text {
      (any entry in result { entry.capability == name })
        == (health.get(name) == :up and not @works(health, name))
    }
  }

  claim if succeeds {
    every entry in result {
      every cause in entry.causes { @capabilities.has(cause) and health.get(cause) != :up }
    }
  }

  @check_health(health)
  match @reliance {
    :no_dependencies => []
    :unrelated(wiring) | :relied_on(wiring) => wiring.blocked(health)
  }
}

// Returns small sets that would meet a mode's need, or break it. Every minimal one is among them.
fn Policy.candidates(
  self,
  direction: Direction,
  rank: Size,
  health: Health,
  max_size: Size,
) -> List<List<Text>> {
  proved require rank < @modes.size
  claim every set in result { set.size <= max_size }
  claim are_tidy(result)
  claim every wanted: List<Text> {
    if wanted.size <= max_size
        and changes.can_change(direction, health, wanted)
        and @turns(direction, rank, health, wanted) {
      any set in result {
        item_sets.is_within(set, wanted) and @turns(direction, rank, health, set)
      }
    }
  }

  if @reliance is :relied_on(wiring) {
    return wiring.ranking.candidates(direction, rank, health, max_size)
  }

  proof what_is_up_decides(self)
  need = @modes[rank].need
  changes.candidates(direction, need, @stand_ins, @names_for(need), health, max_size)
}

// Returns the capabilities that a need relies on, in declared order. The others are left in if
// they're too few to slow its search down.
fn Policy.names_for(self, need: Need) -> List<Text> {
  claim result.all_distinct(name => name)
  claim every name in @capabilities {
    if depending.relies_on(need, @stand_ins.listed, name) { result.has(name) }
  }

  if needs.measure(need, @stand_ins, max_nesting) is some(size) and @capabilities.size <= 2 * size {
    return @capabilities.keys()
  }

  @in_declared_order(depending.relied_on_by(need, @stand_ins))
}

// Returns the rank if each of `changed` but one went the other way.
fn Policy.rank_leaving_out(self, health: Health, changed: [Text], left_out: Str) -> Size {
  spec up = up_after(health, changed)

  claim if changed.has(left_out) {
    if reported_up(health).has(left_out) {
      result == @rank_with(up.with_key(left_out)) and result <= @rank_with(up)
    } else {
      result == @rank_with(up.without(left_out)) and result >= @rank_with(up)
    }
  }

  others = changed.filter(name => name != left_out)
  proof one_change_is_undone(self, health, changed, left_out, others)
  @best_rank(health, others)
}

// A misspelled name would leave the real capability unknown, with nothing to show why.
fn Policy.check_health(self, health: Health) {
  claim fails == not @knows(health)

  for name, _ in health {
    if not @capabilities.has(name) { fail Problem.undeclared(name) }
  }
}

fn Policy.check_declared(self, names: [Text]) {
  claim fails == not @declares(names)

  for name in names {
    if not @capabilities.has(name) { fail Problem.undeclared(name) }
  }
}

// Returns the rank of the best mode that would be supported if the capabilities in `changed` went
// the other way. Having no mode ranks just after the last one.
fn Policy.best_rank(self, health: Health, changed: [Text]) -> Size {
  claim result <= @modes.size
  claim result == @rank_after(health, changed)

  if @reliance is :relied_on(wiring) { return wiring.ranking.best_rank(health, changed) }

  proof what_is_up_decides(self)
  names = Set.of(changed)
  proof same_capabilities_same_rank(self, up_after(health, names.keys()), up_after(health, changed))
  @modes.find_where(mode => needs.is_met(mode.need, @stand_ins, health, names)) else @modes.size
}

// The claims above are written in terms of these definitions.

// Whether no name is declared twice, each one that's used is declared, and no need is too large.
pub spec fn is_valid(capabilities: [Text], modes: [Mode], stand_ins: [StandIn]) -> Bool {
  capabilities.all_distinct(name => name)
    and modes.all_distinct(mode => mode.name)
    and (every mode in modes { is_acceptable(mode.need, capabilities, stand_ins) })
    and every stand_in in stand_ins {
      capabilities.has(stand_in.provider) and capabilities.has(stand_in.replaces)
    }
}

// Whether each name in the dependencies is declared, none of them is too large, and they form no
// circle.
pub spec fn are_valid_dependencies(
  capabilities: [Text],
  stand_ins: [StandIn],
  dependencies: [Dependency],
) -> Bool {
  (every names: List<Text> { not depending.is_circle(dependencies, stand_ins, names) })
    and every dependency in dependencies {
      capabilities.has(dependency.capability)
        and is_acceptable(dependency.need, capabilities, stand_ins)
    }
}

spec fn is_acceptable(need: Need, capabilities: [Text], stand_ins: [StandIn]) -> Bool {
  needs.extent(need, stand_ins) <= max_extent
    and needs.nests_within(need, max_nesting)
    and every name: Text {
      if needs.mentions(need, name) { capabilities.has(name) }
    }
}

// Whether each name in the health was declared.
pub spec fn Policy.knows(self, health: Health) -> Bool {
  every name, _ in health { @capabilities.has(name) }
}

pub spec fn Policy.declares(self, names: [Text]) -> Bool {
  every name in names { @capabilities.has(name) }
}

// Whether each of these names was declared after all those before it, so that none is repeated.
pub spec fn Policy.are_in_declared_order(self, names: [Text]) -> Bool {
  declared = @capabilities.keys()
  every i, later in names {
    every earlier in names[..i] {
      declared.find(earlier) is some(first)
        and declared.find(later) is some(second)
        and first < second
    }
  }
}

// The capabilities that work if just these are reported up.
pub spec fn Policy.working_with(self, up: SpecSet<Text>) -> SpecSet<Text> {
  depending.working_among(up, @dependencies, @stand_ins.listed)
}

pub spec fn Policy.works(self, health: Health, name: Text) -> Bool {
  @working_with(reported_up(health)).has(name)
}

// A capability works just if it's reported up, and each of its dependencies is met by capabilities
// that work.
pub proof fn what_it_means_to_work(policy: Policy, health: Health, name: Text) {
  spec listed = policy.stand_ins.listed
  spec usable = policy.working_with(reported_up(health))

  claim policy.works(health, name)
    == (health.get(name) == :up and depending.sustains(usable, policy.dependencies, listed, name))

  depending.working_is_as_defined(reported_up(health), policy.dependencies, listed, name)
}

// The capabilities that would work if all of `draining` were down.
pub spec fn Policy.staying(self, health: Health, draining: [Text]) -> SpecSet<Text> {
  claim @working_with(reported_up(health)).has_all(result)

  up = reported_up(health)
  rest = if draining.size == 0 { up } else { up.filter(name => not draining.has(name)) }
  proof depending.more_still_works(rest, up, @dependencies, @stand_ins.listed)
  @working_with(rest)
}

pub spec fn Policy.is_leaving(self, health: Health, draining: [Text], name: Text) -> Bool {
  @works(health, name) and not @staying(health, draining).has(name)
}

// Whether the best mode that's supported now could run without what's leaving.
pub spec fn Policy.can_spare(self, health: Health, draining: [Text]) -> Bool {
  @modes.get(@rank_with(reported_up(health))) is some(mode)
    and needs.supports(@staying(health, draining), @stand_ins.listed, mode.need)
}

// Whether a mode's need is met by what works, if just these are reported up.
pub spec fn Policy.supports(self, up: SpecSet<Text>, mode: Mode) -> Bool {
  needs.supports(@working_with(up), @stand_ins.listed, mode.need)
}

// The rank of the best mode that's supported then, or the number of modes if there's none.
pub spec fn Policy.rank_with(self, up: SpecSet<Text>) -> Int {
  claim 0 <= result <= @modes.size
  claim if result < @modes.size { @supports(up, @modes[result]) }
  claim every better in 0..result { not @supports(up, @modes[better]) }

  @modes.find_where(mode => @supports(up, mode)) else @modes.size
}

// The rank if each of `changed` went the other way.
pub spec fn Policy.rank_after(self, health: Health, changed: [Text]) -> Int {
  @rank_with(up_after(health, changed))
}

// None of these is up. With them all, the mode is the better one at `rank`, and without any one
// it's worse than that.
pub spec fn Policy.is_repair(self, health: Health, names: [Text], rank: Int) -> Bool {
  up = up_after(health, names)
  @rank_with(up) == rank < @rank_after(health, []) and every name in names {
    not reported_up(health).has(name) and @rank_with(up.without(name)) > rank
  }
}

// These are all up. Losing them all forces a drop, and it doesn't if any one is spared.
pub spec fn Policy.is_failure(self, health: Health, names: [Text]) -> Bool {
  up = up_after(health, names)
  current = @rank_after(health, [])
  @rank_with(up) > current and every name in names {
    reported_up(health).has(name) and @rank_with(up.with_key(name)) == current
  }
}

// Whether these are declared capabilities, and few enough to be listed.
pub spec fn Policy.is_in_scope(self, names: [Text], max_size: Size) -> Bool {
  names.size <= max_size and every name in names { @capabilities.has(name) }
}

// Whether no repair has a name twice, no two have the same names, and they're in order of rank and
// then of size.
pub spec fn are_tidy_repairs(repairs: [Repair]) -> Bool {
  (every repair in repairs { repair.capabilities.all_distinct(name => name) })
    and every i, later in repairs {
      every earlier in repairs[..i] {
        not are_same(earlier.capabilities, later.capabilities)
          and (earlier.rank, earlier.capabilities.size) <= (later.rank, later.capabilities.size)
      }
    }
}

// The same for failures, which are in order of size and then of how far they drop.
pub spec fn are_tidy_failures(failures: [Failure]) -> Bool {
  (every failure in failures { failure.capabilities.all_distinct(name => name) })
    and every i, later in failures {
      every earlier in failures[..i] {
        not are_same(earlier.capabilities, later.capabilities)
          and (earlier.capabilities.size, later.rank) <= (later.capabilities.size, earlier.rank)
      }
    }
}
