// The search by items finds the small sets of items that make one gate of a circuit hold. At each
// step, it divides on whether one item is taken. So it can't do worse than to try each small set,
// however many paths lead to the same one.
//
// It's the only search for a policy whose modes rely on dependencies. For any other, race.stet runs
// it against the search by parts, if a need has some capability in several places.
//
// It rules out a gate that would take too many more items, by three lower bounds on that number.
// They're in layer_bound.stet, price_bound.stet and overlap_bound.stet, and are tried in that
// order.

part proofs/by_items

import ../circuits { Gate, holds, is_wired }
import ../item_sets { has_subset, is_ascending }
import ../queries { CircuitQuery }
import ./guides { Guide, Shared }
import ./layer_bound
import ./overlap_bound
import ./overlaps
import ./price_bound
import ./progress { Progress, Trial, survey }
import ./steps { halves_take_fewer_steps, most_steps }

// The items that have been taken, in that order, and those that won't be.
type Branch { taken: List<Size>, ruled_out: List<Size> }

// Returns sets of at most `max_size` items that reach the goal, each in ascending order. Every
// minimal one is among them, and others may be too.
pub fn small_sets(query: CircuitQuery) -> Set<List<Size>> {
  claim every set in result {
    set.size <= query.max_size and holds(query.gates, query.goal, set)
  }

  claim every set in result {
    is_ascending(set) and every item in set { query.gates.get(item) == :item }
  }

  claim every wanted: List<Size> {
    if wanted.size <= query.max_size and holds(query.gates, query.goal, wanted) {
      has_subset(result, wanted)
    }
  }

  var running = Search(query.gates, query.goal, query.max_size)
  while not running.is_done() {
    decreases running.steps_left()

    running.step()
  }

  running.into_sets()
}

// A search that goes a step at a time.
pub type Search { question: Question, pub readonly found: Set<List<Size>>, pending: List<Branch> }
  claim every set in @found { @question.accepts(set) }
  claim every waiting in @pending { waiting.is_within(@question.gates, @question.max_size) }
  claim every wanted: List<Size> {
    if wanted.size <= @question.max_size and is_minimal(@question.gates, @question.goal, wanted) {
      has_subset(@found, wanted)
        or any waiting in @pending { waiting.leads_to(wanted, @question.max_size) }
    }
  }

internal fn Search.new(gates: [Gate], goal: Size, max_size: Size) -> Search {
  proved require is_wired(gates), goal < gates.size
  claim result.is_for(gates, goal, max_size)

  Search {
    question: Question { gates, goal, max_size, layers: layer_bound.layers(gates) },
    found: Set(),
    pending: [Branch { taken: [], ruled_out: [] }],
  }
}

pub fn Search.is_done(self) -> Bool { @pending.is_empty() }

internal fn Search.step(edit self) {
  proved require not @is_done()
  claim identical(@question, old @question) and @steps_left() < (old self).steps_left()

  branch = @pending.pop() else never
  spec parent = branch
  match @question.next_step(branch) {
    :done => {
      set = branch.taken.sorted()
      proof circuits.more_still_holds(@question.gates, @question.goal, parent.taken, set)
      @found.add(set)
    }
    :dead_end => {}
    :finish(items) => {
      add_each(@question, branch, items, edit @found)
      spec finishing = items
      rest = Branch { ..branch, ruled_out: branch.ruled_out + items }
      proof ruling_out_takes_fewer_steps(
        @question.gates, @question.max_size, parent, finishing, rest,
      )
      prove every wanted: List<Size> {
        if parent.leads_to(wanted, @question.max_size) {
          has_subset(@found, wanted) or rest.leads_to(wanted, @question.max_size)
        }
      } by {
        if finishing.first_where(item => wanted.has(item)) is some(item) {
          prove has_subset(@found, parent.taken + [item])
        }
      }

      @pending.push(rest)
    }
    :fork(item) => {
      with_item = Branch { ..branch, taken: branch.taken + [item] }
      without_item = Branch { ..branch, ruled_out: branch.ruled_out + [item] }
      proof a_fork_loses_nothing(
        @question.gates, @question.max_size, parent, item, with_item, without_item,
      )

      // The branch that's nearer its end goes on top, which keeps few of them waiting.
      @pending.push(without_item)
      @pending.push(with_item)
    }
  }
}

fn add_each(question: Question, branch: Branch, items: [Size], edit found: Set<List<Size>>) {
  proved require branch.is_within(question.gates, question.max_size),
    question.can_finish(branch, items)
  proved require every set in found { question.accepts(set) }
  claim every set in found { question.accepts(set) }
  claim every set in old found { found.has(set) }
  claim every item in items { has_subset(found, branch.taken + [item]) }

  for at, item in items {
    invariant every set in found { question.accepts(set) }
    invariant every earlier in items[..at] { has_subset(found, branch.taken + [earlier]) }

    set = (copy branch.taken + [item]).sorted()
    proof circuits.more_still_holds(question.gates, question.goal, branch.taken + [item], set)
    found.add(set)
  }
}

internal fn Search.into_sets(take self) -> Set<List<Size>> {
  spec question = old @question

  proved require @is_done()
  claim every set in result { question.accepts(set) }
  claim every wanted: List<Size> {
    if wanted.size <= question.max_size and holds(question.gates, question.goal, wanted) {
      has_subset(result, wanted)
    }
  } by {
    minimal_sets_are_enough(question.gates, question.goal, question.max_size, result, wanted)
  }

  @found
}

type Question { gates: [Gate], goal: Size, max_size: Size, layers: List<Size> }
  claim is_wired(@gates) and @goal < @gates.size
  claim @layers.size == @gates.size and every layer in @layers { layer < @gates.size }

// A branch is a dead end if no minimal set that's small enough can finish it. `finish` has items
// that would each finish it.
type Step = done | dead_end | finish(List<Size>) | fork(Size)

fn Question.next_step(self, branch: Branch) -> Step {
  proved require branch.is_within(@gates, @max_size)
  claim if result is :done { holds(@gates, @goal, branch.taken) }
  claim if result is :finish(items) { @can_finish(branch, items) }
  claim if result is :fork(item) { branch.can_fork_on(item, @gates, @max_size) }
  claim every wanted: List<Size> {
    if result is :dead_end and branch.leads_to(wanted, @max_size) {
      not is_minimal(@gates, @goal, wanted)
    }
  } by {
    if branch.taken.size == @max_size {
      circuits.more_still_holds(@gates, @goal, wanted, branch.taken)
    }
  }

  var states = survey(@gates, branch.taken, branch.ruled_out)
  prove every wanted: List<Size> {
    if branch.leads_to(wanted, @max_size) { branch.trial(wanted).fits(@gates, states) }
  }

  if states[@goal].is_reached() { return :done }
  budget = @max_size - branch.taken.size
  if budget == 0 or not branch.is_promising(states[@goal]) { return :dead_end }

  last_items = progress.last_items(@gates, states, @goal)
  prove every item in last_items { holds(@gates, @goal, branch.taken + [item]) } by {
    a_last_item_reaches_the_goal(@gates, @goal, states, branch.taken, item)
  }

  if not last_items.is_empty() { return :finish(last_items) }

  layer_bound.rule_out(@gates, @layers, edit states, budget)
  guide = @rule_out(edit states, budget)
  if not branch.is_promising(states[@goal]) { return :dead_end }
  :fork(guide.next_item(@gates, states, @goal))
}

// Rules out the gates that would take more than `budget` further items. Each one that the overlap
// bound rules out leaves less that's shared, so it then starts again.
fn Question.rule_out(self, edit states: List<Progress>, budget: Size) -> Guide {
  proved require states.size == @gates.size, progress.fall_short(@gates, states)
  claim result.priced.size == states.size == @gates.size
  claim states[@goal].is_reached() == (old states)[@goal].is_reached()
  claim result.leads_down()
  claim every at, state in states {
    if state.is_unsettled() {
      (old states)[at].is_unsettled() and progress.leads_on(@gates[at], states)
    }
  }

  claim every trial: Trial {
    if trial.fits(@gates, old states) and trial.missing.size <= budget {
      trial.fits(@gates, states)
    }
  }

  loop {
    invariant every at, state in states {
      state.is_reached() == (old states)[at].is_reached()
        and (not state.is_unsettled() or (old states)[at].is_unsettled())
    }

    invariant every trial: Trial {
      if trial.fits(@gates, old states) and trial.missing.size <= budget {
        trial.fits(@gates, states)
      }
    }

    decreases states.count(state => state.is_unsettled())

    spec before = states
    priced = price_bound.rule_out(@gates, edit states, @goal, budget)
    proof no_more_are_unsettled(before, states)

    // Where nothing is shared, the prices are exact.
    if states[@goal] == :ruled_out or priced.all(price => price.places <= 1) {
      return Guide { priced }
    }

    unsettled = states.count(state => state.is_unsettled())
    measured = overlaps.measure(@gates, states, priced)
    fewest = overlap_bound.rule_out(@gates, edit states, measured, budget)
    if states.count(state => state.is_unsettled()) >= unsettled {
      return Guide { priced, shared: Shared { overlaps: measured, fewest } }
    }
  }
}

// If the latest item is no help with the goal, then no set that has it is minimal.
fn Branch.is_promising(self, goal: Progress) -> Bool {
  goal == :begun or (goal == :open and @taken.is_empty())
}
