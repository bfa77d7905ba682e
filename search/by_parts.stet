// The search by parts finds the small sets of items that reach a goal. At each step, it divides on
// whether one part of the goal is reached, which may be a whole group.
//
// race.stet runs it, for a policy whose modes rely on no dependency. It can't serve the others,
// since a goal would have a copy of a dependency for each path to it.

part proofs/by_parts

import ../goals {
  Goal, at_least, holds, holds_if, is_open, is_simplified, is_small, mentions, offers, weight,
}
import ../item_sets { has_subset, is_ascending }
import ./sharing { Sharing }
import ./steps { halves_take_fewer_steps, most_steps }

// The items that have been taken, and what's left to reach.
type Branch { taken: List<Size>, goal: Goal }

// Returns sets of at most `max_size` items that reach the goal, each in ascending order. Every
// minimal one is among them. Where an item appears in several parts of the goal, others may be too.
internal fn small_sets(goal: Goal, max_size: Size) -> Set<List<Size>> {
  proved require is_simplified(goal), is_small(goal)
  claim are_small_sets(result, goal, max_size)

  var running = Search(goal, max_size)
  while not running.is_done() {
    decreases running.steps_left()

    running.step()
  }

  running.into_sets()
}

// A search that goes a step at a time.
pub type Search {
  goal: ProofOnly<Goal>,
  max_size: Size,
  found: Set<List<Size>>,
  pending: List<Branch>,
}
  claim is_small(@goal)
  claim every set in @found { set.size <= @max_size and holds(@goal, set) }
  claim every set in @found {
    is_ascending(set) and every item in set { mentions(@goal, item) }
  }

  claim every waiting in @pending { waiting.narrows(Branch { taken: [], goal: @goal }) }
  claim every waiting in @pending { waiting.draws_on(@goal) }
  claim every waiting in @pending {
    is_simplified(waiting.goal) and weight(waiting.goal) <= weight(@goal)
  }

  claim every wanted: List<Size> {
    if wanted.size <= @max_size and holds(@goal, wanted) {
      has_subset(@found, wanted) or any waiting in @pending { waiting.leads_to(wanted, @max_size) }
    }
  }

internal fn Search.new(goal: Goal, max_size: Size) -> Search {
  proved require is_simplified(goal), is_small(goal)
  claim result.is_for(goal, max_size)

  Search { goal: proof_only(goal), max_size, found: Set(), pending: [Branch { taken: [], goal }] }
}

pub fn Search.is_done(self) -> Bool { @pending.is_empty() }

internal fn Search.step(edit self) {
  proved require not @is_done()
  claim @is_for(old @goal, old @max_size) and @steps_left() < (old self).steps_left()

  branch = @pending.pop() else never
  if branch.taken.size > @max_size { return }
  if branch.goal.is_reached() {
    @found.add(branch.taken.sorted())
  } else if branch.fork(@max_size) is some((with_part, without_part)) {
    proof halves_take_fewer_steps(
      weight(branch.goal),
      weight(with_part.goal),
      weight(without_part.goal),
    )

    // The branch that's nearer its end goes on top, which keeps few of them waiting.
    @pending.push(without_part)
    @pending.push(with_part)
  }
}

// Takes steps until it's done, or has done this much work. A step costs as much as its goal has
// places, or `item_cost` for each item of a set that it finds.
internal fn Search.run_for(edit self, work: i128, item_cost: Size) {
  claim @is_for(old @goal, old @max_size)

  var left = work
  while left > 0 and @pending.last() is some(branch) {
    decreases @steps_left()

    left -= if branch.goal.is_reached() {
      i128(item_cost) * branch.taken.size
    } else {
      i128(branch.goal.places())
    }

    @step()
  }
}

internal fn Search.into_sets(take self) -> Set<List<Size>> {
  proved require @is_done()
  claim are_small_sets(result, old @goal, old @max_size)

  @found
}

// Divides a branch by whether one part of its goal is reached. Returns none if no set that's small
// enough can finish it.
fn Branch.fork(self, max_size: Size) -> (Branch, Branch)? {
  proved require is_simplified(@goal), is_small(@goal), not @goal.is_reached()
  claim if result is some((one, other)) {
    one.is_simpler_than(self) and other.is_simpler_than(self)
  }

  claim if result is some((one, other)) { one.narrows(self) and other.narrows(self) }
  claim every wanted: List<Size> {
    if @leads_to(wanted, max_size) {
      result is some((one, other))
        and (one.leads_to(wanted, max_size) or other.leads_to(wanted, max_size))
    }
  }

  claim every whole: Goal {
    if @draws_on(whole) and result is some((one, other)) {
      one.draws_on(whole) and other.draws_on(whole)
    }
  }

  if @goal.is_impossible() { return none }
  sharing = Sharing(@goal)
  if @taken.size + sharing.fewest_items(@goal) > max_size { return none }
  part = sharing.next_part(@goal)
  (@committed_to(part), @ruling_out(part))
}

// A part with several items goes first in the new goal, so that it's finished before another is
// begun. Otherwise the search would try every mix of half-finished parts.
fn Branch.committed_to(self, part: Goal) -> Branch {
  proved require @can_fork_on(part)
  proved require every item: Size {
    if mentions(part, item) { mentions(@goal, item) }
  }

  claim every whole: Goal {
    if @draws_on(whole) { result.draws_on(whole) }
  }

  claim result.is_simpler_than(self)
  claim result.narrows(self)
  claim every wanted: List<Size> {
    every max_size: Size {
      if @leads_to(wanted, max_size) and holds(part, @missing(wanted)) {
        result.leads_to(wanted, max_size)
      }
    }
  }

  prove every taken: List<Size> {
    holds_if(@goal, taken, part, holds(part, taken)) == holds(@goal, taken)
  } by {
    goals.settling_is_faithful(@goal, taken, part)
  }

  rest = @goal.given(part, true)
  match part {
    :item(item) => {
      next = Branch { taken: @taken + [item], goal: rest }
      prove every wanted: List<Size> {
        if @missing(wanted).has(item) {
          next.missing(wanted).size < @missing(wanted).size
            and holds(next.goal, next.missing(wanted)) == holds(@goal, @missing(wanted))
        }
      } by {
        taking_leaves_fewer_missing(self, next, item, wanted)
        goals.settled_item_is_ignored(@goal, next.missing(wanted), @missing(wanted), item)
      }

      next
    }
    :at_least(_, _) => Branch { taken: @taken, goal: at_least(2, [part, rest]) }
  }
}

fn Branch.ruling_out(self, part: Goal) -> Branch {
  proved require @can_fork_on(part)
  claim result.is_simpler_than(self)
  claim every whole: Goal {
    if @draws_on(whole) { result.draws_on(whole) }
  }

  claim result.narrows(self) and result.taken == @taken
  claim every taken: List<Size> {
    if holds(@goal, taken) and not holds(part, taken) { holds(result.goal, taken) }
  }

  prove every taken: List<Size> {
    if holds_if(@goal, taken, part, false) {
      holds(@goal, taken)
    } else {
      holds(part, taken) or not holds(@goal, taken)
    }
  } by {
    goals.settling_is_faithful(@goal, taken, part)
  }

  Branch { taken: @taken, goal: @goal.given(part, false) }
}

// Whether each set is small enough and reaches the goal, and every set that does contains one of
// them.
pub spec fn are_small_sets(sets: Set<List<Size>>, goal: Goal, max_size: Size) -> Bool {
  (every set in sets {
    set.size <= max_size
      and holds(goal, set)
      and is_ascending(set)
      and every item in set { mentions(goal, item) }
  })
    and every wanted: List<Size> {
      if wanted.size <= max_size and holds(goal, wanted) { has_subset(sets, wanted) }
    }
}
