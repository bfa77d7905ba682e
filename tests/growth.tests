// Policies of any size in which no capability is shared, so that no call should be slow.
// test/growth.sh measures how the work grows with their size.
import modes { Health, Need, Policy }
import ./helpers { in_time, just, one_mode }

type Group = all_of | any_of | two_of | alternating

// A need may be one flat group. Or it's built up in a loop, with the need so far as the first or
// the last part of each new group.
type Layout = flat | nested_first | nested_last

fn names(size: Size) -> List<Text> { List.filled_by(size, i => "c{i.zero_pad(5)}") }

fn Group.of(self, take parts: List<Need>, level: Size) -> Need {
  match self {
    :all_of => :all_of(parts)
    :any_of => :any_of(parts)
    :two_of => :at_least(2, parts)
    :alternating => if level % 2 == 0 { :all_of(parts) } else { :any_of(parts) }
  }
}

fn policy(group: Group, layout: Layout, size: Size) -> Policy {
  var parts = List<Need>()
  for at, name in names(size) {
    if layout != :flat and parts.size == 3 { parts = [group.of(parts, at / 2)] }
    parts.insert(if layout == :nested_last { 0 } else { parts.size }, :capability(name))
  }

  one_mode(names(size), group.of(parts, size / 2))
}

type Call = choose | drain | repairs | failures

// Returns how many passes over the policy a call may take: one, and one for each name in each set
// that it lists.
fn passes(call: Call, group: Group, layout: Layout, size: Size, max_size: Size) -> Int {
  made = policy(group, layout, size)
  1 + match call {
    :choose => {
      _ = made.choose(just(names(size))) else panic("everything is up")
      0
    }
    :drain => {
      _ = made.choose(just(names(size)), names(size)) else panic("what's leaving still works")
      0
    }
    :repairs => made.repairs(Health(), max_size).sum(repair => repair.capabilities.size)
    :failures =>
      made.failures(just(names(size)), max_size).sum(failure => failure.capabilities.size)
  }
}

test "the single failures of a deeply nested all-of are found in good time" {
  deep = policy(:all_of, :nested_first, 2000)
  found = in_time(3s, () => deep.failures(just(names(2000)), 1))
  expect found.flat_map(failure => copy failure.capabilities) == names(2000)
}

test "a repair of thousands of capabilities is found in good time" {
  wide = policy(:all_of, :flat, 2000)
  found = in_time(3s, () => wide.repairs(Health(), 2000))
  expect found.map(repair => copy repair.capabilities) == [names(2000)]
}

test "the providers of a deeply nested need are chosen in good time" {
  deep = policy(:all_of, each(:nested_first, :nested_last), 40_000)
  choice = in_time(3s, () => deep.choose(just(names(40_000))))
  expect choice?.providers.map(use => copy use.provider).sorted() == names(40_000)
}
