#!/bin/sh
# Checks that `choose` takes about one pass over the policy, and a list about one for each name in
# it, for needs of many shapes that share no capability. So if the policy is four times as large, the
# work for each pass may grow fourfold. This allows sixfold. It counts work and not time, so every
# run is the same.
set -eu

# Prints a case for a policy of the given size, and for one that's four times as large.
both_sizes() { for size in $1 $(($1 * 4)); do echo "$2" | sed "s/SIZE/$size/g"; done; }

cases() {
  for group in all_of any_of two_of alternating; do
    for layout in flat nested_first nested_last; do
      both_sizes 1024 "passes(:choose, :$group, :$layout, SIZE, 0)"
      both_sizes 1024 "passes(:drain, :$group, :$layout, SIZE, 0)"
      for call in repairs failures; do
        both_sizes 64 "passes(:$call, :$group, :$layout, SIZE, 2)"

        # Sets of any size, too. Nested two-ofs have exponentially many of those.
        [ $group = two_of ] || both_sizes 64 "passes(:$call, :$group, :$layout, SIZE, SIZE)"
      done
    done
  done
}

cases | stet eval tests/growth.tests --cost --for 5m | awk -v expected="$(cases | wc -l)" '
  /^passes.* => [0-9]+$/ { title = $0; passes = $NF; next }
  $1 == "cost:" && passes {
    work = $2 / passes
    passes = 0
    if (++seen % 2 == 1) {
      small = work
    } else if (work > 6 * small) {
      printf "%s: the work for each pass grew %.1f times\n", title, work / small
      failed = 1
    }
    next
  }
  { print }
  END {
    if (seen != expected) { print "measured " seen + 0 " cases of " expected; failed = 1 }
    exit failed
  }'
