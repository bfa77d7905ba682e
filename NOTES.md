# Notes

## Open questions
- **May one provider count twice in an at-least?** The spec doesn't say. An at-least counts the parts
  that are met, so a spare that stands in for two of them meets both. That suits "two of these
  features", and not a quorum of machines. For a quorum, write each member, and the spare, as `:only`.
- **Do stand-ins chain?** Here they don't. If a cache stands in for a replica, and the replica for the
  primary, the cache doesn't stand in for the primary unless the user says that too.
- **Can a penalty outweigh a rank?** Here it can't. Penalties only choose among the providers for the
  best mode, since a rank is what the user said is better.
- **Should one group's providers spare another's?** Here they don't. Each group picks its own parts, and
  each place pays its own penalty. So "a or b, and also b" lists a as well as b when they tie, though b
  alone would do. It does so too if a's stand-in costs 1 and b's costs 2, for a penalty of 3. The fewest
  providers overall would take an exponential search in `choose`.
- **Should a larger failure be listed if it drops further?** Here it isn't, since a failure is minimal
  for any drop at all. If losing the database leaves read-only, the list doesn't show that losing the
  replica too leaves offline. Failures could be listed for each mode, as repairs are, but such a one
  would still force a drop with a part left out.
- **Should a list be able to give up?** Here it can't, so it's always complete, but a large `max_size`
  can keep a call busy for hours on 40 capabilities. The alternative is a limit on the search's steps,
  with a new problem for a call that reaches it.
- **Does the limit on nesting have to suit JavaScript?** Here it suits a native stack. As JavaScript, a
  need that's nested 3,000 deep is accepted, and then a call runs out of stack. A limit of about 100
  would prevent that, and would refuse needs that work natively.

## Rules that must always hold
1. The chosen mode never relies on a capability that's down or unknown.
2. I get the best mode that what's up can support, and the providers that I'm told to use are enough
   to run it, at the lowest penalty. No group is given more parts than it asks for.
3. Gaining a capability never leads to a worse mode.
4. Every listed repair reaches the better mode that it names, and stops doing so if any part is left
   out.
5. Every listed failure forces a drop, and stops doing so if any part is left out.
6. No such repair or failure is missing from the list, up to the size that I asked for. None is listed
   twice, or names a capability twice.
7. Once my policy is accepted, every call on it finishes without a panic, given the stack and the memory.

## Other rules
- A capability that's up is used itself, even if a stand-in has no penalty. Other ties go to the part or
  the stand-in that's written first.
- Providers are listed in the order that the need is written, once for each place that relies on one. So
  a capability that's needed in two places pays its penalty twice.
- A group that asks for no parts is always met. One that asks for more than it has, such as an empty
  any-of, is accepted and never met.
- For the limit of 2^31 parts, each group and each name in a mode's need counts as one, and so does each
  of a `:capability`'s stand-ins, in every place that it's written.
- A repair is listed once, under the mode that would really be chosen. It isn't listed if part of it
  reaches that mode or a better one, or if it only lowers the penalty.
- With no supported mode, every mode is a better one to repair toward, and there are no failures. A
  failure that leaves no mode has the number of modes as its rank.
- The names in a repair or a failure, and sets that otherwise tie, follow the order in which the
  capabilities were declared. Names are compared exactly.
