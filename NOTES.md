# Notes

## Open questions
None that's new. The owner has left the reviews' other questions, in REVIEWS.md, as they are.

## Rules that must always hold
A capability *works* if it's reported up and its dependencies are met by capabilities that work. It's
*leaving* if it works, but wouldn't if all that I'm draining were down.

1. I'm never told to use a provider that doesn't work, so never one that's down or unknown, whatever I'm
   draining.
2. I get the best mode that what works can support, and the providers that I'm told to use are enough
   to run it, at the lowest penalty, except that I pay more to keep off what's leaving. No group is given
   more parts than it asks for. Draining never drops the mode.
3. Gaining a capability never leads to a worse mode.
4. Every listed repair reaches the better mode that it names, and stops doing so if any part is left
   out. It names only capabilities that are reported down or unknown.
5. Every listed failure forces a drop, and stops doing so if any part is left out. It names only what's
   lost directly, and the mode that's left allows for all that stops working as a result.
6. No such repair or failure is missing from the list, up to the size that I asked for. None is listed
   twice, or names a capability twice.
7. Once my policy is accepted, every call on it finishes without a panic, given the stack and the memory.
8. A capability is listed as blocked exactly when it's reported up and doesn't work, and each of its
   causes is down or unknown.
9. In a policy that's accepted, no capability depends on itself, however indirectly.
10. If my mode can run without what's leaving, no provider is leaving, and no other such way costs less.
11. If none of the providers that I'd get without draining is leaving, draining doesn't change the choice.
12. A choice has one provider for each capability that it lists, so asking for it agrees with the list.
13. A choice names as *kept* exactly its providers that are leaving. So it names none exactly when taking
    down all that I'm draining would leave me in the same mode.

## Other rules
- One stand-in may meet several parts of an at-least.
- Stand-ins don't chain.
- A penalty never outweighs a rank.
- Each group picks its own parts, and each place pays its own penalty. So "a or b, and also b" may list a
  as well as b, though b alone would do.
- The list of failures is minimal for any drop. A larger failure isn't listed for dropping further.
- A list never gives up, however long it takes.
- The limits suit a native stack, and not JavaScript's.
- A capability that works and isn't leaving is used itself, even if a stand-in has no penalty. So is one
  that's leaving, if all of its working stand-ins are too. Other ties go to the part or the stand-in that's
  written first.
- If the mode can't run without what's leaving, the way with a leaving provider in the fewest places wins,
  then the lowest penalty, and then the one with the fewest places where a *replaceable* capability is its
  own provider. That's a leaving one with a stand-in that works and isn't leaving, if the mode's need allows
  a stand-in for it anywhere, even in a part that isn't used. A leaving capability that's kept for an
  `:only` is also its own provider wherever else it's listed, at no penalty, because of rule 12.
- Providers are listed in the order that the need is written, once for each place that relies on one.
- A group that asks for no parts is always met. One that asks for more than it has, such as an empty
  any-of, is accepted and never met. So a capability that depends on one can be blocked with no causes.
- A name counts toward a circle wherever it's written in a dependency, even in a group that's always met
  or never met.
- For the limit of 2^31 parts, each group and each name in a need counts as one, and so does each of a
  `:capability`'s stand-ins, in every place that it's written. Each dependency is measured by itself.
- A repair is listed once, under the mode that would really be chosen. It isn't listed if part of it
  reaches that mode or a better one, or if it only lowers the penalty.
- With no supported mode, every mode is a better one to repair toward, and there are no failures. A
  failure that leaves no mode has the number of modes as its rank.
- The names in a repair or a failure, and sets that otherwise tie, follow the order in which the
  capabilities were declared. Names are compared exactly.
