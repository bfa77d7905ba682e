# Notes

## Rules that must always hold
README.md says what it means for a capability to *work*, and to be *leaving*.

1. I get the best mode that what works can support, whatever I'm draining. So gaining a capability never
   leads to a worse mode.
2. I'm never told to use a provider that doesn't work, so never one that's down or unknown.
3. The providers are enough to run the mode, and no group is given more parts than it asks for. Each
   capability that's listed has one provider, so asking for it agrees with the list.
4. The providers have the lowest penalty, except that I pay more to keep off what's leaving. If my mode can
   run without what's leaving, no provider is leaving, and no other such way costs less.
5. If none of the providers that I'd get without draining is leaving, draining doesn't change the choice.
6. A choice names as *kept* exactly its providers that are leaving. So it names none exactly when taking
   down all that I'm draining would leave me in the same mode.
7. Every listed repair reaches the better mode that it names, and stops doing so if any part is left
   out. It names only capabilities that are reported down or unknown.
8. Every listed failure forces a drop, and stops doing so if any part is left out. It names only what's
   lost directly, and the mode that's left allows for all that stops working as a result.
9. No such repair or failure is missing from the list, up to the size that I asked for. None is listed
   twice, or names a capability twice.
10. A capability is listed as blocked exactly when it's reported up and doesn't work, and each of its
    causes is down or unknown.
11. In a policy that's accepted, no capability depends on itself, however indirectly.
12. Once my policy is accepted, every call on it finishes without a panic, given the stack and the memory.

## Other rules
- Names are compared exactly, so "db" and "DB" are two capabilities.
- A group that asks for no parts is always met. One that asks for more than it has, such as an empty
  any-of, is accepted and never met. So a capability that depends on one can be blocked with no causes.
- A name counts toward a circle wherever it's written in a dependency, even in a group that's always met
  or never met.
- For the limit of 2^31 parts, each group and each name in a need counts as one, and so does each of a
  `:capability`'s stand-ins, in every place that it's written. Each dependency is measured by itself.
- A leaving capability stays its own provider if all of its working stand-ins are leaving too.
- A repair is listed under the mode that would really be chosen. It isn't listed if part of it reaches that
  mode or a better one, or if it only lowers the penalty.
- The list of failures is minimal for any drop. A larger failure isn't listed for dropping further.
- With no supported mode, every mode is a better one to repair toward, and there are no failures. A
  failure that leaves no mode has the number of modes as its rank.
