# Reviews
Bugs 1 to 4 have since been fixed, and a choice now names the leaving providers that it keeps.

## After draining was added (01023b7)
Tried through an optimized caller that isn't committed:
- 30,000 random policies against a new brute-force model, with odd names, ties, the largest penalty, empty
  groups and no modes. Every choice, drained or not, repair, failure and cause was as NOTES.md says.
- Draining on the ticket's policy, needs and dependencies nested 20,000 and 20,001 deep, a chain and a circle
  of a million, draining a million providers, and counts and sizes of 2^56. All were right, and none panicked.
- About 190 timings of fleets, quorums, regions and pools, nearly all up to size 3.

### Bugs
Whatever isn't mentioned is up, and a bare name is an `:only`.

**1. A list up to size 3 takes minutes on an ordinary policy, even when it's empty.**
- Input: the one mode needs any of 4 regions, and a region is all of its 250 services. Service `r{r}s{i}`
  depends on the host `r{r}h{i / 2}`, so there are two to a host. Ask for `failures(health, 3)`.
- Right: an empty list, in seconds at most. The regions share nothing, so a drop takes four losses. With one
  service to a host, that answer takes under 1 ms. README.md warns that shared parts can be slow, but its
  advice for that is a size of 2 or 3, and a list can't give up.
- Seen: the empty list after 92 s. With 125 services to a region it takes 6 s, and with 500 I stopped it after
  7 minutes. With 1,000, ten to a host, it takes 3 minutes.
- Repairs do it too. The mode needs all of 4 pools, each any of 300 services, two to a host, and every host is
  down. `repairs(health, 3)` takes 132 s to return an empty list.
- So does a policy with no dependencies. The mode needs at least 398 of 400 nodes, and also all of them.
  `failures(health, 3)` takes 140 s to list the 400 nodes. Add one unrelated dependency, and it takes 7 ms.

**2. Draining one more capability can move traffic back onto one that's still being drained.**
- Input: the mode needs at least 2 of k1, k2 and k3, and also `:capability("k1")`, for which spare stands in
  at 5. Draining k1 gives k2, k3 and spare. Now drain k1 and k2.
- Right: if the mode is to stay, k2, k3 and spare again, at 5. The ticket says that one that's leaving "gives
  way to a stand-in where the need allows one", at a higher penalty. That has a leaving provider in one place,
  and `provider_for` agrees with it. It's what the program gives if the quorum is written k2, k1, k3.
- Seen: k1, k3 and k1, at 0. That has a leaving provider in two places, and spare is idle. It follows from
  NOTES.md's rules for ties and for a kept `:only`, but it defeats the rule that the fewest places win.

### For the owner to decide
- **A choice can list what you're draining, and doesn't say so.** On the ticket's policy with k3 down, draining
  east gives full, on replica, k1, k2 and card. Taking east down then cuts off k1, and drops to read-only. The
  ticket says that no leaving provider is listed. This is the open question in NOTES.md. Should the mode drop,
  or the choice say what it kept?
- **One stand-in can fill a quorum,** unless its members are written with `:only`. Draining can bring that
  about: with 2 of k1, k2 and k3, and k2 standing in for k1 at 0, draining k1 gives k2 twice, though k3 is up.
- **The failures don't show the worst drop.** If full needs a and b, and read-only needs either, the list up to
  size 2 has a and b, each leaving read-only. Nothing says that losing both leaves no mode.
- **A miscounted group is accepted.** A capability that depends on 3 of 2 parts is blocked for good, with no
  cause and no repair.
- **`Policy(…)` takes memory for each dependency times each stand-in that counts in it,** and README.md doesn't
  say so. 10,000 services that depend on one capability with 1,000 stand-ins take 400 MB. With 10,000 stand-ins
  they take 3.9 GB and 7 s. With 30,000 of each, the process was killed, presumably for memory. I doubt that a
  real policy has so many stand-ins, so it isn't listed as a bug.

## A second look at the same code (b8e2bb7)
I found no wrong answer and no panic, and two more ways for a list to take minutes. Tried through a program
that imports the package and isn't committed, with timings from an optimized build:
- 3,000 random policies of 20 to 45 capabilities, with up to 8 modes and groups of up to 120 parts, against a
  new model. Ties, order, causes, lists up to size 2 and drains that the mode can spare all matched.
- Timings of tiered modes, 1,000 modes, capabilities that no mode needs, and `blocked` in a wide outage.
- Each refusal's message. A need of 2^31 parts is accepted, and one more part, or 2,000,000 levels, is refused.
- The deepest needs inside a task, 100 tasks that share a policy, and repeated or self-replacing stand-ins.
- An importer's `stet prove deps`, and slow/importer_claims.sh. Both pass.

### Bugs
They're numbered on from those above. Whatever isn't mentioned is up, and a bare name is an `:only`.

**3. With any dependency, several thresholds on one pool make an empty list take minutes.** Unlike in bug 1,
each need is answered at once when it's the only one in the policy.
- Input: there are 1,000 nodes, and each depends on power. Three modes need at least 900, 750 and 500 of the
  nodes. The first 600 are down. Ask for `repairs(health, 3)`.
- Right: an empty list, at once, since even the last mode is 100 nodes short. It takes under 1 ms with any one
  of those modes alone, or with all three and no dependencies.
- Seen: the empty list after 163 s, in just the kind of outage that repairs are for. It takes 114 s if the only
  dependency is between two other capabilities, and 11 s with every number but the size halved.
- Failures do it too, with one mode and everything up. The mode needs 501 of 1,000 nodes. A capability that no
  mode needs, batch, depends on 750 of them. I stopped `failures(health, 3)` after 8 minutes. With 251 and 375
  of 500, the empty list takes 42 s. If batch depends on just one node, either takes under 1 ms.

**4. Dependencies that no mode relies on turn a list of seconds into one of minutes.**
- Input: the one mode needs 98 of 100 nodes, as in README.md. The policy also has 10,000 services that each
  depend on a host, ten to a host, and have nothing to do with the nodes or the mode. Ask for
  `failures(health, 3)`.
- Right: the quorum's 161,700 failures in seconds, since no service or host can be in one. With the same
  capabilities and no dependencies, that takes 1.5 s.
- Seen: that many failures, after 181 s. With 10,000 idle capabilities and a single dependency between two of
  them, it takes 84 s. This is the lesser bug, since README.md does say "one pass over the policy for each name".

### For the owner to decide
- **A name that's written twice in a quorum votes twice.** With 2 of k1, k1 and k3, a slip for k2, the choice
  is k1 and k1 with everything up, and stays so with k2 and k3 down. Writing the members with `:only`, as
  README.md advises, doesn't help. A test shows that it's meant, but README.md and NOTES.md don't warn of it.
  Should `Policy(…)` refuse it?
- **A drain that can't help can still move traffic to a far dearer provider.** The mode needs either a and b,
  or `:capability("c")`. C is down, and d stands in for it at 1,000. A, b and d all depend on power. Draining
  power moves the choice from a and b, at 0, to d, at 1,000, though d is leaving too. That's NOTES.md's rule that
  the fewest places win, so it belongs with the open question there.
- **`provider_for` returns none for a misspelled name,** just as for one that the mode doesn't use. Every other
  call refuses an undeclared name.
- **Two more calls slow down at 100,000 services,** and README.md doesn't say so. Asking `provider_for` about each
  takes 14 s, where the choice took 18 ms. And if each depends on a cluster, which needs any of 5,000 hosts in a
  zone that's down, `blocked` takes 33 ms while the cluster is reported up, but 12 to 19 s once it isn't.
