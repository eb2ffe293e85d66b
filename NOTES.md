# Notes

## Open questions about the spec
None.

## Rules that must always hold
**The union**

1. While the union fits the current capacity, its size is exact, even if some sets were refused on the way. So once the rate has dropped, a capacity that the union may fit in is refused.
2. Every held element belongs to some set that was accepted, and none is held twice. Only adding a set puts a new one in the sample.
3. The sample never holds more than the current capacity. Its rate drops only when a set or a lower capacity would make it overflow, and only as far as it must.
4. No set replaces more held elements than its stated size, and none is lost until the rate drops.
5. An element that many sets cover counts no more than one that a single set covers.

**Sets**

6. No set is needed again after it has been added or watched.
7. A set is only refused for its own answers, so an honest one is accepted but for a chance below e^-64 for each element drawn.
8. A box or a pattern states its true size, and each of its elements has just one form.

**Targets**

9. Every covered example is in its target and in some accepted set. Every missed example is in its target and in no accepted set, trusting the sizes of those that were added before the watch.
10. A target holds no more elements than its capacity, and one that fits is counted exactly. Its covered and missed elements add up to its size, as do one's low end and the other's high end.
11. The union's sample and the targets' are kept apart. No call about a target changes an answer about the union, and no change of the union's capacity changes a target's examples.
12. Watches with different names are fair checks on each other, even in separate runs with one seed. A name that's dropped and watched again draws afresh.

**Every call**

13. An error range, of the union or of a target, holds the truth at least as often as it says, even if the caller makes its sets from the estimator's seed or that seed's numbered streams. Given true sizes, whatever is called exact is right.
14. A call that fails leaves the sample, the estimate and the targets as they were. It changes no later answer either, except that a refused `add` uses up some of the union's random numbers.

## Other rules
- Points with different numbers of dimensions are different elements, and so are strings of bits with different widths. One estimator may hold a mix.
- The union's size is called exact whenever its certain limits meet, as for a single set, even after the rate has dropped.
- A range is worked out for the current capacity, so a new one can move its ends a little even if nothing is dropped.
- `examples` gives the same answer until the next `add` or the next drop in the rate.
- An estimate that isn't exact prints numbers of a million or more to three digits, with its range rounded outward.
- Names are compared byte for byte, and any text is a name, even an empty one.
- A target's size is checked against the elements drawn from it and those that the union holds. Elements held for targets are never evidence against a set.
- If more of a target's held elements are covered than the sets' sizes allow, the answer comes from the held elements alone, and is only exact if the target fits its capacity.
- Which elements a watch draws depends on the seed, the name and how many targets have been dropped, and not on what else is watched.
- A target's examples keep their order, so a missed one is given again until a set covers it.
- A share is a float, so it's rounded. Its high end is only 0 if nothing can be covered.
