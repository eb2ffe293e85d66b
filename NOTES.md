# Notes

## Open questions about the spec
None.

## Rules that must always hold
1. While the union fits the current capacity, its size is exact, even if some sets were refused on the way. So once the rate has dropped, a capacity that the union may fit in is refused.
2. Every held element belongs to some set that was seen, and none is held twice.
3. The sample never holds more than the current capacity, and its rate drops only when it would overflow.
4. No set is needed again after it has been added or watched.
5. An element that many sets cover counts no more than one that a single set covers.
6. An error range, of the union or of a target, holds the truth at least as often as it says, even if the caller makes its sets from the estimator's seed or that seed's numbered streams.
7. A set that's refused leaves the sample and the estimate as they were, and covers nothing of any target.
8. A set is only refused for its own answers, so an honest one is accepted but for a chance below e^-64 for each element drawn.
9. A box or a pattern states its true size, and each of its elements has just one form.
10. No set replaces more held elements than its stated size, and none is lost until the rate drops.
11. Every covered example is in its target and in some accepted set. Every missed example is in its target and in no accepted set, trusting the sizes of those that were added before the watch.
12. A target holds no more elements than its capacity, and one that fits is counted exactly. Given true sizes, whatever is called exact is right.
13. A target's covered and missed elements add up to its size, as do one's low end and the other's high end.
14. Watching, asking about or dropping a target never changes an answer about the union, and a call about a target that fails changes no later answer.
15. A change of capacity drops the rate only as far as it must, and puts no new element in the sample. A refused capacity changes no later answer.
16. A change of the union's capacity never changes a target's examples.
17. Watches with different names are fair checks on each other, even in separate runs with one seed. A name that's dropped and watched again draws afresh.

## Other rules
- Points with different numbers of dimensions are different elements, and so are strings of bits with different widths. One estimator may hold a mix.
- An estimate and its range are never below the largest set or above the sum of all the sets. Nor are they below what the sample holds, or held just before a lower capacity thinned it, and they're above any capacity that a set overflowed. If those limits meet, as for a single set, the size is called exact.
- A range is worked out for the current capacity, so a new one can move its ends a little even if nothing is dropped.
- `examples` gives the same answer until the next `add` or the next drop in the rate.
- An estimate that isn't exact prints numbers of a million or more to three digits, with its range rounded outward.
- Names are compared byte for byte, and any text is a name, even an empty one.
- A target's size is checked against the elements drawn from it and those that the union holds. Elements held for targets are never evidence against a set.
- If more of a target's held elements are covered than the sets' sizes allow, the sizes put no limit on that answer. It comes from the held elements alone, and is only exact if the target fits its capacity.
- Each watch draws its own elements, even for a set or a name that was watched before. Which ones depends on the seed, the name and how many targets have been dropped, and not on what else is watched.
- A target's examples keep their order, so a missed one is given again until a set covers it.
- A share is a float, so it's rounded. Its high end is only 0 if nothing can be covered.
