# Notes

## Open questions about the spec
- **How far does a limit give way when what was seen crosses it?** If more of a target's held elements are covered than the sets' sizes allow, some size is false, so the sizes put no limit on that answer. It comes from the held elements alone, and is only exact if the target fits its capacity. The alternative is to raise the limit to the number seen, which would call "10 of a million" exact when all 10 held elements are covered.
- **Can a missed example be in a set that understated its size?** Only if that set was added before the target was watched. The ticket says both that no missed example is in an accepted set, and that earlier sets' sizes are trusted. An earlier set is gone, and only the elements that were drawn from it are known, so the second wins. The alternative is to refuse every watch after the first set.

## Rules that must always hold
1. While the union fits in the sample, its size is exact, even if some sets were refused on the way.
2. Every held element belongs to some set that was seen, and none is held twice.
3. The sample never outgrows its capacity, and its rate drops only when it would overflow.
4. No set is needed again after it has been added or watched.
5. An element that many sets cover counts no more than one that a single set covers.
6. An error range, of the union or of a target, holds the truth at least as often as it says.
7. A set that's refused leaves the sample and the estimate as they were, and covers nothing of any target.
8. A set is only refused for its own answers, so an honest one is accepted but for a chance below e^-64 for each element drawn.
9. A box or a pattern states its true size, and each of its elements has just one form.
10. No set replaces more held elements than its stated size, and none is lost until the rate drops.
11. Every covered example is in its target and in some accepted set. Every missed example is in its target and in no accepted set, trusting the sizes of those that were added before the watch.
12. A target holds no more elements than its capacity, and one that fits is counted exactly. Given true sizes, whatever is called exact is right.
13. A target's covered and missed elements add up to its size, as do one's low end and the other's high end.
14. Watching, asking about or dropping a target never changes an answer about the union, and a call about a target that fails changes no later answer.

## Other rules
- Points with different numbers of dimensions are different elements, and so are strings of bits with different widths. One estimator may hold a mix.
- An estimate and its range are never below the largest set or above the sum of all the sets. Once the sample has overflowed, they're above its capacity too. If those limits meet, as for a single set, the size is called exact.
- `examples` gives the same answer until the next `add`.
- An estimate that isn't exact prints numbers of a million or more to three digits, with its range rounded outward.
- Names are compared byte for byte, and any text is a name, even an empty one.
- A target's size is checked against the elements drawn from it and those that the union holds. Elements held for targets are never evidence against a set.
- Each watch draws its own elements, even for a set or a name that was watched before. Which ones depends on the seed and on the earlier watches that succeeded.
- A target's examples keep their order, so a missed one is given again until a set covers it.
- A share is a float, so it's rounded. Its high end is only 0 if nothing can be covered.
