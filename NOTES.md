# Notes

## Open questions about the spec
- **How sure is the error range?** The spec doesn't say. The caller chooses, and it's 95% by default. That's for one answer, asked for at a time that doesn't depend on earlier ones. A range that held at every point of a stream would have to be wider.
- **What if a set's three answers disagree?** The spec assumes that they don't. A set is refused if it draws an element that it doesn't have, can't come up with as many elements as its size promises, or has more of the drawn and held elements than its size. Any other wrong size, or a draw that favors some elements, gives a wrong estimate, which may be called exact. Extra draws would catch more of them, but never all, and would slow down every honest set.
- **May a union that isn't empty have no examples?** They come from the sample, and a long stream can empty one whose capacity is about 10 or less. The alternatives are a larger minimum capacity, or keeping a spare element outside the sample.

## Rules that must always hold
1. While the union fits in the sample, its size is exact, even if some sets were refused on the way.
2. Every held element belongs to some set that was seen, and none is held twice.
3. The sample never outgrows its capacity, and its rate drops only when it would overflow.
4. No set is needed again after it has been added.
5. An element that many sets cover counts no more than one that a single set covers.
6. The error range holds the true size at least as often as it says.
7. A set that's refused leaves the sample and the estimate as they were.
8. A set is only refused for its own answers, so an honest one is accepted but for a chance below e^-64 for each element drawn.
9. A box or a pattern states its true size, and each of its elements has just one form.
10. No set replaces more held elements than its stated size, and none is lost until the rate drops.

## Other rules
- Points with different numbers of dimensions are different elements, and so are strings of bits with different widths. One estimator may hold a mix.
- An estimate and its range are never below the largest set or above the sum of all the sets. Once the sample has overflowed, they're above its capacity too. If those limits meet, as for a single set, the size is called exact.
- `examples` gives the same answer until the next `add`.
- An estimate that isn't exact prints numbers of a million or more to three digits, with its range rounded outward.
