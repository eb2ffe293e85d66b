# Notes

## Open questions about the spec
- **How sure is the error range?** The spec doesn't say. The caller chooses, and it's 95% by default.
- **What if a set's three answers disagree?** The spec assumes that they don't. A set is refused if it draws an element that it doesn't have, or can't come up with as many elements as its size promises. A size that's too small, or a draw that favors some elements, gives a wrong estimate.

## Rules that must always hold
1. While the union fits in the sample, its size is exact.
2. Every held element belongs to some set that was seen, and none is held twice.
3. The sample never outgrows its capacity, and its rate drops only when it would overflow.
4. No set is needed again after it has been added.
5. Every element of the union is equally likely to be held, however many sets cover it.
6. The error range holds the true size at least as often as it says.
7. A set that's refused leaves the sample and the estimate as they were.
