# Reviews

## 2027-01-09, at 651324b
I tried the package from programs that import it:
- 150,000 random mixes of adding, watching, dropping and changing the capacity, against a list of every element, with capacities from 1 to 500 and confidences of 0.01, 0.5 and 0.95. Every exact size and every example was right, and the ranges missed far less often than they may.
- Sides that span every Int, patterns of 10 million bits, elements that differ only in a few high bits, empty sets and targets, and confidences next to 0 and 1.
- Sets of my own whose elements are texts, records, optionals and u32s, each through `stet release`, as were README.md's three programs.
- Streams of 100,000 sets that overlap a little or a lot, and sets made from the estimator's own seed.

### Bugs, worst first
**1. The estimate is far off if the caller makes random sets from the same seed.**
```stet
var union = Estimator<Point>.new(capacity: 10_000, seed: 1), rng = random.new(1)
union.add(GridBox([(1, 1_000_000_000)]))
union.add(GridBox([(1_000_000_001, 2_000_000_000)]))
for _ in 0..20_000 {
  at = rng.between(1, 1_000_000_000)
  union.add(GridBox([(at, at)]))
}
```
- The right answer is a range that holds 2,000,000,000, since every point is inside the first box. No set was chosen by looking at an answer, so README.md and NOTES.md's rule 6 promise that 95% of the time. One seed for a whole program is ordinary, and nothing warns against it.
- It gives "about 1.00e9 (1.00e9 to 1.07e9)". For the seeds 0 to 199, the range held the truth **0 times of 200**. With `random.new(seed + 1000)` for the points, it held 200 times.
- Targets do the same with `random.stream(seed, 1)`. With seed 1 and a union's capacity of 100, watch 1..1,000,000,000 with capacity 1,000, and add 1,000,000,001..2,000,000,000 and then 1,000 points of the target, drawn as above from `random.stream(1, 1)`. At most 1,000 are covered, but it says "about 1.00e9 (9.96e8 to 1.00e9)". Streams 0 and 2 give "about 0 (0 to 3.69e6)".

**2. A program with a plain set of its own can't be released.**
```stet
import big { Nat }
import me/overlap { Estimator, ImplicitSet }
import random { Rng }

data Subnet { base: Int, bits: Size }

Subnet is ImplicitSet {
  fn size(self) -> Nat { Nat.from_u64(1).shl(@bits) }
  fn has(self, address: Int) -> Bool { address >> @bits == @base >> @bits }
  fn draw(self, edit rng: Rng) -> Int { @base + rng.below(1 << @bits) }
}

fn main() {
  var union = Estimator<Int>.new(capacity: 1000, seed: 1)
  union.add(Subnet { base: 0, bits: 8 })
  Console.print("{union.estimate()}")
}
```
- It should release. It gives all that SPEC.md and README.md ask of a set, makes no claim of its own, and prints "exactly 256" under `stet run`.
- In a project from `stet new . tool empty` and `stet add`, `stet release` fails with "deps/me.overlap/overlap.stet:80: not proved: its proof doesn't get past `Subnet.size`, and Stet can't say why". `stet prove --thorough` fails too. So does the release with u32 elements, and with the package as it was before the last ticket.
- Stet says that the gap may be its own. It releases once Subnet has `where bits <= 32`, but neither the message nor README.md points to that.

**3. Sets that overlap a lot take up to a minute, where README.md says 2 seconds.** It says "With a capacity of 10,000, 100,000 boxes or 200-bit patterns take about 2 seconds", with no condition, and overlapping sets are what the package is for. The answers were right. These are single runs of `stet build` programs at that capacity.

| 100,000 of | Time |
|-|-|
| test/large.stet's sliding boxes, for comparison | 2.8 s |
| boxes with random corners in a square whose side is 1,000,000 | 14 s |
| 200-bit patterns with 2 random bits fixed | 32 s |
| the pattern with 200 free bits | 65 s |
| the box `[(1, 1_000_000), (1, 1_000_000)]` | 74 s |

### Known gaps, for the owner to decide
README.md or NOTES.md names each of these. None gives a warning when it happens.
- **A wrong size gives a wrong "exactly".** 1..100, stating 99, is accepted as "exactly 99". A target 1..100 that's watched afterward then misses 88, which the set has. You've settled that earlier sizes are trusted, so this only shows the cost.
- **Covering the union's own examples ruins its estimate.** With capacity 1,000 and seed 1, add 1..1,000,000,000 and 1,000,000,001..2,000,000,000, and then each example as a point. "About 2.00e9" becomes "about 1.00e9 (1.00e9 to 1.00e9)", and the sample is empty. README.md has only a clause on this, while the same trap for targets has a warning in bold. The two-name remedy for targets worked.
- **A moment at a low capacity is never undone.** After the two sets of the ticket's case 4, with seed 1, lower 10,000 to 1, raise it back and add both again. "About 1.51e9 (1.43e9 to 1.59e9)" becomes "about 4.00e9 (1.00e9 to 4.00e9)", with 3 elements held. Likewise, a union of 40 that overflowed 39 is "about 48 (40 to 50)" at a capacity of 100, which is NOTES.md's open question.

## 2027-01-09, a second review, at bb5d1a0
The code is the same as above, so I looked where that review didn't, again from programs that import the package. I found one slow call, and no wrong answer for honest sets outside the known gaps. These were all fine:
- The same 40 seeds under `stet run`, `stet build`, JavaScript and WebAssembly gave the same answers, byte for byte.
- `stet release` passed for the package, and for importers with the demo's discs, a variant of two kinds of set, a box paired with a pattern, and sets of words.
- Permutations, trees, Decimals and long texts as elements were counted exactly, and an estimate of 3 million bits printed in 0.5 s.
- README.md's table of the union's ranges held at all three capacities. Lowering the capacity step by step, and stopping at the first range that missed, caught the 95% range out for just 4 of 1,000 seeds. Asking after each of 5,000 sets did for 3 of 200.
- Lowering the capacity and dropping a target gave the memory back, from 265 MB and 309 MB to 27 MB.

### Bugs
**1. Asking for one missed example takes as long as listing them all, so closing a target's gaps one at a time takes minutes.**
```stet
var union = Estimator<Point>.new(capacity: 100, seed: 1)
union.watch("t", GridBox([(1, 100_000)]), capacity: 100_000)
loop {
  [point] = union.missed_examples("t", 1) else { break }
  union.add(GridBox([(point[0], point[0])]))
}
```
- Asking should take seconds in all. Taking a missed element, covering it and asking again is what missed examples are for. README.md advises a capacity of the target's size, and gives the costs of `add` and `watch`, but none for asking.
- It ends with the right answer, "exactly 0" missed, after **113 s, of which 90 s are in `missed_examples`** and the rest in `add`. Covering a target of 1,000 by 1,000 with a 21 by 21 tile around each example takes just 4,967 steps, but 58 s of asking and 23 s of adding.
- With a million elements held and missed, a call takes 32 to 38 ms whether the count is 0, 1 or a million, while `coverage` takes 1.2 ms. The union's `examples` is the same, at 15 to 19 ms for a sample of a million. These are from `stet build` programs.

**The first review's bug 3 is worse while the union fits.** With a capacity of 10,000, add `GridBox([(1, 100), (1 + at % 10, 91 + at % 10)])` for each `at` in 0..100_000. It gives "exactly 10000", which is right, after **344 s**. README.md does say that such a set takes n ln n draws, but it also says "about 2 seconds" for this many boxes at this capacity.

### More known gaps, for the owner to decide
README.md or NOTES.md names each of these. None gives a warning when it happens. All use seed 1 unless they say otherwise.
- **An uneven draw gives a narrow range that's far off.** Take the triangle 1 <= y <= x <= 1,000,000, with its true size, and draw it the obvious way: x evenly, and then y from 1 to x. At capacity 10,000, its union with the box 1..500,000 by 1..500,000 is 6.25e11, but reads "about 5.00e11 (5.00e11 to 5.17e11)". As a target with that capacity, under the box 1..500,000 by 1..1,000,000, it's 25% covered, but reads 48.4% to 51.1%.
- **The two-name remedy goes by the order of the watches, and not by their names.** Watch 1..1,000,000 as "examples" and then as "count", each with capacity 1,000. Add 1..500,000 twice, and each missed example of "examples" as a point. "count" fairly reads "about 476000 (433299 to 518937)". Now run the same sets again with the same seed, watching only "count", as a user might once they no longer need examples. The target is still half covered, but it reads "about 1.00e6 (996317 to 1.00e6)". The remedy in README.md doesn't say to keep both watches, in order.
- **An empty sample's estimate is just the largest set.** With capacity 10, add 100 separate ranges of a million numbers, 100 times over. The sample ended up empty for 11 of 200 seeds. With seed 6, the union of 1e8 read "about 1.00e6 (1.00e6 to 3.56e8)", so the range held but `size` was 100 times too low. README.md only says that there are then no examples. At capacities of 30 and 100, it was never empty.
