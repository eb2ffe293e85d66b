# Reviews

## 2027-01-09, at 651324b
I tried the package from programs that import it:
- 150,000 random mixes of adding, watching, dropping and changing the capacity, against a list of every element, with capacities from 1 to 500 and confidences of 0.01, 0.5 and 0.95. Every exact size and every example was right, and the ranges missed far less often than they may.
- Sides that span every Int, patterns of 10 million bits, elements that differ only in a few high bits, empty sets and targets, and confidences next to 0 and 1.
- Sets of my own whose elements are texts, records, optionals and u32s, each through `stet release`, as were README.md's three programs.
- Streams of 100,000 sets that overlap a little or a lot, and sets made from the estimator's own seed.

### Bugs, worst first
**1. The estimate is far off if the caller makes random sets from the same seed.**
```stet
var union = Estimator<Point>.new(capacity: 10_000, seed: 1), rng = random.new(1)
union.add(GridBox([(1, 1_000_000_000)]))
union.add(GridBox([(1_000_000_001, 2_000_000_000)]))
for _ in 0..20_000 {
  at = rng.between(1, 1_000_000_000)
  union.add(GridBox([(at, at)]))
}
```
- The right answer is a range that holds 2,000,000,000, since every point is inside the first box. No set was chosen by looking at an answer, so README.md and NOTES.md's rule 6 promise that 95% of the time. One seed for a whole program is ordinary, and nothing warns against it.
- It gives "about 1.00e9 (1.00e9 to 1.07e9)". For the seeds 0 to 199, the range held the truth **0 times of 200**. With `random.new(seed + 1000)` for the points, it held 200 times.
- Targets do the same with `random.stream(seed, 1)`. With seed 1 and a union's capacity of 100, watch 1..1,000,000,000 with capacity 1,000, and add 1,000,000,001..2,000,000,000 and then 1,000 points of the target, drawn as above from `random.stream(1, 1)`. At most 1,000 are covered, but it says "about 1.00e9 (9.96e8 to 1.00e9)". Streams 0 and 2 give "about 0 (0 to 3.69e6)".

**2. A program with a plain set of its own can't be released.**
```stet
import big { Nat }
import me/overlap { Estimator, ImplicitSet }
import random { Rng }

data Subnet { base: Int, bits: Size }

Subnet is ImplicitSet {
  fn size(self) -> Nat { Nat.from_u64(1).shl(@bits) }
  fn has(self, address: Int) -> Bool { address >> @bits == @base >> @bits }
  fn draw(self, edit rng: Rng) -> Int { @base + rng.below(1 << @bits) }
}

fn main() {
  var union = Estimator<Int>.new(capacity: 1000, seed: 1)
  union.add(Subnet { base: 0, bits: 8 })
  Console.print("{union.estimate()}")
}
```
- It should release. It gives all that SPEC.md and README.md ask of a set, makes no claim of its own, and prints "exactly 256" under `stet run`.
- In a project from `stet new . tool empty` and `stet add`, `stet release` fails with "deps/me.overlap/overlap.stet:80: not proved: its proof doesn't get past `Subnet.size`, and Stet can't say why". `stet prove --thorough` fails too. So does the release with u32 elements, and with the package as it was before the last ticket.
- Stet says that the gap may be its own. It releases once Subnet has `where bits <= 32`, but neither the message nor README.md points to that.

**3. Sets that overlap a lot take up to a minute, where README.md says 2 seconds.** It says "With a capacity of 10,000, 100,000 boxes or 200-bit patterns take about 2 seconds", with no condition, and overlapping sets are what the package is for. The answers were right. These are single runs of `stet build` programs at that capacity.

| 100,000 of | Time |
|-|-|
| test/large.stet's sliding boxes, for comparison | 2.8 s |
| boxes with random corners in a square whose side is 1,000,000 | 14 s |
| 200-bit patterns with 2 random bits fixed | 32 s |
| the pattern with 200 free bits | 65 s |
| the box `[(1, 1_000_000), (1, 1_000_000)]` | 74 s |

### Known gaps, for the owner to decide
README.md or NOTES.md names each of these. None gives a warning when it happens.
- **A wrong size gives a wrong "exactly".** 1..100, stating 99, is accepted as "exactly 99". A target 1..100 that's watched afterward then misses 88, which the set has. You've settled that earlier sizes are trusted, so this only shows the cost.
- **Covering the union's own examples ruins its estimate.** With capacity 1,000 and seed 1, add 1..1,000,000,000 and 1,000,000,001..2,000,000,000, and then each example as a point. "About 2.00e9" becomes "about 1.00e9 (1.00e9 to 1.00e9)", and the sample is empty. README.md has only a clause on this, while the same trap for targets has a warning in bold. The two-name remedy for targets worked.
- **A moment at a low capacity is never undone.** After the two sets of the ticket's case 4, with seed 1, lower 10,000 to 1, raise it back and add both again. "About 1.51e9 (1.43e9 to 1.59e9)" becomes "about 4.00e9 (1.00e9 to 4.00e9)", with 3 elements held. Likewise, a union of 40 that overflowed 39 is "about 48 (40 to 50)" at a capacity of 100, which is NOTES.md's open question.
