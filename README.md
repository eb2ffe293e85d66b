# overlap
This package estimates how many distinct elements a stream of huge, overlapping sets covers, such as the packets that some filter rules block or the configurations that a test suite tries. It never lists a set, and keeps only a sample of a size that you choose. It can also say how much of a [target](#targets) the sets cover, and name elements that they miss.

## Getting started
To make a program that uses the package, run these commands.

```sh
stet new counter tool empty
cd counter
stet add PATH/TO/overlap me/overlap
```

Put this in src/main.stet, and run `stet run src/main.stet`. It counts the points that four rectangles cover, and prints what the comments show.

```stet
import me/overlap { Estimator, GridBox, Point }

fn main() {
  var union = Estimator<Point>.new(capacity: 10_000, seed: 1)
  union.add(GridBox([(1, 60), (1, 100)]))
  union.add(GridBox([(41, 100), (1, 100)]))
  Console.print("{union.estimate()}")  // exactly 10000

  union.add(GridBox([(1, 1_000_000), (1, 2_000_000)]))
  union.add(GridBox([(1, 2_000_000), (1, 1_000_000)]))
  Console.print("{union.estimate()}")  // about 2.99e12 (2.84e12 to 3.14e12)
  Console.print("{union.examples(2)}")  // [[22917, 1883722], [293146, 134690]]
}
```

The *capacity* is the most elements that the sample may hold. The first two rectangles fit in it, so their union is counted exactly. The next two don't, so the estimator halves its *sampling rate* until the sample fits again. From then on, it gives an estimate with a range, which holds the true size at least 95% of the time. Here the true size is 3e12.

## What you can rely on
**Exact answers and examples are proved.**
- While the union fits the capacity, its size is exact. So is the count for a target that fits its own capacity, and whatever is called exact is right.
- Every example of the union is in a set that was accepted, and none is given twice. A target's examples are truly covered, or truly missed.
- The sample never outgrows its capacity, and a call that fails leaves the sample, the estimate and the targets as they were.

The exact counts, and the missed examples of a target that you watch after adding sets, depend on your sets stating their true sizes. The package can't always check that. The proofs about whole streams are for elements that are Ints, and other elements run the same code.

**Everything about chance is only tested.** That includes that an estimate is near the truth, that a range holds it as often as it says, and that examples are chosen evenly.

[The fine print](#the-fine-print) lists all that's proved, all that's only tested, and the limits of each.

## Two traps
**Don't add the union's own examples as sets, because that ruins its estimate.** They're the very elements that it counts. For instance, with a capacity of 1,000 and the seed 1, add 1 to 1,000,000,000 and 1,000,000,001 to 2,000,000,000, and then add each example as a point. The union still has 2e9 elements, but it reads "about 1.00e9 (1.00e9 to 1.00e9)", and nothing warns you. To find gaps and cover them, use a target, and read about [the same trap there and its remedy](#covering-a-targets-gaps).

**When the sample is empty, only the range is of use.** The estimate is then just the least size that's certain, and there are no examples. The rate never rises, so over a long stream, unlucky overflows leave a tiny sample much smaller than its capacity, or empty. For instance, with a capacity of 10 and the seed 0, add 100 separate ranges of a million numbers, 100 times over. The union has 1e8 elements, but it reads "about 1.00e6 (1.00e6 to 3.56e8)". You can tell by `sample_size()`, and a larger capacity makes it far less likely.

## The union's calls
| Call | What it does |
|-|-|
| `Estimator<Element>.new(capacity, seed)` | Starts an empty union, whose sample holds at most `capacity` elements, which has to be at least 1. The same seed and calls give the same answers. You can use that seed for your own generators too. |
| `add(set)` | Adds a set, which is never needed again. It fails with a `BadSet`, and leaves the sample, the estimate and the targets as they were, if it finds that the set's answers disagree. |
| `estimate(confidence = 0.95)` | Returns `size`, the range `low` to `high`, and `is_exact`. The confidence has to be above 0 and below 1. The numbers are `big.Nat`s, so 2^100000 is fine. |
| `examples(count)` | Returns up to `count` different elements of the union, chosen evenly from the sample. |
| `set_capacity(capacity)` | [Changes the capacity](#changing-the-capacity) between sets. It has to be at least 1. Once the rate has dropped, it fails with a `CapacityTooHigh` if the union may fit in that capacity. |
| `capacity`, `sample_size()`, `halvings` | How many elements may be held, how many are, and the sampling rate, which is 2^-halvings. |

## Sets
- **Boxes.** `GridBox([(low, high), …])` has the whole-number `Point`s in any number of dimensions, with both ends of each side included. It fails if a side ends before it starts.
- **Bit patterns.** `Pattern.parse("10??1")` has the `Bits` that match, of any width. A free bit is `?`, `*`, `x` or `X`. `Pattern([true, false, none])` makes one without text. Read an element with `is_set(position)`, or print it.
- **Your own.** Give a type a size, a membership test and a way to draw an element. They can't use ports. An element can be any type that can be a Map's key and be copied.

```stet
import big { Nat }
import me/overlap { Estimator, ImplicitSet }
import random { Rng }

// The multiples of `step` from 1 to `limit`.
data Multiples { step: Int, limit: Int } where step > 0 and limit >= 0

Multiples is ImplicitSet {
  fn size(self) -> Nat { Nat.from_u64(u64(@limit / @step)) }
  fn has(self, n: Int) -> Bool { 1 <= n <= @limit and n % @step == 0 }
  fn draw(self, edit rng: Rng) -> Int { @step * rng.between(1, @limit / @step) }
}

fn main() {
  var union = Estimator<Int>.new(capacity: 10_000, seed: 1)
  for step in [2, 3, 5] { union.add(Multiples { step, limit: 3_000_000_000_000 }) }
  Console.print("{union.estimate()}")  // about 2.15e12 (2.06e12 to 2.25e12)
}
```

The size has to be exact, and `draw` has to give each element the same chance. `add` refuses a set that it sees draw a non-member, run out of new elements, or have more of the drawn and held elements than its size. It doesn't notice other wrong sizes or an uneven draw, and those give a wrong answer, even one that's called exact.

demo/main.stet uses all three kinds. Build it with `stet build demo/main.stet -o tmp/demo`, and run `tmp/demo`.

## Choosing a capacity
A larger capacity gives a narrower range, and takes more memory and [more time](#how-long-the-calls-take).

| Capacity | The 95% range is about |
|-|-|
| 1,000 | ±11% to ±17% |
| 10,000 | ±4% to ±5% |
| 100,000 | ±1.1% to ±1.7% |

The range is cautious, and the real error is usually under a third of that.

## Changing the capacity
Call `union.set_capacity(100_000)` between sets, as often as you like. Later sets are held to the new capacity, and targets keep their own capacities and elements.
- **Raising it** gives later sets more room before the rate next drops. The sample and the rate stay as they are, so nothing that was dropped comes back. The answer only gets better as later sets grow the union and fill the room, and adding the same sets again doesn't help.
- **Lowering it** leaves the sample and the rate alone if the sample still fits. Otherwise the rate drops at once, just far enough to fit, and the memory is freed. That counts like any other drop: it's then too late to watch a target, and a target's limit becomes the sum of the sets' sizes.
- **Giving the capacity that it already has** changes nothing.

**How far you can raise it.** Before the rate drops, nothing is refused. Afterward, a union that fitted could no longer be counted exactly, so the capacity has to stay below the size that the union is certain to have. That's the greatest of these:
- The size of its largest set.
- The number of elements that were held just before a lower capacity thinned the sample.
- One more than any capacity that a set overflowed.

Any other capacity is refused, even if the size is exact for now. The call fails with a `CapacityTooHigh`, whose `highest` is the highest capacity that would be accepted, and changes nothing. **A stream of small sets leaves little or no room to raise,** however large its union is, so give it enough capacity before the rate drops. To take as much as you can get, write:

```stet
union.set_capacity(100_000) catch refusal { union.set_capacity(refusal.highest) }
```

You may choose a capacity by looking at the answers, and the range keeps its confidence.

## Targets
The union's sample may have nothing in the subnet or the district that you care about. Watch that as a target, and it gets a sample of its own. A target is any kind of set. It adds nothing to the union, and changes none of its answers. You can watch any number, and they may overlap.

```stet
import me/overlap { Estimator, GridBox, Point }

fn main() {
  var union = Estimator<Point>.new(capacity: 10_000, seed: 1)
  union.watch("block", GridBox([(1, 10), (1, 10)]), capacity: 100)
  union.watch("district", GridBox([(1, 1000), (1, 1000)]), capacity: 10_000)
  union.add(GridBox([(1, 1_000_000), (1, 8)]))
  union.add(GridBox([(2, 750), (1, 1_000_000)]))

  Console.print("{union.coverage("block").missed}")  // exactly 2
  Console.print("{union.missed_examples("block", 5)}")  // [[1, 9], [1, 10]]

  district = union.coverage("district")
  Console.print("{district.covered}")  // about 755900 (744108 to 767440)
  Console.print("{district.share.value}")  // 0.7559
}
```

| Call | What it does |
|-|-|
| `watch(name, set, capacity)` | Starts to watch a set, which is never needed again, by holding up to `capacity` of its elements. That has to be at least 1. It fails with a `CantWatch`, which is `name_in_use`, `too_late` or `bad_set(BadSet)`, checked in that order. |
| `coverage(name, confidence = 0.95)` | Returns `covered` and `missed`, which are estimates like the union's and add up to the target's size, and the covered `share`, whose `value`, `low` and `high` are floats from 0 to 1. An empty target's share is 1. |
| `missed_examples(name, count)`, `covered_examples(name, count)` | Return up to `count` different elements, chosen evenly from those held for the target. |
| `drop_target(name)` | Frees the target's name and memory. |

All but `watch` fail with `UnknownTarget` if no target has the name.

### When to watch
Watch before you add any sets, if you can. You can still do it while `halvings` is 0, since the sample then holds the whole union. The earlier sets count too, but their stated sizes are trusted, so if one was too low, its other elements look missed. Once the rate has dropped it's too late, even if the union's size is still called exact.

### What capacity to give a target
If you can afford to, make it at least the target's size. The target is then counted exactly, and all of its elements can be listed, however large the union is. Otherwise go by this table, which depends on neither the target's size nor the union's capacity.

| Capacity | The widest 95% range is about | If no held element is missed, it allows |
|-|-|-|
| 1,000 | ±4.3% of the target | 0.37% to be missed |
| 10,000 | ±1.4% | 0.037% |
| 100,000 | ±0.43% | 0.0037% |

So a large target with no missed examples may still have a small gap. It's only sure to be fully covered if `missed` is exactly 0.

### Covering a target's gaps
**If you add sets to cover a large target's missed examples, its estimate will be too hopeful,** since those are the very elements that it counts. The examples stay right, and so do all the answers about a target that fits. The remedy is to watch the set under two names, take examples from one, and read the coverage from the other. Each name draws its own elements, so the second stays fair as long as you never choose a set by its answers.

## The fine print
### When a range's confidence holds
The confidence holds for a stream of any length, provided that you don't choose the sets, or when to stop, by looking at the estimator's answers. It's the confidence of one answer, so if you ask after each of thousands of sets, expect some of the ranges to miss. Two estimators with one seed draw alike, so choosing one's sets by the other's answers counts as looking.

All of that goes for a target's range too. A second name stays fair even in a separate run with the same seed, whatever else you watch and in whatever order. A name that you drop and watch again draws afresh, but a new run can repeat that name's earlier draws.

### More about a target's answers
An answer is cut to what's certain. Covered and missed are each at least the number of held elements seen to be so. Covered is at most the sum of the sets' sizes, and at most the union's size until the rate drops, unless what was seen shows that a size is false. An answer is called exact only when those limits meet.

A call about a target that fails changes no later answer. A target's examples stay the same until the next set is accepted. So does its coverage, unless a lower capacity for the union makes the rate drop for the first time.

### How long the calls take
Each `add` tests every held element once, or twice if the set is about as small as the sample or smaller, and draws up to `capacity` + 1 new ones. With a capacity of 10,000, 100,000 boxes or 200-bit patterns take about 2 seconds if each is a small part of the union, and a minute or more if each is most of it. A set that's sampled in full has to be drawn until each of its n elements has come up, which takes about n ln n draws. So those 100,000 sets take several minutes if the union fits and each nearly fills the sample. The time that `examples` takes goes by how many it gives.

Watching draws the target's elements as `add` draws a set's, and tests each element of the union's sample once or twice. Each `add` then also tests every target's held elements that are still missed. A target with a capacity of 10,000 adds about 2 seconds to 100,000 boxes. Asking for one example takes the same short time at any capacity. Asking for more passes over the held elements as far as the last one that's given.

### What's proved
The proofs cover exact answers, examples and the limits that are certain. These rules hold after any mix of calls, including ones that fail, and the union is that of the sets that were accepted. A rule marked † assumes that the sets and the target state their true sizes, which the package can't always check.

**The union.**
- If the union fits the current capacity, its size is exact, the rate hasn't dropped, and `examples` can give all of it. †
- A size that's called exact is right. †
- Every held element, and so every example, belongs to an accepted set, and none comes twice.
- The sample never holds more than the current capacity.
- A set replaces no more held elements than its stated size. Until the rate drops, no held element is lost.
- The rate never rises. It drops only when the sample would overflow, and just far enough to fit. Each element is given a random number of halvings that it survives, and a drop keeps all that survive it.
- `set_capacity` is refused just when [this page says](#changing-the-capacity). It then gives the highest capacity that would be accepted, and changes nothing.
- Otherwise it gives the capacity that you ask for, and if the sample fits, nothing else changes. It never adds an element, or changes a target's examples.

**The estimate, once the rate has dropped.**
- It's the sample's size times 2^halvings, with the range that the formula gives for that sample, the current capacity and your confidence. The formula itself is only tested.
- Both are then cut to what's certain, and the estimate stays inside its range. They're at most the sum of the sets' sizes, and above any capacity that a set overflowed. They're at least the largest set's size, and at least what the sample holds, or held just before a lower capacity thinned it.
- That cut never takes the true size out of a range. †

**Targets.**
- Every covered example is in its target and in an accepted set. Every missed example is in its target and in no set that was accepted since the watch. No example comes twice, and asking for fewer gives the first of those that asking for more would.
- A missed example isn't in a set from before the watch either. †
- A target holds as many elements as its capacity and its size allow.
- A target that fits its capacity is counted exactly, and all of it can be listed. Any count that's called exact is right. †
- Covered and missed add up to the target's size, as do one's low end and the other's high end. Each keeps to what's certain, and is called exact just when that leaves one answer. Otherwise its estimate and range are only tested, and the share always is.
- Targets don't change which sets and capacities are accepted, or the union's estimates and examples.
- `name_in_use`, `too_late` and `UnknownTarget` are each reported just when they apply. A call about a target that fails changes nothing.

**Refusals.** The first two are proved for `add`. That `watch` refuses a set for the same faults, and no others, is only tested.
- A set is only refused if it drew an element that it doesn't have, was seen to have more elements than its size, or drew nothing but repeats for 64 times as long as a new element should take. The wait for a new element ends by 128 times as long.
- A box or a pattern is never refused for the first reason. An honest set with one element, or none, is never refused at all.
- A refused set leaves the sample, the estimate and the targets as they were. It does use up random numbers, so `examples` and later draws may differ.

**Boxes and patterns.**
- A box has just the points between its sides, its size is the product of its sides' lengths, and it only draws its own points.
- `Pattern.parse` reads each character as this page says, and fails only at the first that has no meaning.
- A pattern has just the strings that match it bit by bit, its size is the number of those, and it only draws those.
- `Bits` keeps and prints the bits that it was given, and two are equal just when their bits are.
- Adding a box or a pattern always ends.

No set can be needed again, since an Estimator has nowhere to keep one.

**Panics.** No index or arithmetic in the package's own code goes out of range. That doesn't cover your sets, Stet's libraries or running out of memory. A capacity, a confidence, a count of examples or a position for `is_set` that's out of range panics. A few assumptions, such as that a part of a target is no larger than the whole, are checked at run time. A draw from a box's side of 2^63 or more points can panic too, with a chance of 2^-128 at most.

**Where the proofs stop.**
- They're about calls that return.
- The rules about whole streams, how far `add` drops the rate and why a set is refused are proved for all sets of Ints, in proved.stet and proofs/. Other elements run the same code. For them, just the claims about a single call, in overlap.stet and sampling/, are proved: those on `add` for boxes, patterns and the demo's discs, and those on `watch` for boxes and patterns.
- Your own program's release proves some of the package's claims again for your sets. Your sets needn't state any bounds for that. The scripts in test/ and slow/ try it with sets that shift, multiply, divide and loop, but can't try every set. If a release does stop at a line of this package, try bounding your set's fields with a `where`.

### What's only tested
Everything about chance is only tested.
- Each element of the union is held with a chance of 2^-halvings, however many sets cover it. The tests compare the sample with a plain version that tosses a coin for every element.
- Estimates are centered on the truth, unless the certain limits cut them, and ranges hold it as often as they say. The argument for the union's range is in sampling/estimates.stet, and for a target's in sampling/coverage.stet. That's also tested with sets that are made from the estimator's own seed and its numbered streams.
- Estimates and ranges stay fair when the capacity changes, even if it's chosen to make the range narrowest, and for a target's second name while the first one's missed examples get covered, in the same run or another.
- A target's range is as narrow as this page says.
- Boxes, patterns and all the calls that give examples choose evenly.
- An honest set doesn't repeat itself for long enough to be refused. If it draws evenly, the proved number of tries puts that chance below e^-64 for each element that's drawn.

So are the default confidence of 95%, that a box or a pattern is never seen to outgrow its size, how an estimate is printed, and how long asking for an example takes. That a lower capacity frees memory was only measured by hand.
