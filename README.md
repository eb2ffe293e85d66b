# overlap
Estimates how many distinct elements a stream of huge, overlapping sets covers, such as the packets that some filter rules block or the configurations that a test suite tries. It never lists a set, and keeps only a sample of a size that you choose.

Add it to your program with `stet add PATH/TO/overlap me/overlap`.

```stet
import me/overlap { Estimator, GridBox, Point }

fn main() {
  var union = Estimator<Point>.new(capacity: 10_000, seed: 1)
  union.add(GridBox([(1, 60), (1, 100)]))
  union.add(GridBox([(41, 100), (1, 100)]))
  Console.print("{union.estimate()}")  // exactly 10000

  union.add(GridBox([(1, 1_000_000), (1, 2_000_000)]))
  union.add(GridBox([(1, 2_000_000), (1, 1_000_000)]))
  Console.print("{union.estimate()}")  // about 3.02e12 (2.87e12 to 3.17e12)
  Console.print("{union.examples(2)}")  // [[350845, 1411977], [778858, 669907]]
}
```

| Call | What it does |
|-|-|
| `Estimator<Element>.new(capacity, seed)` | Starts an empty union, whose sample holds at most `capacity` elements. The same seed and sets give the same answers. |
| `add(set)` | Adds a set, which is never needed again. It fails with a `BadSet`, and leaves the sample and the estimate as they were, if it finds that the set's answers disagree. |
| `estimate(confidence = 0.95)` | Returns `size`, the range `low` to `high`, and `is_exact`. The numbers are `big.Nat`s, so 2^100000 is fine. |
| `examples(count)` | Returns up to `count` different elements of the union, chosen evenly from the sample. |
| `sample_size()`, `halvings` | How many elements are held, and the sampling rate, which is 2^-halvings. |

## Sets
- **Boxes.** `GridBox([(low, high), …])` has the whole-number `Point`s in any number of dimensions, with both ends of each side included. It fails if a side ends before it starts.
- **Bit patterns.** `Pattern.parse("10??1")` has the `Bits` that match, of any width. A free bit is `?`, `*`, `x` or `X`. `Pattern([true, false, none])` makes one without text. Read an element with `is_set(position)`, or print it.
- **Your own.** Give a type a size, a membership test and a way to draw an element. They can't use ports. An element can be any type that can be a Map's key and be copied.

```stet
import big { Nat }
import me/overlap { Estimator, ImplicitSet }
import random { Rng }

// The multiples of `step` from 1 to `limit`.
data Multiples { step: Int, limit: Int }

Multiples is ImplicitSet {
  fn size(self) -> Nat { Nat.from_u64(u64(@limit / @step)) }
  fn has(self, n: Int) -> Bool { 1 <= n <= @limit and n % @step == 0 }
  fn draw(self, edit rng: Rng) -> Int { @step * rng.between(1, @limit / @step) }
}

fn main() {
  var union = Estimator<Int>.new(capacity: 10_000, seed: 1)
  for step in [2, 3, 5] { union.add(Multiples { step, limit: 3_000_000_000_000 }) }
  Console.print("{union.estimate()}")  // about 2.21e12 (2.12e12 to 2.30e12)
}
```

The size has to be exact, and `draw` has to give each element the same chance. `add` refuses a set that it sees draw a non-member, or run out of new elements. It doesn't notice other wrong sizes or an uneven draw, and those give a wrong answer, even one that's called exact.

demo/main.stet uses all three kinds. Build it with `stet build demo/main.stet -o tmp/demo`, and run `tmp/demo`.

## Choosing a capacity
| Capacity | The 95% range is about |
|-|-|
| 1,000 | ±11% to ±17% |
| 10,000 | ±4% to ±5% |
| 100,000 | ±1.1% to ±1.7% |

The range is cautious, and the real error is usually under a third of that. Its confidence holds for a stream of any length, provided that you don't choose the sets, or when to stop, by looking at the estimator's answers.

Each `add` tests every held element once, and draws up to `capacity` + 1 new ones. With a capacity of 10,000, 100,000 boxes or 200-bit patterns take about 2 seconds. A set that's sampled in full has to be drawn until each of its n elements has come up, which takes about n ln n draws.

## What's proved
- While the union fits in the sample, its size is exact and the rate hasn't dropped. No size is called exact unless it's right. Both assume that the sets state their true sizes, and that none was refused.
- Every example belongs to a set that was given, and none comes twice, whatever the sets answer. The same goes for every held element.
- After each `add`, the sample is within its capacity. The rate never rises, and only drops if the set and the held elements outside it are too many to hold. Thinning stops at the first rate at which the drawn sample fits.
- A refused set changes nothing but the random generator.
- An estimate is inside its own range.
- A box has just the points between its sides, its size is the product of its sides' lengths, and it only draws its own points. A pattern only draws strings that pass its test.
- No index or arithmetic in the package goes out of range. A few stated assumptions, such as that 128 bits fit in a float, are checked at run time.

The laws about whole streams are in proved.stet, for arbitrary sets of Ints. The claims about one `add` are also proved for boxes, patterns and the demo's discs. No set can be needed again, since an Estimator has nowhere to keep one.

## What's only tested
Everything about chance is only tested, and so is how a pattern is read, packed into words and sized.
- An element that many sets cover counts no more than any other. The tests compare the sample with a plain version that tosses a coin for every element.
- Estimates are centered on the truth, and ranges hold it as often as they say. The argument for the range is in sampling/estimates.stet.
- Boxes, patterns and `examples` choose evenly.
- An honest set isn't refused. By design, the chance is below e^-64 for each element that's drawn.
