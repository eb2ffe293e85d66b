// The counts, ranges and shares that `coverage` gives for a target.

import big { Nat }
import overlap { Bits, Estimator, GridBox, Pattern, Point, Share }
import ./helpers { Liar, exact, numbers, range_holds, share_holds, small, span }

test "a small target in a huge union is counted exactly" (seed: Int) {
  var union = Estimator<Point>.new(10, seed)
  union.watch("a", GridBox([(1, 10), (1, 10)]), capacity: 100)
  expect union.coverage("a").covered == exact(0) and union.coverage("a").missed == exact(100)

  union.add(GridBox([(1, 1_000_000), (1, 6)]))
  expect union.coverage("a").covered == exact(60)

  union.add(GridBox([(1, 9), (5, 1_000_000)]))
  expect union.coverage("a").covered == exact(96) and union.coverage("a").missed == exact(4)
  expect union.coverage("a").share == Share { value: 0.96, low: 0.96, high: 0.96 }
  expect union.missed_examples("a", 10).sorted() == [[10, 7], [10, 8], [10, 9], [10, 10]]
}

test "two targets can overlap" (seed: Int) {
  var union = Estimator<Bits>.new(4, seed)
  union.watch("all", Pattern.parse("????"), 16)
  union.watch("low", Pattern.parse("0???"), 16)
  for text in ["1???", "?1??", "??1?", "000"] { union.add(Pattern.parse(text)) }
  expect union.coverage("all").covered == exact(14)
  expect union.coverage("low").covered == exact(6)
  for name in ["all", "low"] {
    expect union.missed_examples(name, 16).map(bits => "{bits}").sorted() == ["0000", "0001"]
  }

  union.add(Pattern.parse("000?"))
  for name in ["all", "low"] {
    expect union.coverage(name).missed == exact(0) and union.missed_examples(name, 16).is_empty()
  }
}

fn starting(start: Str, width: Int) -> Pattern {
  Pattern.parse(start + "?".repeat(width - start.size))
}

test "a huge target's range holds its share, and is narrow" {
  set_time_limit(120s)
  var hits = 0
  for seed in 0..200 {
    var union = Estimator<Bits>.new(10, seed)
    union.watch("a", starting("", 200), 10_000)
    union.add(starting("1", 200))
    union.add(starting("?1", 200))
    share = union.coverage("a").share
    if share_holds(share, 0.75) { hits += 1 }
    expect share.high - share.low <= 0.03
    expect union.missed_examples("a", 10_000).all(bits => not bits.is_set(0) and not bits.is_set(1))

    union.add(starting("00", 200))
    missed = union.coverage("a").missed
    expect missed.size.is_zero() and not missed.is_exact and not missed.high.is_zero()
    expect missed.high.mul(Nat.from_u64(1000)).compare(Nat.from_u64(1).shl(200)) <= 0
  }

  expect hits >= 180
}

test "a target can be larger than any float" {
  var union = Estimator<Bits>.new(10, each(0..3))
  union.watch("a", starting("", 100_000), 1000)
  union.add(starting("1", 100_000))
  share = union.coverage("a").share
  expect 0.35 <= share.low <= share.value <= share.high <= 0.65
}

test "covered is at most the union's size, and later the sum of the sets" {
  var union = Estimator<Int>.new(100, each(0..3))
  union.watch("a", numbers(1, 1_000_000_000_000), 1000)
  expect union.coverage("a").covered == exact(0)

  for set in [numbers(1, 5), numbers(1, 5), numbers(4, 8)] { union.add(set) }
  coverage = union.coverage("a")
  expect not coverage.covered.is_exact and coverage.covered.high == Nat.from_u64(8)
  expect coverage.missed.low == Nat.from_u64(999_999_999_992)

  union.add(numbers(1, 101))
  expect union.coverage("a").covered.high == Nat.from_u64(116)
}

test "what was seen wins over a false size" (seed: Int) {
  var union = Estimator<Int>.new(100, seed)
  union.watch("a", numbers(1, 10), 10)
  union.watch("larger", numbers(1, 10), 5)
  union.add(Liar { sized: span(1, 0), tested: numbers(1, 10), drawn: numbers(1, 10) })
  expect union.estimate() == exact(0)
  expect union.coverage("a").covered == exact(10)
  expect "{union.coverage("larger").covered}" == "about 10 (5 to 10)"
}

test "the confidence is the caller's, and 95% by default" {
  var union = Estimator<Int>.new(10, 1)
  union.watch("a", numbers(1, 1_000_000), 1000)
  union.add(numbers(1, 1_000_000))
  expect "{union.coverage("a").missed}" == "about 0 (0 to 3683)"
  expect "{union.coverage("a", confidence: 0.999).missed}" == "about 0 (0 to 7573)"
}

test "a target's estimates are centered on the truth, and its ranges hold it" {
  // The first set comes before the watch, and the two cover 30% of the target.
  var misses = 0, total = 0
  for seed in 0..400 {
    var union = Estimator<Int>.new(100, seed)
    union.add(span(0, 100))
    union.watch("a", span(0, 1000), 100)
    union.add(span(800, 1 << 40))
    covered = union.coverage("a").covered
    if not range_holds(covered, 300) { misses += 1 }
    total += small(covered.size)
  }

  // The mean has a standard deviation of 2.2.
  expect misses <= 20 and (F64(total) / 400.0).is_near(300.0, 10.0)
}
