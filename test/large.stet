// Runs long streams and huge sets whose true unions are known, and prints how long each took.

import big { Nat }
import overlap { Bits, Estimate, Estimator, GridBox, Pattern, Point }

data Miss { stream: Text }

fn check<E>(stream: Str, truth: Nat, run: fn() -> Estimate fails E) {
  start = Clock.monotonic()
  estimate = run()
  Console.print("{stream}: {estimate}, in {Clock.monotonic() - start}")
  if truth.compare(estimate.low) < 0 or truth.compare(estimate.high) > 0 { fail Miss { stream } }
}

// Each box is 100 long, and starts 1 after the last.
fn sliding_boxes(count: Size, capacity: Int) -> Estimate {
  var union = Estimator<Point>.new(capacity, 1)
  for at in 0..count {
    union.add(GridBox([(at, at + 99), (1, 1 << 30), (1, 1 << 30), (1, 1 << 30)]))
  }

  union.estimate()
}

// The patterns go through each value of their first ten bits in turn.
fn patterns(count: Size, width: Size, capacity: Int) -> Estimate {
  var union = Estimator<Bits>.new(capacity, 1)
  for number in 0..count {
    union.add(Pattern(List.filled_by(width, at => if at < 10 {
      some((number >> at) % 2 == 1)
    } else {
      none
    })))
  }

  union.estimate()
}

fn full_sample() -> Estimate {
  var union = Estimator<Point>.new(1_000_000, 1)
  union.add(GridBox([(1, 1000), (1, 600)]))
  union.add(GridBox([(1, 1000), (401, 1000)]))
  union.estimate()
}

// The boxes cover the first half of the target.
fn watched_boxes(count: Size) -> Estimate {
  var union = Estimator<Point>.new(100, 1)
  union.watch("a", GridBox([(0, 2 * count - 1), (1, 1 << 30)]), 10_000)
  for at in 0..count { union.add(GridBox([(at, at), (1, 1 << 30)])) }
  union.coverage("a").covered
}

fn full_target() -> Estimate {
  var union = Estimator<Point>.new(10, 1)
  union.watch("a", GridBox([(1, 1000), (1, 1000)]), 1_000_000)
  union.add(GridBox([(1, 1 << 40), (1, 600)]))
  if union.missed_examples("a", 1_000_000).size != 400_000 { fail Miss { stream: "the examples" } }
  union.coverage("a").missed
}

fn wide_target(width: Size) -> Estimate {
  var union = Estimator<Bits>.new(10, 1)
  union.watch("a", Pattern.parse("?".repeat(width)), 1000)
  union.add(Pattern.parse("1" + "?".repeat(width - 1)))
  union.coverage("a").missed
}

// Each target has ten numbers. All but the last are dropped.
fn many_targets(count: Size) -> Estimate {
  var union = Estimator<Point>.new(10, 1)
  for at in 0..=count { union.watch("{at}", GridBox([(at, at + 9)]), 10) }
  union.add(GridBox([(0, count + 2)]))
  for at in 0..count { union.drop_target("{at}") }
  union.coverage("{count}").covered
}

// The sample starts with the whole union, and the capacity is then cut by 1 at a time.
fn shrinking_sample(size: Size) -> Estimate {
  var union = Estimator<Point>.new(1, 1)
  union.set_capacity(Size.max_items())
  union.add(GridBox([(1, size)]))
  union.add(GridBox([(1, 1000)]))
  for capacity in reverse 1..size { union.set_capacity(capacity) }
  union.estimate()
}

// The capacity is lowered and raised again after each box.
fn changing_capacity(count: Size) -> Estimate {
  var union = Estimator<Point>.new(10_000, 1)
  for at in 0..count {
    union.add(GridBox([(at, at + 99), (1, 1 << 30)]))
    union.set_capacity(9000)
    union.set_capacity(10_000)
  }

  union.estimate()
}

fn main() {
  one = Nat.from_u64(1)
  check("100,000 boxes", Nat.from_u64(100_099).shl(90), () => sliding_boxes(100_000, 10_000))
  check("100,000 patterns of 200 bits", one.shl(200), () => patterns(100_000, 200, 10_000))
  check(
    "20 patterns of 100,000 bits",
    Nat.from_u64(20).shl(99_990),
    () => patterns(20, 100_000, 10_000),
  )
  check("a million points that just fit", Nat.from_u64(1_000_000), () => full_sample())
  check("a target under 100,000 boxes", Nat.from_u64(100_000).shl(30), () => watched_boxes(100_000))
  check("a target of a million points that just fits", Nat.from_u64(400_000), () => full_target())
  check("a target of a million bits", one.shl(999_999), () => wide_target(1_000_000))
  check("100,000 targets", Nat.from_u64(3), () => many_targets(100_000))
  check(
    "a million ever lower capacities",
    Nat.from_u64(1_000_000),
    () => shrinking_sample(1_000_000),
  )
  check(
    "200,000 changes of capacity",
    Nat.from_u64(100_099).shl(30),
    () => changing_capacity(100_000),
  )
}
