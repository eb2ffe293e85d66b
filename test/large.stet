// Runs long streams and huge sets whose true unions are known, and prints how long each took.

import big { Nat }
import overlap { Bits, Estimate, Estimator, GridBox, Pattern, Point }

data Miss { stream: Text }

fn check<E>(stream: Str, truth: Nat, run: fn() -> Estimate fails E) {
  start = Clock.monotonic()
  estimate = run()
  Console.print("{stream}: {estimate}, in {Clock.monotonic() - start}")
  if truth.compare(estimate.low) < 0 or truth.compare(estimate.high) > 0 { fail Miss { stream } }
}

// Each box is 100 long, and starts 1 after the last.
fn sliding_boxes(count: Size, capacity: Int) -> Estimate {
  var union = Estimator<Point>.new(capacity, 1)
  for at in 0..count {
    union.add(GridBox([(at, at + 99), (1, 1 << 30), (1, 1 << 30), (1, 1 << 30)]))
  }

  union.estimate()
}

// The patterns go through each value of their first ten bits in turn.
fn patterns(count: Size, width: Size, capacity: Int) -> Estimate {
  var union = Estimator<Bits>.new(capacity, 1)
  for number in 0..count {
    union.add(Pattern(List.filled_by(width, at => if at < 10 {
      some((number >> at) % 2 == 1)
    } else {
      none
    })))
  }

  union.estimate()
}

fn full_sample() -> Estimate {
  var union = Estimator<Point>.new(1_000_000, 1)
  union.add(GridBox([(1, 1000), (1, 600)]))
  union.add(GridBox([(1, 1000), (401, 1000)]))
  union.estimate()
}

fn main() {
  one = Nat.from_u64(1)
  check("100,000 boxes", Nat.from_u64(100_099).shl(90), () => sliding_boxes(100_000, 10_000))
  check("100,000 patterns of 200 bits", one.shl(200), () => patterns(100_000, 200, 10_000))
  check(
    "20 patterns of 100,000 bits",
    Nat.from_u64(20).shl(99_990),
    () => patterns(20, 100_000, 10_000),
  )
  check("a million points that just fit", Nat.from_u64(1_000_000), () => full_sample())
}
