// Ranges have to hold when a program uses one seed throughout.

import big { Nat }
import overlap { Estimate, Estimator }
import random { Rng }
import ../sampling/spans { Span, span }

// Both ends are included.
fn numbers(first: Int, last: Int) -> Span { span(first, last - first + 1) }

fn small(n: Nat) -> Int { Int(n.to_u64() else panic("the test's sizes are small")) }

fn holds(estimate: Estimate, truth: Int) -> Bool {
  small(estimate.low) <= truth <= small(estimate.high)
}

const billion = 1_000_000_000

// The seed's standard generator, or one of its numbered streams.
fn callers_generator(seed: Int, stream: Int?) -> Rng {
  if stream is some(index) { random.stream(seed, index) } else { random.new(seed) }
}

test "the union's range holds when points are drawn with the estimator's seed" {
  set_time_limit(120s)
  stream: Int? = each(none, 0, 1, 2, 3)
  var hits = 0
  for seed in 0..200 {
    var union = Estimator<Int>.new(1000, seed), rng = callers_generator(seed, stream)
    union.add(numbers(1, billion))
    union.add(numbers(billion + 1, 2 * billion))
    for _ in 0..2000 { union.add(span(rng.between(1, billion), 1)) }
    if holds(union.estimate(), 2 * billion) { hits += 1 }
  }

  expect hits >= 180
}

test "a target's range holds when points are drawn with the estimator's seed" {
  set_time_limit(120s)
  stream: Int? = each(none, 0, 1, 2, 3)
  var hits = 0
  for seed in 0..200 {
    var union = Estimator<Int>.new(100, seed), rng = callers_generator(seed, stream)
    union.watch("a", numbers(1, billion), 1000)
    union.add(numbers(billion + 1, 2 * billion))
    points = List.filled_by(1000, _ => rng.between(1, billion))
    for point in points { union.add(span(point, 1)) }
    if holds(union.coverage("a").covered, Set.of(points).size) { hits += 1 }
  }

  expect hits >= 180
}
