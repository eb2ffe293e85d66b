// README.md's examples and traps, with the answers that it shows.

import big { Nat }
import overlap { Estimator, GridBox, ImplicitSet, Point }
import random { Rng }
import ./helpers { range_holds }

// `after_add` can make other calls, and is told how many boxes have been added.
fn expect_first_example<E>(
  edit union: Estimator<Point>,
  after_add: fn(edit Estimator<Point>, Int) fails E,
) {
  boxes = [
    GridBox([(1, 60), (1, 100)]),
    GridBox([(41, 100), (1, 100)]),
    GridBox([(1, 1_000_000), (1, 2_000_000)]),
    GridBox([(1, 2_000_000), (1, 1_000_000)]),
  ]
  for at, box in boxes {
    union.add(box)
    after_add(edit union, at + 1)
    if at + 1 == 2 { expect "{union.estimate()}" == "exactly 10000" }
  }

  expect "{union.estimate()}" == "about 2.99e12 (2.84e12 to 3.14e12)"
  expect union.examples(2) == [[22_917, 1_883_722], [293_146, 134_690]]
}

test "the first example prints what it says" {
  var union = Estimator<Point>.new(capacity: 10_000, seed: 1)
  expect_first_example(edit union, (edit _, _) => {})
}

test "the same capacity leaves the first example as it was" {
  var union = Estimator<Point>.new(capacity: 10_000, seed: 1)
  expect_first_example(edit union, (edit so_far, _) => so_far.set_capacity(10_000))
}

test "a target leaves the first example as it was" {
  var union = Estimator<Point>.new(capacity: 10_000, seed: 1)
  union.watch("a", GridBox([(1, 3_000_000), (1, 3_000_000)]), 10_000)
  expect_first_example(edit union, (edit so_far, added) => {
    if added <= 2 {
      expect so_far.coverage("a").share.high < 1e-8 and so_far.missed_examples("a", 2).size == 2
    } else if added == 3 {
      expect so_far.coverage("a").share.low <= 2.0 / 9.0
      expect so_far.covered_examples("a", 2).size == 2
      so_far.drop_target("a")
    }
  })
}

// The multiples of `step` from 1 to `limit`.
data Multiples { step: Int, limit: Int } where step > 0 and limit >= 0

Multiples is ImplicitSet {
  fn size(self) -> Nat { Nat.from_u64(u64(@limit / @step)) }
  fn has(self, n: Int) -> Bool { 1 <= n <= @limit and n % @step == 0 }
  fn draw(self, edit rng: Rng) -> Int { @step * rng.between(1, @limit / @step) }
}

test "the example of a set of your own prints what it says" {
  var union = Estimator<Int>.new(capacity: 10_000, seed: 1)
  for step in [2, 3, 5] { union.add(Multiples { step, limit: 3_000_000_000_000 }) }

  // The true size is 2.2e12.
  expect "{union.estimate()}" == "about 2.15e12 (2.06e12 to 2.25e12)"
}

test "the example of targets prints what it says" {
  var union = Estimator<Point>.new(capacity: 10_000, seed: 1)
  union.watch("block", GridBox([(1, 10), (1, 10)]), capacity: 100)
  union.watch("district", GridBox([(1, 1000), (1, 1000)]), capacity: 10_000)
  union.add(GridBox([(1, 1_000_000), (1, 8)]))
  union.add(GridBox([(2, 750), (1, 1_000_000)]))
  expect "{union.coverage("block").missed}" == "exactly 2"
  expect union.missed_examples("block", 5) == [[1, 9], [1, 10]]

  // The true number is 751,008.
  district = union.coverage("district")
  expect "{district.covered}" == "about 755900 (744108 to 767440)"
  expect district.share.value == 0.7559
}

test "adding the union's own examples as sets ruins its estimate" {
  var union = Estimator<Point>.new(capacity: 1000, seed: 1)
  for side in [(1, 1_000_000_000), (1_000_000_001, 2_000_000_000)] { union.add(GridBox([side])) }
  expect range_holds(union.estimate(), 2_000_000_000)

  for point in union.examples(1000) { union.add(GridBox([(point[0], point[0])])) }
  expect "{union.estimate()}" == "about 1.00e9 (1.00e9 to 1.00e9)"
}

test "an empty sample's estimate is the least that's certain, and its range is still of use" {
  var union = Estimator<Point>.new(capacity: 10, seed: 0)
  for _ in 0..100 {
    for at in 0..100 {
      union.add(GridBox([(at * 1_000_000 + 1, (at + 1) * 1_000_000)]))
    }
  }

  expect union.sample_size() == 0 and union.examples(10).is_empty()
  expect "{union.estimate()}" == "about 1.00e6 (1.00e6 to 3.56e8)"
  expect range_holds(union.estimate(), 100_000_000)
}
