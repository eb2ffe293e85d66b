// Which elements `missed_examples` and `covered_examples` give, and in what order.

import big { Nat }
import overlap { Estimator, GridBox, ImplicitSet, Point }
import random { Rng }
import ./helpers { numbers, span }

test "a target's elements move from missed to covered, however large the union" (seed: Int) {
  var union = Estimator<Int>.new(10, seed)
  union.watch("a", numbers(1, 5), capacity: 5)
  expect union.missed_examples("a", 9).sorted() == [1, 2, 3, 4, 5]
  expect union.covered_examples("a", 9).is_empty()

  union.add(numbers(4, 1 << 40))
  union.add(numbers(-(1 << 40), 1))
  expect union.missed_examples("a", 9).sorted() == [2, 3]
  expect union.covered_examples("a", 9).sorted() == [1, 4, 5]
  expect union.covered_examples("a", 2).size == 2 and union.missed_examples("a", 0).is_empty()
}

test "examples keep their order as they get covered" {
  var union = Estimator<Point>.new(100, 1)
  union.watch("a", GridBox([(1, 8)]), 8)
  expect union.missed_examples("a", 8) == [[4], [3], [6], [7], [1], [2], [8], [5]]

  union.add(GridBox([(3, 6)]))
  expect union.missed_examples("a", 8) == [[7], [1], [2], [8]]
  expect union.covered_examples("a", 8) == [[4], [3], [6], [5]]
}

test "a target holds as many elements as its capacity and its size allow" {
  capacity = each(1, 99, 100, 101, Size.max_items())
  var union = Estimator<Int>.new(1, 1)
  union.watch("a", numbers(1, 100), capacity)
  expect Set.of(union.missed_examples("a", 1000)).size == min(capacity, 100)
}

// Has the numbers 0 to 19, but mostly draws the low ones.
data Lopsided {}

Lopsided is ImplicitSet {
  fn size(self) -> Nat { Nat.from_u64(20) }
  fn has(self, n: Int) -> Bool { 0 <= n < 20 }
  fn draw(self, edit rng: Rng) -> Int { min(rng.below(20), rng.below(40)) }
}

fn expect_even_examples(target: any ImplicitSet of Int, capacity: Int) {
  var tally = List.filled(20, 0)
  for seed in 0..2000 {
    var union = Estimator<Int>.new(4, seed)
    union.watch("a", target, capacity)
    for start in [0, 4, 8] {
      union.add(span(start, if start == 8 { 2 } else { 4 }))
    }

    for element in union.covered_examples("a", 1) + union.missed_examples("a", 1) {
      tally[element] += 1
    }
  }

  // Each is expected 200 times, with a standard deviation of 13.
  expect tally.all(count => 140 <= count <= 260)
}

test "examples are chosen evenly" { expect_even_examples(span(0, 20), each(10, 20)) }

test "examples of a target that fits are chosen evenly even if its draws aren't" {
  expect_even_examples(Lopsided {}, 20)
}
