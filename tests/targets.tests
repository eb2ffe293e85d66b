// Targets, through the names that a user sees.

import big { Nat }
import overlap { CantWatch, Estimator, ImplicitSet, UnknownTarget }
import random { Rng }
import ./helpers { Liar, numbers, span }

test "a target's elements move from missed to covered, however large the union" (seed: Int) {
  var union = Estimator<Int>.new(10, seed)
  union.watch("a", numbers(1, 5), capacity: 5)
  expect union.missed_examples("a", 9).sorted() == [1, 2, 3, 4, 5]
  expect union.covered_examples("a", 9).is_empty()

  union.add(numbers(4, 1 << 40))
  union.add(numbers(-(1 << 40), 1))
  expect union.missed_examples("a", 9).sorted() == [2, 3]
  expect union.covered_examples("a", 9).sorted() == [1, 4, 5]
  expect union.covered_examples("a", 2).size == 2 and union.missed_examples("a", 0).is_empty()
}

test "a target holds as many elements as its capacity and its size allow" {
  capacity = each(1, 99, 100, 101, Size.max_items())
  var union = Estimator<Int>.new(1, 1)
  union.watch("a", numbers(1, 100), capacity)
  expect Set.of(union.missed_examples("a", 1000)).size == min(capacity, 100)
}

const stray = Liar { sized: numbers(1, 10), tested: numbers(1, 10), drawn: numbers(11, 11) }

test "a target is refused for the same reasons as an added set" (seed: Int) {
  var union = Estimator<Int>.new(100, seed)
  union.add(numbers(1, 10))
  overstated = Liar { sized: numbers(1, 11), tested: numbers(1, 10), drawn: numbers(1, 10) }
  understated = Liar { ..overstated, sized: numbers(1, each(0, 9)) }
  expect union.watch("a", stray, 20) fails :bad_set(:drew_outsider)
  expect union.watch("a", overstated, 20) fails :bad_set(:too_few_elements)
  expect union.watch("a", understated, each(1, 20)) fails :bad_set(:too_many_elements)
  expect union.missed_examples("a", 1) fails UnknownTarget { name: "a" }
}

test "a name in use comes before too late, and that comes before a bad set" {
  var union = Estimator<Int>.new(10, 1)
  union.watch("a", numbers(1, 10), 10)
  union.add(numbers(1, 11))
  expect union.estimate().is_exact
  expect union.watch("a", stray, 10) fails :name_in_use
  expect union.watch("b", stray, 10) fails :too_late
}

test "a failure says what went wrong" {
  expect "{CantWatch.name_in_use}".contains("name")
  expect "{CantWatch.too_late}".contains("too late")
  expect "{CantWatch.bad_set(:drew_outsider)}".contains("membership test")
  expect "{UnknownTarget { name: "office" }}" == "no target is named office"
}

test "a failure doesn't change what a later target holds" (seed: Int) {
  var union = Estimator<Int>.new(10, seed)
  union.watch("a", numbers(1, 1000), 10)
  var untroubled = copy union
  expect union.watch("a", numbers(1, 1000), 10) fails :name_in_use
  expect union.watch("b", stray, 10) fails :bad_set(_)
  expect union.drop_target("b") fails UnknownTarget { .. }
  expect union.add(stray) fails :drew_outsider

  union.watch("b", numbers(1, 1000), 10)
  untroubled.watch("b", numbers(1, 1000), 10)
  for name in ["a", "b"] {
    expect union.missed_examples(name, 10) == untroubled.missed_examples(name, 10)
  }
}

test "each watch draws its own elements, which depend on the seed" {
  var samples = Set<List<Int>>()
  for seed in 0..3 {
    var union = Estimator<Int>.new(10, seed)
    for _ in 0..3 {
      union.watch("a", numbers(1, 1 << 40), 10)
      samples.put(union.missed_examples("a", 10).sorted())
      union.drop_target("a")
    }
  }

  expect samples.size == 9
}

// Has the numbers 0 to 19, but mostly draws the low ones.
data Lopsided {}

Lopsided is ImplicitSet {
  fn size(self) -> Nat { Nat.from_u64(20) }
  fn has(self, n: Int) -> Bool { 0 <= n < 20 }
  fn draw(self, edit rng: Rng) -> Int { min(rng.below(20), rng.below(40)) }
}

fn expect_even_examples(target: any ImplicitSet of Int, capacity: Int) {
  var tally = List.filled(20, 0)
  for seed in 0..2000 {
    var union = Estimator<Int>.new(4, seed)
    union.watch("a", target, capacity)
    for start in [0, 4, 8] {
      union.add(span(start, if start == 8 { 2 } else { 4 }))
    }

    for element in union.covered_examples("a", 1) + union.missed_examples("a", 1) {
      tally[element] += 1
    }
  }

  // Each is expected 200 times, with a standard deviation of 13.
  expect tally.all(count => 140 <= count <= 260)
}

test "examples are chosen evenly" { expect_even_examples(span(0, 20), each(10, 20)) }

test "examples of a target that fits are chosen evenly even if its draws aren't" {
  expect_even_examples(Lopsided {}, 20)
}
