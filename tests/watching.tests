// When a target can be watched or dropped, and every way that a call about a target can fail.

import overlap { CantWatch, Estimator, GridBox, Point, Share, UnknownTarget }
import ./helpers { Liar, exact, numbers, span }

test "a target can be watched late, until the rate drops" (seed: Int) {
  var union = Estimator<Int>.new(10, seed)
  union.add(numbers(1, 6))
  union.watch("a", numbers(5, 12), 8)
  expect union.coverage("a").covered == exact(2)

  union.add(numbers(7, 10))
  union.watch("b", numbers(10, 11), 2)
  expect union.missed_examples("b", 2) == [11]

  union.add(numbers(11, 11))
  expect union.watch("c", numbers(1, 2), 2) fails :too_late
  expect union.coverage("a").covered == exact(7) and union.missed_examples("a", 8) == [12]
  expect union.coverage("b").missed == exact(0)
}

const stray = Liar { sized: numbers(1, 10), tested: numbers(1, 10), drawn: numbers(11, 11) }

test "a target is refused for the same reasons as an added set" (seed: Int) {
  var union = Estimator<Int>.new(100, seed)
  union.add(numbers(1, 10))
  overstated = Liar { sized: numbers(1, 11), tested: numbers(1, 10), drawn: numbers(1, 10) }
  understated = Liar { ..overstated, sized: numbers(1, each(0, 9)) }
  expect union.watch("a", stray, 20) fails :bad_set(:drew_outsider)
  expect union.watch("a", overstated, 20) fails :bad_set(:too_few_elements)
  expect union.watch("a", understated, each(1, 20)) fails :bad_set(:too_many_elements)
  expect union.missed_examples("a", 1) fails UnknownTarget { name: "a" }
}

test "a name in use comes before too late, and that comes before a bad set" {
  var union = Estimator<Int>.new(10, 1)
  union.watch("a", numbers(1, 10), 10)
  union.add(numbers(1, 11))
  expect union.estimate().is_exact
  expect union.watch("a", stray, 10) fails :name_in_use
  expect union.watch("b", stray, 10) fails :too_late
}

test "a failure says what went wrong" {
  expect "{CantWatch.name_in_use}".contains("name")
  expect "{CantWatch.too_late}".contains("too late")
  expect "{CantWatch.bad_set(:drew_outsider)}".contains("membership test")
  expect "{UnknownTarget { name: "office" }}" == "no target is named office"
}

test "failures change nothing, and a dropped name is free again" (seed: Int) {
  var union = Estimator<Int>.new(100, seed)
  union.watch("a", numbers(1, 10), 10)
  expect union.add(stray) fails :drew_outsider
  expect union.coverage("a").missed == exact(10)
  expect union.watch("b", stray, 10) fails :bad_set(:drew_outsider)
  expect union.coverage("b") fails UnknownTarget { name: "b" }
  expect union.watch("a", stray, 10) fails :name_in_use

  union.watch("b", span(1, 0), 10)
  expect union.coverage("b").covered == exact(0) and union.coverage("b").missed == exact(0)
  expect union.coverage("b").share == Share { value: 1.0, low: 1.0, high: 1.0 }

  union.drop_target("a")
  expect union.coverage("a") fails UnknownTarget { name: "a" }
  expect union.missed_examples("a", 1) fails UnknownTarget { name: "a" }
  expect union.covered_examples("a", 1) fails UnknownTarget { name: "a" }
  expect union.drop_target("a") fails UnknownTarget { name: "a" }
  union.watch("a", numbers(1, 3), 10)
  expect union.coverage("a").missed == exact(3)
}

test "a failure doesn't change what a later target holds" (seed: Int) {
  var union = Estimator<Int>.new(10, seed)
  union.watch("a", numbers(1, 1000), 10)
  var untroubled = copy union
  expect union.watch("a", numbers(1, 1000), 10) fails :name_in_use
  expect union.watch("b", stray, 10) fails :bad_set(_)
  expect union.drop_target("b") fails UnknownTarget { .. }
  expect union.add(stray) fails :drew_outsider

  union.watch("b", numbers(1, 1000), 10)
  untroubled.watch("b", numbers(1, 1000), 10)
  for name in ["a", "b"] {
    expect union.missed_examples(name, 10) == untroubled.missed_examples(name, 10)
  }
}

test "any text is a name, and names are compared byte for byte" {
  var union = Estimator<Point>.new(100, 1)
  for at, name in ["", "a", "A", "a "] {
    expect union.watch(name, GridBox([(1, at + 1)]), 10) succeeds
  }

  union.drop_target("a")
  expect union.coverage("a") fails UnknownTarget { name: "a" }
  for (name, missed) in [("", 1), ("A", 3), ("a ", 4)] {
    expect union.coverage(name).missed == exact(missed)
  }
}
