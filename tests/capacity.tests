// Changing the union's capacity, through the names that a user sees.

import overlap { Bits, Capacity, CapacityTooHigh, Estimator, GridBox, Pattern, Point }
import ./helpers { Span, estimator_of, is_within, numbers, range_holds, small, span }

fn held(union: Estimator<Int>) -> List<Int> { union.examples(union.sample_size()) }

test "more room keeps a growing union exact" (seed: Int) {
  var union = estimator_of([numbers(1, 10)], 10, seed)
  union.set_capacity(100)
  union.add(numbers(6, 100))
  expect union.capacity == 100 and union.halvings == 0 and "{union.estimate()}" == "exactly 100"
  expect union.examples(100).sorted() == List.filled_by(100, at => at + 1)
  expect union.watch("a", numbers(1, 5), 5) succeeds

  union.add(numbers(101, 101))
  expect union.halvings > 0 and is_within(union.estimate(), 101, 106)
}

const forty: List<Span> = [numbers(1, 30), numbers(21, 40)]

test "less room changes nothing if it's enough" (seed: Int) {
  var union = estimator_of(forty, 100, seed)
  before = held(union)
  union.set_capacity(40)
  expect union.capacity == 40 and union.halvings == 0 and "{union.estimate()}" == "exactly 40"
  expect held(union) == before

  union.add(numbers(1, 40))
  expect "{union.estimate()}" == "exactly 40"
}

test "too little room drops the rate, but what was counted stays certain" (seed: Int) {
  capacity = each(39, 5, 1)
  var union = estimator_of(forty, 100, seed)
  union.set_capacity(capacity)
  expect union.halvings > 0 and union.sample_size() <= capacity
  expect held(union).all(element => 1 <= element <= 40)
  expect is_within(union.estimate(), 40, 50)

  // A set that overflows the smaller sample doesn't undo that.
  union.add(numbers(1, 30))
  expect is_within(union.estimate(), 40, 80)
}

const huge: List<Span> = [numbers(1, 1_000_000_000), numbers(500_000_001, 1_500_000_000)]

test "a thinned sample still gives a fair estimate" {
  set_time_limit(120s)
  var hits = 0, total = 0
  for seed in 0..200 {
    var union = estimator_of(huge, 10_000, seed)
    before = Set.of(held(union))
    union.set_capacity(1000)
    expect union.halvings == 21 and 550 <= union.sample_size() <= 900
    expect before.has_all(Set.of(held(union)))
    if range_holds(union.estimate(), 1_500_000_000) { hits += 1 }
    total += small(union.estimate().size)
  }

  expect hits >= 180 and (F64(total) / 200.0).is_near(1.5e9, 0.02 * 1.5e9)
}

test "more room gives a better answer about later sets" {
  set_time_limit(120s)
  var hits = 0
  for seed in 0..200 {
    var union = estimator_of([numbers(1, 1_000_000)], 100, seed)
    before = copy union
    union.set_capacity(10_000)
    expect union.halvings == before.halvings and held(union) == held(before)
    expect "{union.estimate()}" == "exactly 1000000"

    for set in huge { union.add(set) }
    expect union.halvings == 18 and 5200 <= union.sample_size() <= 6300
    if range_holds(union.estimate(), 1_500_000_000) { hits += 1 }
  }

  expect hits >= 180
}

fn expect_refused(edit union: Estimator<Int>, capacity: Capacity, highest: Capacity) {
  before = copy union
  expect union.set_capacity(capacity) fails refusal and refusal.highest == highest
  expect union.capacity == before.capacity
  expect union.estimate() == before.estimate() and held(union) == held(before)
}

test "a raise has to stay below the largest set, and a refusal leaves no trace" (seed: Int) {
  var union = estimator_of([numbers(1, 20)], 10, seed)
  expect "{union.estimate()}" == "exactly 20"
  expect_refused(edit union, 100, highest: 19)

  // The union of 30 would fit in 1,000, but could no longer be counted exactly.
  union.add(numbers(11, 30))
  for capacity in [1000, 20] { expect_refused(edit union, capacity, highest: 19) }
  var unrefused = estimator_of([numbers(1, 20), numbers(11, 30)], 10, seed)
  expect union.capacity == 10
  expect union.estimate() == unrefused.estimate() and held(union) == held(unrefused)

  union.set_capacity(19)
  union.add(numbers(1, 30))
  expect_refused(edit union, 30, highest: 29)
  union.set_capacity(29)

  unrefused.set_capacity(19)
  unrefused.add(numbers(1, 30))
  unrefused.set_capacity(29)
  expect union.estimate() == unrefused.estimate() and held(union) == held(unrefused)
}

test "a raise may go up to what was held before a lower capacity" (seed: Int) {
  var union = estimator_of(forty, 100, seed)
  union.set_capacity(39)
  for capacity in [100, 40, Size.max_items()] { expect_refused(edit union, capacity, highest: 39) }
  for capacity in [5, 39] { expect union.set_capacity(capacity) succeeds }
}

test "a stream of small sets leaves no room to raise" (seed: Int) {
  var union = estimator_of(List.filled_by(500, at => span(at + 1, 1)), 10, seed)
  expect_refused(edit union, 11, highest: 10)
  expect union.set_capacity(10) succeeds
}

test "a large set leaves room to raise" (seed: Int) {
  var union = estimator_of([numbers(1, 1_000_000)], 100, seed)
  for capacity in [10_000, 999_999] { expect union.set_capacity(capacity) succeeds }
  expect_refused(edit union, 1_000_000, highest: 999_999)

  var strings = Estimator<Bits>.new(100, seed)
  strings.add(Pattern.parse("?".repeat(200)))
  for capacity in [1_000_000_000, Size.max_items()] {
    expect strings.set_capacity(capacity) succeeds
  }
}

test "a raise can move a range's ends, and the highest that a refusal gives is accepted" {
  var union = Estimator<Point>.new(1000, 1)
  for side in [(1, 100_000), (50_001, 150_000)] { union.add(GridBox([side])) }
  at_first = "about 151552 (130833 to 174898)"
  expect union.sample_size() == 592 and union.halvings == 8 and "{union.estimate()}" == at_first

  union.set_capacity(1023)
  expect "{union.estimate()}" == at_first
  union.set_capacity(1024)
  expect "{union.estimate()}" == "about 151552 (130693 to 175076)"

  union.set_capacity(1_000_000) catch refusal { union.set_capacity(refusal.highest) }
  expect union.capacity == 99_999 and union.sample_size() == 592
  expect "{union.estimate()}" == "about 151552 (130052 to 175893)"

  union.set_capacity(1000)
  expect "{union.estimate()}" == at_first
}

test "a refusal says how high the capacity can be" {
  expect "{CapacityTooHigh { highest: 19 }}".contains("at most 19")
}

test "a raised capacity says nothing about the union's size, and undoes no drop" (seed: Int) {
  var union = estimator_of(forty, 100, seed)
  union.set_capacity(5)
  union.set_capacity(each(6, 30, 39))
  expect not union.estimate().is_exact and is_within(union.estimate(), 40, 50)
  expect small(union.estimate().low) == 40
  expect union.watch("a", numbers(1, 5), 5) fails :too_late
}

test "a range is never below the number of elements that are held" (seed: Int) {
  var union = estimator_of([numbers(1, 11)], 1, seed)
  union.set_capacity(10)
  for element in 12..=100 {
    union.add(numbers(element, element))
    expect is_within(union.estimate(), union.sample_size(), element)
  }
}

test "targets keep their elements when the rate drops" (seed: Int) {
  var union = Estimator<Int>.new(100, seed)
  union.watch("a", numbers(1, 20), capacity: 20)
  union.add(numbers(1, 15))
  union.set_capacity(5)
  expect "{union.estimate()}" == "exactly 15" and union.sample_size() <= 5
  expect "{union.coverage("a").covered}" == "exactly 15"
  expect union.missed_examples("a", 20).sorted() == [16, 17, 18, 19, 20]
  expect union.watch("b", numbers(1, 20), 20) fails :too_late

  union.add(numbers(16, 19))
  expect union.missed_examples("a", 20) == [20]
}

test "after the drop, a target is limited by the sum of the sets" {
  var union = estimator_of(forty, 100, each(0..3))
  union.watch("a", numbers(1, 1_000_000_000_000), 1000)
  expect small(union.coverage("a").covered.high) == 40

  union.set_capacity(39)
  expect small(union.coverage("a").covered.high) == 50
}
