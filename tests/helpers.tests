// The sets and helpers that more than one file of tests uses.

import big { Nat }
import overlap { Capacity, Estimate, Estimator, ImplicitSet, Share }
import random { Rng }

// The numbers from `start` up to but not including `start + count`.
pub data Span { start: Int, count: Size }

pub Span is ImplicitSet {
  fn size(self) -> Nat { Nat.from_u64(u64(@count)) }
  fn has(self, element: Int) -> Bool { @start <= element < @start + @count }
  fn draw(self, edit rng: Rng) -> Int { @start + rng.below(@count) }
}

// Takes each of its three answers from a different span.
pub data Liar { sized: Span, tested: Span, drawn: Span }

pub Liar is ImplicitSet {
  fn size(self) -> Nat { @sized.size() }
  fn has(self, element: Int) -> Bool { @tested.has(element) }
  fn draw(self, edit rng: Rng) -> Int { @drawn.draw(edit rng) }
}

pub fn span(start: Int, count: Size) -> Span { Span { start, count } }

// Both ends are included.
pub fn numbers(first: Int, last: Int) -> Span { span(first, last - first + 1) }

pub fn estimator_of(sets: [Span], capacity: Capacity, seed: Int) -> Estimator<Int> {
  var union = Estimator<Int>.new(capacity, seed)
  for set in sets { union.add(set) }
  union
}

pub fn small(n: Nat) -> Int { Int(n.to_u64() else panic("the test's sizes are small")) }

pub fn low_size_high(estimate: Estimate) -> (Int, Int, Int) {
  (small(estimate.low), small(estimate.size), small(estimate.high))
}

// The estimate that's certain of this size.
pub fn exact(size: Size) -> Estimate {
  n = Nat.from_u64(u64(size))
  Estimate { size: n, low: n, high: n, is_exact: true }
}

pub fn range_holds(estimate: Estimate, truth: Int) -> Bool {
  range_holds_big(estimate, Nat.from_u64(u64(truth)))
}

pub fn range_holds_big(estimate: Estimate, truth: Nat) -> Bool {
  estimate.low.compare(truth) <= 0 and truth.compare(estimate.high) <= 0
}

pub fn share_holds(share: Share, truth: F64) -> Bool { share.low <= truth <= share.high }

// The estimate is inside its range, and that's inside these limits.
pub fn is_within(estimate: Estimate, low: Int, high: Int) -> Bool {
  low <= small(estimate.low) <= small(estimate.size) <= small(estimate.high) <= high
}
