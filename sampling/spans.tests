// Sets for the tests to share.

import big { Nat }
import random { Rng }
import ./sets { ImplicitSet }

// The numbers from `start` up to but not including `start + count`.
pub data Span { start: Int, count: Size }

pub Span is ImplicitSet {
  fn size(self) -> Nat { Nat.from_u64(u64(@count)) }
  fn has(self, element: Int) -> Bool { @start <= element < @start + @count }
  fn draw(self, edit rng: Rng) -> Int { @start + rng.below(@count) }
}

// Takes each of its three answers from a different span.
pub data Liar { sized: Span, tested: Span, drawn: Span }

pub Liar is ImplicitSet {
  fn size(self) -> Nat { @sized.size() }
  fn has(self, element: Int) -> Bool { @tested.has(element) }
  fn draw(self, edit rng: Rng) -> Int { @drawn.draw(edit rng) }
}

pub fn span(start: Int, count: Size) -> Span { Span { start, count } }
