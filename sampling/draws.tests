import random
import ../tests/helpers { Liar, span }

fn drawn_from(set: any ImplicitSet of Int, count: Size, seed: Int = 1) -> List<Int> {
  var rng = random.new(seed)
  draw_distinct(set, set.size(), count, edit rng).keys()
}

test "an honest set can be drawn to its last element" (seed: Int, size: u8) {
  expect drawn_from(span(5, size), size, seed).sorted() == List.filled_by(size, i => 5 + i)
}

test "the last of many elements is waited for" {
  expect drawn_from(span(0, 20_000), 20_000).size == 20_000
}

test "a set that draws what it doesn't have is refused" {
  liar = Liar { sized: span(0, 10), tested: span(0, 10), drawn: span(1, 10) }
  expect drawn_from(liar, 10, seed: 2) fails :drew_outsider
}

test "a set that's smaller than it says is refused, and doesn't hang" {
  liar = Liar { sized: span(0, each(11, 1 << 50)), tested: span(0, 10), drawn: span(0, 10) }
  expect drawn_from(liar, 11) fails :too_few_elements
}

test "a set's patience grows as its new elements get rarer" {
  expect draws_allowed(Nat.from_u64(1000), 0) >= 64
  expect draws_allowed(Nat.from_u64(1000), 999) >= 64 * 1000
  expect draws_allowed(Nat.from_u64(1).shl(64), 999) > 64
}
