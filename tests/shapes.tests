// Unions of the built-in shapes, through the names that a user sees.

import big { Nat }
import overlap { Bits, Estimator, GridBox, Pattern, Point }
import ./helpers { range_holds_big }

type Small = Int where 0 <= it <= 7
data Rectangle { x: Small, y: Small, width: Small, height: Small }

test "small boxes cover as many points as painting them does" (stream: List<Rectangle>, seed: Int) {
  var union = Estimator<Point>.new(14 * 14, seed), painted = Set<Point>()
  for Rectangle { x, y, width, height } in stream {
    if width == 0 or height == 0 { continue }
    union.add(GridBox([(x, x + width - 1), (y, y + height - 1)]))
    for column in x..x + width {
      for row in y..y + height { painted.put([column, row]) }
    }
  }

  expect union.estimate().is_exact and union.estimate().size == Nat.from_u64(u64(painted.size))
  expect Set.of(union.examples(1000)) == painted
}

test "slabs of a 20-dimensional cube cover all but one corner" {
  // Each slab is the lowest eighth of one axis. The corner has 7/8 of each.
  var union = Estimator<Point>.new(1000, each(0..3))
  for slab in 0..20 {
    union.add(GridBox(List.filled_by(20, axis => (1, if axis == slab { 1000 } else { 8000 }))))
  }

  truth = Nat.from_u64(8000).pow(20).checked_sub(Nat.from_u64(7000).pow(20)) else panic("it's less")
  expect range_holds_big(union.estimate(), truth)
  expect union.examples(1000).all(point => point.any(coordinate => coordinate <= 1000))
}

test "short patterns cover as many strings as trying them all does" (
  stream: List<[Bool?; 6]>,
  seed: Int,
) {
  var union = Estimator<Bits>.new(64, seed)
  for wanted in stream { union.add(Pattern(wanted)) }

  var covered = Set<Bits>()
  for number in 0..64 {
    bits = List.filled_by(6, at => (number >> at) % 2 == 1)
    for wanted in stream {
      if [0, 1, 2, 3, 4, 5].all(at => wanted[at] != some(not bits[at])) { covered.put(Bits(bits)) }
    }
  }

  expect union.estimate().is_exact and union.estimate().size == Nat.from_u64(u64(covered.size))
  expect Set.of(union.examples(64)) == covered
}

test "a union can be larger than any float" {
  // Each pattern wants 11 in a pair of its own, so 3 of each pair's 4 values escape.
  var union = Estimator<Bits>.new(1000, each(0..3))
  for pair in 0..5 {
    union.add(Pattern.parse("??".repeat(pair) + "11" + "??".repeat(999 - pair)))
  }

  expect range_holds_big(union.estimate(), Nat.from_u64(1024 - 243).shl(1990))
  expect union.sample_size() > 400
}

test "strings of different widths, and points of different dimensions, are counted apart" {
  var strings = Estimator<Bits>.new(100, 1)
  for text in ["", "0", "?", "0?", "0".repeat(64), "0".repeat(65)] {
    strings.add(Pattern.parse(text))
  }

  expect "{strings.estimate()}" == "exactly 7"

  var points = Estimator<Point>.new(100, 1)
  for dimensions in 0..4 { points.add(GridBox(List.filled(dimensions, (0, 1)))) }
  expect "{points.estimate()}" == "exactly 15"
}

test "overlapping patterns of any width are counted exactly" (seed: Int) {
  // Each frees both ends of a string of ones, and one bit between them.
  width = each(5, 63, 64, 65, 128, 129)
  var union = Estimator<Bits>.new(4 * (width - 1), seed)
  for between in 1..width - 1 {
    union.add(Pattern.parse("?{"1".repeat(between - 1)}?{"1".repeat(width - 2 - between)}?"))
  }

  expect "{union.estimate()}" == "exactly {4 * (width - 1)}"
}

// These would run out of steps if any call took time in the square of an element's width.
test "very wide boxes can be added, estimated and shown" {
  var union = Estimator<Point>.new(2, 1)
  for low in [0, 1] {
    union.add(GridBox(List.filled(300_000, (low, low + 99_999_999_999))))
  }

  expect "{union.estimate()}".contains("(1.00e3300000 to ")
  expect union.examples(2).all(point => point.size == 300_000)
}

test "very wide patterns can be added, estimated and shown" {
  var union = Estimator<Bits>.new(2, 1)
  for first in ["0", "1"] { union.add(Pattern.parse(first + "?".repeat(1_000_000))) }
  expect "{union.estimate()}".contains("(9.90e301029 to ")
  expect union.examples(2).all(bits => "{bits}".size == 1_000_001)
}
