import random

const everything = (Int.min_value(), Int.max_value())

test "a box includes both ends of each side" {
  box = GridBox([(-1, 1), (5, 6)])
  expect box.size() == Nat.from_u64(6)
  expect box.has([-1, 5]) and box.has([1, 6])
  expect not box.has([-2, 5])
    and not box.has([2, 5])
    and not box.has([0, 4])
    and not box.has([0, 7])
}

test "a point with another number of dimensions isn't in the box" {
  box = GridBox([(0, 9), (0, 9)])
  expect not box.has([0]) and not box.has([0, 0, 0])
}

test "a box with no dimensions has one point" {
  var rng = random.new(1)
  box = GridBox([])
  expect box.size() == Nat.from_u64(1) and box.has([]) and box.draw(edit rng).is_empty()
}

test "a reversed side is refused" {
  expect GridBox([(0, 0), (3, 2)]) fails ReversedSide { axis: 1 }
  expect "{ReversedSide { axis: 1 }}" == "the box's side on axis 1 ends before it starts"
}

test "sides can span every Int" {
  expect GridBox([everything, everything, (1, 3)]).size() == Nat.from_u64(3).shl(128)
}

test "a box with very many dimensions is sized within the test's time limit" {
  expect GridBox(List.filled(300_000, everything)).size() == Nat.from_u64(1).shl(64 * 300_000)
}

test "each point is drawn equally often" {
  var rng = random.new(1), tally = Map<Point, Int>()
  box = GridBox([(-1, 1), (7, 7), (5, 6)])
  for _ in 0..6000 { tally.increment(box.draw(edit rng)) }
  expect tally.size == 6 and tally.all((point, count) => box.has(point) and 870 <= count <= 1130)
}

test "each quarter of a very wide side is drawn equally often" {
  (low, high) = each(everything, (0, Int.max_value()), (1, Int.max_value()), (-(3 << 61), 3 << 61))
  var rng = random.new(1), tally = [0; 4]
  box = GridBox([(low, high)])
  for _ in 0..4000 {
    offset = i128(box.draw(edit rng)[0]) - i128(low)
    tally[Int(offset * 4 / (i128(high) - i128(low) + 1))] += 1
  }

  expect tally.all(count => 875 <= count <= 1125)
}

test "both halves of a side come up, whatever its length" {
  half = 1 << each(0..63)
  var rng = random.new(1)
  box = GridBox([(-half, half - 1)])
  expect 65 <= List.filled_by(200, _ => box.draw(edit rng)).count(point => point[0] < 0) <= 135
}

test "every coordinate of a long side comes up" {
  var rng = random.new(1), drawn = Set<Point>()
  box = GridBox([(-1000, 1000)])
  for _ in 0..50_000 { drawn.put(box.draw(edit rng)) }
  expect drawn.size == 2001
}

test "each bit of a wide side's coordinate is 1 half of the time" {
  (low, high, width) =
    each((0, (1 << 62) - 1, 62), (0, Int.max_value(), 63), (Int.min_value(), Int.max_value(), 64))
  var rng = random.new(1), ones = List.filled(width, 0)
  box = GridBox([(low, high)])
  for _ in 0..1000 {
    coordinate = box.draw(edit rng)[0]
    for bit in 0..width { ones[bit] += (coordinate >> bit) & 1 }
  }

  expect ones.all(count => 429 <= count <= 571)
}
