// Boxes of whole-number points, in any number of dimensions.

import big { Nat }
import random { Rng }
import ../sampling/sets { ImplicitSet }

// A point has one coordinate for each dimension.
pub type Point = List<Int>

type Side { low: Int, high: Int } where low <= high

// It isn't called Box, since the prelude has that name.
pub type GridBox { sides: List<Side> }

// A side whose ends are the wrong way round. `axis` counts from 0.
pub data ReversedSide { axis: Int }

ReversedSide is Shown {
  fn text(self) -> Text { "the box's side on axis {@axis} ends before it starts" }
}

// Makes a box from the lowest and the highest coordinate on each axis. Both are included.
pub fn GridBox.new(sides: [(Int, Int)]) -> GridBox fails ReversedSide {
  claim fails == sides.any(side => side.0 > side.1)
  claim if succeeds {
    result.sides.size == sides.size and every axis, side in result.sides {
      side.low == sides[axis].0 and side.high == sides[axis].1
    }
  }

  // Taking such a box as empty would hide a swapped pair, and lose its points without a word.
  if sides.find_where(side => side.0 > side.1) is some(axis) { fail ReversedSide { axis } }
  GridBox { sides: sides.map(((low, high)) => Side { low, high }) }
}

pub GridBox is ImplicitSet {
  fn size(self) -> Nat {
    claim result.value() == volume(@sides)

    product_of_lengths(@sides)
  }

  fn has(self, point: Point) -> Bool {
    claim result == is_inside(point, @sides)

    if point.size != @sides.size { return false }

    // A branch for each axis would be hard to predict, and cost more than it saves.
    var is_outside = false
    for axis, side in @sides {
      is_outside |= (point[axis] < side.low) | (point[axis] > side.high)
    }

    not is_outside
  }

  fn draw(self, edit rng: Rng) -> Point {
    claim is_inside(result, @sides)

    var point = List<Int>()
    point.reserve(@sides.size)
    for side in @sides { point.push(side.draw(edit rng)) }
    point
  }
}

// Multiplying by one side at a time would take time in the square of their number.
fn product_of_lengths(sides: [Side]) -> Nat {
  decreases sides.size
  claim result.value() == volume(sides)

  if sides.is_empty() { return Nat.from_u64(1) }
  if sides is [side] { return Nat.from_u64(side.reach()).add(Nat.from_u64(1)) }

  half = sides.size / 2
  proof volume_of_parts(sides, half)
  product_of_lengths(sides[..half]).mul(product_of_lengths(sides[half..]))
}

// This is one less than the number of coordinates, which may be too many for a u64.
fn Side.reach(self) -> u64 { u64(i128(@high) - i128(@low)) }

fn Side.draw(self, edit rng: Rng) -> Int {
  claim terminates
  claim @low <= result <= @high

  if @reach() < u64(Int.max_value()) { return rng.between(@low, @high) }

  // That's too wide for `between`, but at least half of all Ints are inside it. So every try
  // misses with probability 2^-128 at most.
  prove @high - @low + 1 >= big.power(2, 63)
  for _ in 0..128 {
    coordinate = Int.wrap(rng.next())
    if @low <= coordinate <= @high { return coordinate }
  }

  panic("one of 128 random Ints is in a side that has half of them")
}

spec fn is_inside(point: [Int], sides: [Side]) -> Bool {
  point.size == sides.size and every axis, side in sides { side.low <= point[axis] <= side.high }
}

spec fn volume(sides: [Side]) -> Int {
  last = sides.last() else return 1
  volume(sides[..sides.size - 1]) * (last.high - last.low + 1)
}

proof fn volume_of_parts(sides: [Side], at: Int) {
  require 0 <= at <= sides.size
  claim volume(sides) == volume(sides[..at]) * volume(sides[at..])

  if at < sides.size { volume_of_parts(sides[..sides.size - 1], at) }
}
