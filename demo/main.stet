// A program that uses the package three times: with boxes, with bit patterns and with a set of
// its own.

must only panic explicitly

import big { Nat }
import overlap { Bits, Estimator, GridBox, ImplicitSet, Pattern, Point }
import random { Rng }

const capacity = 10_000
const seed = 1

// A packet is a point: its source address, its destination address and its port.
fn filter_rules() {
  any_address = (0, 0xffff_ffff)
  office = (0x0a00_0000, 0x0aff_ffff)
  var blocked = Estimator<Point>.new(capacity, seed)
  blocked.add(GridBox([any_address, office, (0, 1023)]))
  blocked.add(GridBox([any_address, office, (1000, 2000)]))
  blocked.add(GridBox([office, any_address, (0, 2000)]))
  Console.print("Packets that the filter blocks: {blocked.estimate()}")
  for packet in blocked.examples(2) { Console.print("  such as {packet}") }
}

// Each test says which of eight settings it needs on or off. This union fits in the sample.
fn test_suite() {
  var covered = Estimator<Bits>.new(capacity, seed)
  for needs in ["11??????", "?1?0????", "0??????1"] { covered.add(Pattern.parse(needs)) }
  Console.print("Configurations that the tests cover: {covered.estimate()}")
  for settings in covered.examples(2) { Console.print("  such as {settings}") }
}

// This limit lets an Int hold the sum of two squares.
type Radius = Int where 0 <= it <= 1 << 30

// The square meters that can be seen from one spot.
data Disc { x: Int, y: Int, radius: Radius } where has_room(x, radius) and has_room(y, radius)

fn has_room(center: Int, radius: Radius) -> Bool {
  Int.min_value() + radius <= center <= Int.max_value() - radius
}

Disc is ImplicitSet {
  fn size(self) -> Nat {
    var cells = Nat.zero()
    for row in -@radius..=@radius {
      width = 2 * (@radius * @radius - row * row).isqrt() + 1
      cells = cells.add(Nat.from_u64(u64(width)))
    }

    cells
  }

  fn has(self, cell: (Int, Int)) -> Bool {
    // The cell may be from a disc so far away that its distance wouldn't fit in an Int.
    if not @x - @radius <= cell.0 <= @x + @radius { return false }
    if not @y - @radius <= cell.1 <= @y + @radius { return false }

    (across, up) = (cell.0 - @x, cell.1 - @y)
    across * across + up * up <= @radius * @radius
  }

  // Trying cells of the square around the disc keeps each of the disc's equally likely.
  fn draw(self, edit rng: Rng) -> (Int, Int) {
    loop {
      cell = (@x + rng.between(-@radius, @radius), @y + rng.between(-@radius, @radius))
      if @has(cell) { return cell }
    }
  }
}

fn survey() {
  var surveyed = Estimator<(Int, Int)>.new(capacity, seed)
  for stop in 0..50 { surveyed.add(Disc { x: 1000 * stop, y: 0, radius: 5000 }) }
  Console.print("Square meters that the survey saw: {surveyed.estimate(confidence: 0.99)}")
  for cell in surveyed.examples(2) { Console.print("  such as {cell}") }
}

fn main() {
  filter_rules()
  test_suite()
  survey()
}
