import random

fn bits_of(digits: Str) -> Bits { Bits(digits.bytes.map(digit => digit == '1')) }

test "a pattern has the strings that match it" {
  pattern = Pattern.parse(each("1?0?", "1*0*", "1x0X"))
  expect pattern.size() == Nat.from_u64(4)
  expect ["1000", "1001", "1100", "1101"].all(digits => pattern.has(bits_of(digits)))
  expect not ["0000", "1010", "100", "10000"].any(digits => pattern.has(bits_of(digits)))
}

test "the empty pattern has just the empty string" {
  var rng = random.new(1)
  pattern = Pattern.parse("")
  expect pattern.size() == Nat.from_u64(1) and "{pattern.draw(edit rng)}" == ""
}

test "any other character is refused" {
  expect Pattern.parse(each("10 1", "102", "10é")) fails BadPattern { position: 2 }
  expect "{BadPattern { position: 2 }}" == "position 2 of the pattern isn't 0, 1, ?, * or x"
}

test "each position counts, on both sides of a word's end" (seed: Int) {
  var rng = random.new(seed)
  width = each(1, 63, 64, 65, 128, 130)
  wanted = List.filled_by(width, _ => if rng.chance(0.4) { none } else { some(rng.chance(0.5)) })
  pattern = Pattern(wanted)
  expect pattern.size() == Nat.from_u64(2).pow(wanted.count(bit => bit is none))

  drawn = pattern.draw(edit rng)
  expect drawn.width == width and bits_of("{drawn}") == drawn
  for position, bit in wanted {
    expect bit is none or bit == drawn.is_set(position)

    var flipped = List.filled_by(width, at => drawn.is_set(at))
    flipped[position] = not flipped[position]
    expect pattern.has(Bits(flipped)) == (bit is none)
  }
}

test "each string is drawn equally often, even with free bits a word apart" {
  var rng = random.new(1), tally = Map<Bits, Int>()
  pattern = Pattern.parse("?" + "1".repeat(62) + "??")
  for _ in 0..8000 { tally.increment(pattern.draw(edit rng)) }
  expect tally.size == 8 and tally.all((_, count) => 870 <= count <= 1130)
}

test "each free bit of a wide pattern is 1 half of the time, whatever another is" {
  var rng = random.new(1)
  pattern = Pattern.parse("?".repeat(200))
  drawn = List.filled_by(1000, _ => pattern.draw(edit rng))
  for position in 0..200 {
    expect 429 <= drawn.count(bits => bits.is_set(position)) <= 571
    for gap in [1, 32, 64, 128] {
      other = (position + gap) % 200
      expect 429 <= drawn.count(bits => bits.is_set(position) == bits.is_set(other)) <= 571
    }
  }
}
