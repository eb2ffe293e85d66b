// Bit patterns such as 10??1, each of which stands for all the strings of bits that match it.

import big { Nat }
import random { Rng }
import ../sampling/sets { ImplicitSet }

// A string of bits. Position 0 is the first that's written, and the lowest bit of the first word.
// The rest of the last word is 0, or one string could be counted as several.
pub type Bits { pub readonly width: Size, words: List<u64> } where words.size == width.ceil_div(64)

Bits is Equal

Bits is Shown {
  fn text(self) -> Text {
    var digits = ""
    for position in 0..@width {
      digits.push(if @is_set(position) { '1' } else { '0' })
    }

    digits
  }
}

pub fn Bits.new(bits: [Bool]) -> Bits {
  claim result.width == bits.size

  var words = List.filled(bits.size.ceil_div(64), u64(0))
  for position, bit in bits {
    if bit { words[position / 64] |= u64(1) << (position % 64) }
  }

  Bits { width: bits.size, words }
}

// Says whether the bit at a position is 1.
pub fn Bits.is_set(self, position: Int) -> Bool {
  require 0 <= position < @width

  (@words[position / 64] >> (position % 64)) & 1 == 1
}

// `free` marks the positions that may be either, and `ones` marks those that have to be 1.
pub type Pattern { free: Bits, ones: Bits } where free.width == ones.width

// A character that has no meaning in a pattern. `position` counts from 0.
pub data BadPattern { position: Int }

BadPattern is Shown {
  fn text(self) -> Text { "position {@position} of the pattern isn't 0, 1, ?, * or x" }
}

// Makes a pattern from what each bit has to be, or none where it may be either.
pub fn Pattern.new(bits: [Bool?]) -> Pattern {
  Pattern { free: Bits(bits.map(bit => bit is none)), ones: Bits(bits.map(bit => bit == true)) }
}

// Reads a pattern such as "10??1". A bit that may be either is written ?, *, x or X.
pub fn Pattern.parse(text: Str) -> Pattern fails BadPattern {
  var bits = List<Bool?>()
  for position, symbol in text.bytes {
    bits.push(match symbol {
      '0' => false
      '1' => true
      '?' | '*' | 'x' | 'X' => none
      else => fail BadPattern { position }
    })
  }

  Pattern(bits)
}

pub Pattern is ImplicitSet {
  fn size(self) -> Nat {
    Nat.from_u64(1).shl(@free.words.sum(word => word.count_ones()))
  }

  fn has(self, bits: Bits) -> Bool {
    claim result == @matches(bits)

    if bits.width != @ones.width { return false }
    for at, word in bits.words {
      if word | @free.words[at] != @ones.words[at] | @free.words[at] { return false }
    }

    true
  }

  fn draw(self, edit rng: Rng) -> Bits {
    claim @matches(result)

    var words = List<u64>()
    words.reserve(@ones.words.size)
    for at, ones in @ones.words {
      word = ones | (rng.next() & @free.words[at])
      prove agrees(word, ones, @free.words[at]) by bits
      words.push(word)
    }

    Bits { width: @ones.width, words }
  }
}

spec fn Pattern.matches(self, bits: Bits) -> Bool {
  bits.width == @ones.width
    and every at, word in bits.words { agrees(word, @ones.words[at], @free.words[at]) }
}

spec fn agrees(word: u64, ones: u64, free: u64) -> Bool { (word ^ ones) & ~free == 0 }
