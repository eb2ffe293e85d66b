// Bit patterns such as 10??1, each of which stands for all the strings of bits that match it.

part proofs/patterns

import big { Nat }
import random { Rng }
import ../sampling/sets { ImplicitSet }

// A string of bits. Position 0 is the first that's written, and the lowest bit of the first word.
pub type Bits { pub readonly width: Size, words: List<u64> } where words.size == width.ceil_div(64)
  // The rest of the last word is 0, or one string could be counted as several.
  claim every position in @width..64 * @words.size { not bit_at(@words, position) }

Bits is Equal

Bits is Shown {
  fn text(self) -> Text {
    claim result.size == @width
    claim every position, bit in @list() {
      result[position] == if bit { '1' } else { '0' }
    }

    var digits = ""
    for position in 0..@width {
      digits.push(if @is_set(position) { '1' } else { '0' })
    }

    digits
  }
}

pub fn Bits.new(bits: [Bool]) -> Bits {
  claim result.width == bits.size and result.list() == bits

  var words = List.filled(bits.size.ceil_div(64), u64(0))
  for position, bit in bits {
    invariant every at in 0..64 * words.size { bit_at(words, at) == (at < position and bits[at]) }

    if bit { words[position / 64] |= u64(1) << (position % 64) }
  }

  Bits { width: bits.size, words }
}

// Says whether the bit at a position is 1.
pub fn Bits.is_set(self, position: Int) -> Bool {
  require 0 <= position < @width
  claim result == @list()[position]

  (@words[position / 64] >> (position % 64)) & 1 == 1
}

// The bits that a string stands for.
spec fn Bits.list(self) -> [Bool] {
  claim result.size == @width
  claim every position in 0..@width { result[position] == bit_at(@words, position) }

  range_list(0, @width).map(position => bit_at(@words, position))
}

spec fn bit_at(words: [u64], position: Int) -> Bool {
  0 <= position < 64 * words.size and has_bit(words[position / 64], position % 64)
}

// Each string of bits has just one form, so the sample can't hold it twice.
pub proof fn has_one_form(a: Bits, b: Bits) {
  claim (a == b) == (a.list() == b.list())

  if a.list() == b.list() {
    prove every at in 0..a.words.size { a.words[at] == b.words[at] } by {
      same_bits(a.words[at], b.words[at])
    }
  }
}

// `free` marks the positions that may be either, and `ones` marks those that have to be 1.
pub type Pattern { free: Bits, ones: Bits } where free.width == ones.width

// What each bit has to be, or none where it may be either.
spec fn Pattern.wanted(self) -> [Bool?] {
  claim result.size == @ones.width
  claim every position in 0..@ones.width {
    result[position]
      == if bit_at(@free.words, position) { none } else { some(bit_at(@ones.words, position)) }
  }

  range_list(0, @ones.width).map(position => if bit_at(@free.words, position) {
    none
  } else {
    some(bit_at(@ones.words, position))
  })
}

// A character that has no meaning in a pattern. `position` counts from 0.
pub data BadPattern { position: Int }

BadPattern is Shown {
  fn text(self) -> Text { "position {@position} of the pattern isn't 0, 1, ?, * or x" }
}

// Makes a pattern from what each bit has to be, or none where it may be either.
pub fn Pattern.new(bits: [Bool?]) -> Pattern {
  claim result.wanted() == bits

  Pattern { free: Bits(bits.map(bit => bit is none)), ones: Bits(bits.map(bit => bit == true)) }
}

// Reads a pattern such as "10??1". A bit that may be either is written ?, *, x or X.
pub fn Pattern.parse(text: Str) -> Pattern fails BadPattern {
  claim fails == text.bytes.any(symbol => not is_symbol(symbol))
  claim if fails BadPattern { position } {
    text.bytes.find_where(symbol => not is_symbol(symbol)) == position
  }

  claim if succeeds { result.wanted() == text.bytes.map(symbol => meaning(symbol)) }

  var bits = List<Bool?>()
  for position, symbol in text.bytes {
    bits.push(match symbol {
      '0' => false
      '1' => true
      '?' | '*' | 'x' | 'X' => none
      else => fail BadPattern { position }
    })
  }

  Pattern(bits)
}

spec fn is_symbol(symbol: u8) -> Bool { symbol is '0' | '1' | '?' | '*' | 'x' | 'X' }

spec fn meaning(symbol: u8) -> Bool? {
  if symbol is '0' | '1' { some(symbol == '1') } else { none }
}

pub Pattern is ImplicitSet {
  fn size(self) -> Nat {
    claim result.value() == big.power(2, @wanted().count(bit => bit is none))

    proof ones_in_words(@free.words, @free.words.size)
    proof free_positions(self, 64 * @free.words.size)
    Nat.from_u64(1).shl(@free.words.sum(word => word.count_ones()))
  }

  fn has(self, bits: Bits) -> Bool {
    claim result == matches(bits.list(), @wanted())

    proof words_match(self, bits)
    if bits.width != @ones.width { return false }
    for at, word in bits.words {
      if word | @free.words[at] != @ones.words[at] | @free.words[at] { return false }
    }

    true
  }

  fn draw(self, edit rng: Rng) -> Bits {
    claim matches(result.list(), @wanted())

    var words = List<u64>()
    words.reserve(@ones.words.size)
    for at, ones in @ones.words {
      word = ones | (rng.next() & @free.words[at])
      prove agrees(word, ones, @free.words[at]) by bits
      words.push(word)
    }

    bits = Bits { width: @ones.width, words }
    proof words_match(self, bits)
    bits
  }
}

spec fn matches(bits: [Bool], wanted: [Bool?]) -> Bool {
  bits.size == wanted.size
    and every position, bit in wanted { bit is none or bit == bits[position] }
}

// A pattern's size is true: it's the length of a list that has each of its strings once.
pub proof fn size_is_true(pattern: Pattern, bits: Bits) {
  spec strings = strings_of(pattern.wanted())
  claim strings.size == pattern.size().value() and strings.all_distinct(string => string)
  claim strings.has(bits.list()) == pattern.has(bits)
  claim every string in strings { matches(string, pattern.wanted()) }

  strings_are_counted(pattern.wanted())
  strings_are_distinct(pattern.wanted())
  prove every string in strings { matches(string, pattern.wanted()) } by {
    strings_match(pattern.wanted(), string)
  }
}
