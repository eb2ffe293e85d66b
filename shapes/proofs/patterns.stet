// Lemmas that relate a pattern's words to its single bits, and count the strings that match it.

part of patterns

proof fn same_bits(a: u64, b: u64) {
  require every k in 0..64 { has_bit(a, k) == has_bit(b, k) }
  claim a == b by bits
}

spec fn Pattern.agrees_with(self, bits: Bits) -> Bool {
  bits.width == @ones.width
    and every at, word in bits.words { agrees(word, @ones.words[at], @free.words[at]) }
}

spec fn agrees(word: u64, ones: u64, free: u64) -> Bool { (word ^ ones) & ~free == 0 }

proof fn words_match(pattern: Pattern, bits: Bits) {
  claim pattern.agrees_with(bits) == matches(bits.list(), pattern.wanted())
}

// How many of the first `count` positions are 1.
spec fn ones_before(words: [u64], count: Int) -> Int {
  if count <= 0 {
    0
  } else {
    ones_before(words, count - 1) + Int(bit_at(words, count - 1))
  }
}

// How many of a word's lowest `count` bits are 1.
spec fn low_ones(word: u64, count: Int) -> Int {
  if count <= 0 {
    0
  } else if count >= 64 {
    word.count_ones()
  } else {
    (word & ((u64(1) << count) - 1)).count_ones()
  }
}

proof fn one_more_bit(word: u64, k: Int) {
  require 0 <= k < 64
  claim low_ones(word, k + 1) == low_ones(word, k) + Int(has_bit(word, k)) by bits
}

proof fn ones_in_word(words: [u64], at: Int, k: Int) {
  require 0 <= at < words.size, 0 <= k <= 64
  claim ones_before(words, 64 * at + k) == ones_before(words, 64 * at) + low_ones(words[at], k)

  if k > 0 {
    ones_in_word(words, at, k - 1)
    one_more_bit(words[at], k - 1)
  }
}

proof fn ones_in_words(words: [u64], count: Int) {
  require 0 <= count <= words.size
  claim words[..count].sum(word => word.count_ones()) == ones_before(words, 64 * count)

  if count > 0 {
    ones_in_words(words, count - 1)
    ones_in_word(words, count - 1, 64)
  }
}

proof fn free_positions(pattern: Pattern, count: Int) {
  require 0 <= count <= 64 * pattern.free.words.size
  claim ones_before(pattern.free.words, count)
    == pattern.wanted()[..min(count, pattern.free.width)].count(bit => bit is none)

  if count > 0 { free_positions(pattern, count - 1) }
}

// Lists the strings that match.
spec fn strings_of(wanted: [Bool?]) -> List<List<Bool>> {
  if wanted.size == 0 { return [[]] }
  shorter = strings_of(wanted[..wanted.size - 1])
  match wanted[wanted.size - 1] {
    some(bit) => ending_in(bit, shorter)
    none => ending_in(false, shorter) + ending_in(true, shorter)
  }
}

spec fn ending_in(bit: Bool, strings: [List<Bool>]) -> List<List<Bool>> {
  strings.map(string => string + [bit])
}

proof fn strings_are_counted(wanted: [Bool?]) {
  claim strings_of(wanted).size == big.power(2, wanted.count(bit => bit is none))

  if wanted.size > 0 { strings_are_counted(wanted[..wanted.size - 1]) }
}

proof fn strings_are_distinct(wanted: [Bool?]) {
  claim strings_of(wanted).all_distinct(string => string)

  if wanted.size > 0 { strings_are_distinct(wanted[..wanted.size - 1]) }
}

proof fn strings_match(wanted: [Bool?], string: [Bool]) {
  claim strings_of(wanted).has(string) == matches(string, wanted)

  if wanted.size > 0 and string.size > 0 {
    strings_match(wanted[..wanted.size - 1], string[..string.size - 1])
  }
}
