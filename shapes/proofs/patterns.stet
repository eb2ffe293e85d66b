// Lemmas that relate a pattern's words to its single bits.

part of patterns

proof fn same_bits(a: u64, b: u64) {
  require every k in 0..64 { has_bit(a, k) == has_bit(b, k) }
  claim a == b by bits
}

proof fn bits_of_draw(word: u64, ones: u64, free: u64) {
  claim agrees(word, ones, free)
    == every k in 0..64 { has_bit(free, k) or has_bit(word, k) == has_bit(ones, k) } by bits
}
