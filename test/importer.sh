#!/bin/sh
# An importer proves the generic code again for its own types, so a claim can pass here and still
# fail there. This adds the package to a new program, which has a set of its own, and proves and
# releases that.
set -eu
. test/new_importer.sh

new_importer <<'END'
import big { Nat }
import me/overlap { Bits, Estimator, ImplicitSet, Pattern }
import random { Rng }

data Numbers { width: Size }

Numbers is ImplicitSet {
  fn size(self) -> Nat { Nat.from_u64(1).shl(@width) }
  fn has(self, n: Nat) -> Bool { n.bit_length() <= @width }
  fn draw(self, edit rng: Rng) -> Nat { Nat.from_bytes(rng.bytes(@width / 8 + 1)).low_bits(@width) }
}

fn main() {
  var numbers = Estimator<Nat>.new(capacity: 100, seed: 1)
  numbers.watch("wider", Numbers { width: 101 }, capacity: 100)
  numbers.add(Numbers { width: 100 })
  numbers.set_capacity(10)
  Console.print("{numbers.estimate()}, such as {numbers.examples(1)}")
  Console.print("{numbers.coverage("wider").missed}, such as {numbers.missed_examples("wider", 1)}")

  var strings = Estimator<Bits>.new(capacity: 100, seed: 1)
  strings.add(Pattern.parse("1??"))
  strings.watch("even", Pattern.parse("??0"), capacity: 4)
  Console.print("{strings.estimate()}, such as {strings.examples(1)}")
  Console.print("{strings.coverage("even").covered}, such as {strings.covered_examples("even", 1)}")
  strings.drop_target("even")
  strings.set_capacity(1000)
}
END

stet prove --thorough
stet release
