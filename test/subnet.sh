#!/bin/sh
# Releases a program whose own set states no bounds, and which makes no claims, and then runs it.
set -eu
. test/new_importer.sh

new_importer <<'END'
import big { Nat }
import me/overlap { Estimator, ImplicitSet }
import random { Rng }

data Subnet { base: Int, bits: Size }

Subnet is ImplicitSet {
  fn size(self) -> Nat { Nat.from_u64(1).shl(@bits) }
  fn has(self, address: Int) -> Bool { address >> @bits == @base >> @bits }
  fn draw(self, edit rng: Rng) -> Int { @base + rng.below(1 << @bits) }
}

fn main() {
  var union = Estimator<Int>.new(capacity: 1000, seed: 1)
  union.add(Subnet { base: 0, bits: 8 })
  Console.print("{union.estimate()}")
}
END

stet release
test "$(out/main)" = "exactly 256"
