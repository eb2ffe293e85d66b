#!/bin/sh
# An importer's release proves some of the package's claims again, with the importer's sets in view.
# That mustn't depend on how a set does its arithmetic, or on its stating bounds. This gives every
# call sets that shift, multiply, divide, raise to a power and loop, and proves and releases the
# program. It can take minutes, so run it by hand, from the package's top, after a change to `add`
# or `watch`.
set -eu
. test/new_importer.sh

new_importer <<'END'
import big { Nat }
import me/overlap { Estimator, ImplicitSet }
import random { Rng }

data Subnet { base: Int, bits: Int }

Subnet is ImplicitSet {
  fn size(self) -> Nat { Nat.from_u64(1).shl(@bits) }
  fn has(self, address: Int) -> Bool { address >> @bits == @base >> @bits }
  fn draw(self, edit rng: Rng) -> Int { @base + rng.below(1 << @bits) }
}

data NarrowSubnet { base: u32, bits: Size }

NarrowSubnet is ImplicitSet {
  fn size(self) -> Nat { Nat.from_u64(1).shl(@bits) }
  fn has(self, address: u32) -> Bool { address >> @bits == @base >> @bits }
  fn draw(self, edit rng: Rng) -> u32 { @base + u32(rng.below(1 << @bits)) }
}

data Multiples { step: Int, limit: Int }

Multiples is ImplicitSet {
  fn size(self) -> Nat { Nat.from_u64(u64(@limit / @step)) }
  fn has(self, n: Int) -> Bool { 1 <= n <= @limit and n % @step == 0 }
  fn draw(self, edit rng: Rng) -> Int { @step * rng.between(1, @limit / @step) }
}

data Rectangle { width: Int, height: Int }

Rectangle is ImplicitSet {
  fn size(self) -> Nat { Nat.from_u64(u64(@width)).mul(Nat.from_u64(u64(@height))) }
  fn has(self, cell: (Int, Int)) -> Bool { 0 <= cell.0 < @width and 0 <= cell.1 < @height }
  fn draw(self, edit rng: Rng) -> (Int, Int) { (rng.below(@width), rng.below(@height)) }
}

data Words { length: Size, letters: u8 }

Words is ImplicitSet {
  fn size(self) -> Nat { Nat.from_u64(u64(@letters)).pow(@length) }
  fn has(self, word: List<u8>) -> Bool { word.size == @length and word.all(at => at < @letters) }
  fn draw(self, edit rng: Rng) -> List<u8> { List.filled_by(@length, _ => u8(rng.below(@letters))) }
}

data Orders { count: Size }

Orders is ImplicitSet {
  fn size(self) -> Nat {
    var ways = Nat.from_u64(1)
    for n in 1..=@count { ways = ways.mul(Nat.from_u64(u64(n))) }
    ways
  }

  fn has(self, order: List<Int>) -> Bool { order.sorted() == List.filled_by(@count, at => at) }

  fn draw(self, edit rng: Rng) -> List<Int> {
    var order: List<Int> = List.filled_by(@count, at => at)
    rng.shuffle(edit order)
    order
  }
}

fn make_every_call<Element: Key + Copy + Owned, S: ImplicitSet of Element>(set: S) {
  var union = Estimator<Element>.new(capacity: 1000, seed: 1)
  union.watch("a", set, capacity: 10)
  union.add(set)
  union.set_capacity(10)
  Console.print("{union.estimate()} {union.examples(1).size} {union.coverage("a").missed}")
  Console.print("{union.missed_examples("a", 1).size} {union.covered_examples("a", 1).size}")
  union.drop_target("a")
}

fn main() {
  make_every_call(Subnet { base: 0, bits: 8 })
  make_every_call(NarrowSubnet { base: 0, bits: 8 })
  make_every_call(Multiples { step: 3, limit: 1000 })
  make_every_call(Rectangle { width: 30, height: 40 })
  make_every_call(Words { length: 5, letters: 26 })
  make_every_call(Orders { count: 10 })
}
END

stet prove --thorough
stet release
