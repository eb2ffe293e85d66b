// Decides how many of a set's elements get into the sample, without visiting the set.
//
// Think of each element as drawing a ticket between 0 and 1. After k halvings, the sample holds
// those whose tickets are below 2^-k. Only the lowest few tickets can matter, and they can be made
// in rising order, so a set of 2^1000 elements costs no more than one that just fills the sample.

import big { Nat }
import random { Rng }
import ./counts { capped }

// The number of halvings that an element survives. It's at least k with probability 2^-k.
pub type Depth = Int where 0 <= it <= 1 << 55

// A larger set is scaled down to this many bits. Doubling its size halves each of its lowest
// tickets, to well within a float's precision, which just adds 1 to each depth.
const max_size_bits = 128

// Gives a random depth to each of `size` elements, and returns those that are at least `halvings`,
// deepest first. It stops when it has `limit` of them.
pub fn deepest(size: Nat, halvings: Size, limit: Size, edit rng: Rng) -> List<Depth> {
  claim result.size <= limit and result.size <= size.value()
  claim every depth in result { depth >= halvings }

  // At the full rate, nothing is left to chance.
  claim if halvings == 0 { result.size == min(size.value(), limit) }

  wanted = capped(size, limit)
  shift = max(size.bit_length() - max_size_bits, 0)
  scaled_size = size.shr(shift).to_integer().to_float() else panic("128 bits fit in a float")

  // Scaling keeps so many bits that the elements already done are too few for a float to show.
  prove if shift > 0 { size.bit_length() - shift > u64(wanted).bit_width() + 53 }

  // Among n exponential variables, the gap up to the next lowest is an exponential variable
  // divided by the number that are left (Rényi, 1953). 1 - e^-x turns each into a ticket.
  var depths = List<Depth>(), lowest = 0.0
  for done in 0..wanted {
    lowest += exponential(edit rng) / (scaled_size - F64(done))
    depth = shift + ticket_depth(-(-lowest).expm1())
    if depth < halvings { break }
    depths.push(depth)
  }

  depths
}

// Returns the largest k for which the ticket is below 2^-k, or 0 if it has been rounded up to 1.
fn ticket_depth(ticket: F64) -> Int {
  claim 0 <= result <= 1100

  (_, exponent) = ticket.frexp()
  max(-exponent, 0)
}

// Returns a number from the exponential distribution with mean 1. It's never 0, since a ticket of
// 0 would have no depth.
fn exponential(edit rng: Rng) -> F64 {
  between_0_and_1 = (F64(rng.next() >> 12) + 0.5).ldexp(-52)
  -between_0_and_1.ln()
}
