// Estimates how many distinct elements a stream of huge, overlapping sets covers.
//
// It keeps a sample in which each element of the union is held with probability 2^-halvings. This
// is the method of Meel, Vinodchandran and Chakraborty, "Estimating the Size of Union of Sets in
// Streaming Models" (2021).

pub module

must only panic explicitly

import big { Nat }
import random { Rng }
import xxh
import ./sampling/counts { capped, nat, raise_to }
import ./sampling/coverage { adds_up, coverage_from_sample, is_within_limits }
import ./sampling/draws { draw_checked, draw_fresh }
import ./sampling/estimates
import ./sampling/sample {
  Held, has_no_repeats, held_members, holds, pick_evenly, replace_covered, thin,
}
import ./sampling/sets
import ./sampling/targets { Target, cover_targets }
import ./shapes/boxes
import ./shapes/patterns

pub trait ImplicitSet = sets.ImplicitSet
pub type BadSet = sets.BadSet
pub type Capacity = sample.Capacity
pub type Confidence = estimates.Confidence
pub type Estimate = estimates.Estimate
pub type Coverage = coverage.Coverage
pub type Share = coverage.Share

pub type GridBox = boxes.GridBox
pub type Point = boxes.Point
pub type ReversedSide = boxes.ReversedSide

pub type Pattern = patterns.Pattern
pub type Bits = patterns.Bits
pub type BadPattern = patterns.BadPattern

// Why a target can't be watched, in the order that these are checked.
pub type CantWatch = name_in_use | too_late | bad_set(BadSet)

CantWatch is Shown {
  fn text(self) -> Text {
    match self {
      :name_in_use => "another target has that name"
      :too_late => "it's too late to watch a target, since the union has outgrown its sample"
      :bad_set(problem) => "{problem}"
    }
  }
}

pub data UnknownTarget { name: Text }

UnknownTarget is Shown {
  fn text(self) -> Text { "no target is named {@name}" }
}

// The rate has dropped, and the union may fit in the capacity that was asked for. `highest` is the
// highest that would be accepted.
pub data CapacityTooHigh { highest: Capacity }

CapacityTooHigh is Shown {
  fn text(self) -> Text {
    "the capacity can be at most {@highest}, since the union has outgrown its sample"
  }
}

pub type Estimator<Element: Key + Copy + Owned> {
  pub readonly capacity: Capacity,
  pub readonly halvings: Size,  // The sampling rate is 2^-halvings.
  internal readonly held: List<Held<Element>>,
  rng: Rng,

  // The union is certain to have this many elements. It's the greatest of its largest set's size,
  // one more than any capacity that a set overflowed, and the size of any sample that a lower
  // capacity thinned.
  internal readonly least_size: Nat,

  // The union is no larger than all of its sets together.
  internal readonly total_size: Nat,

  // Each watch makes its own generator from the seed, so that it can't change the union's draws.
  internal readonly targets: Map<Text, Target<Element>>,
  seed: Int,
  targets_dropped: u64,  // It's only hashed, so it may wrap.
}
  claim @held.size <= @capacity
  claim every each in @held { each.depth >= @halvings }
  claim @total_size.value() >= max(@least_size.value(), @held.size)

  // A union that can't be counted exactly any more is certain not to fit. The sample does fit, so
  // from then on `least_size` is also above the number of held elements.
  claim if @halvings > 0 { @capacity < @least_size.value() }

// The same seed and the same calls, in the same order, always give the same answers.
pub fn Estimator.new(capacity: Capacity, seed: Int) -> Estimator<Element> {
  claim result.capacity == capacity and result.halvings == 0 and result.held.is_empty()
  claim result.targets.is_empty()

  Estimator {
    capacity,
    halvings: 0,
    held: [],
    rng: generator(seed, "the union"),
    least_size: Nat.zero(),
    total_size: Nat.zero(),
    targets: Map(),
    seed,
    targets_dropped: 0,
  }
}

// The caller may make its sets from `random.new(seed)` or any `random.stream(seed, i)`, and those
// sets mustn't be the very elements that were sampled. So the seed is hashed with its purpose.
fn generator(seed: Int, purpose: Str) -> Rng {
  random.new(xxh.xxh64("overlap: {purpose}", u64.wrap(seed)))
}

// Adds a set to the union. The set is only read during this call.
pub fn Estimator.add<Element: Key + Copy + Owned, S: ImplicitSet of Element>(edit self, set: S)
    fails BadSet {
  spec outside = (old @held).filter(each => not set.has(each.element))

  claim @capacity == old @capacity and @halvings >= old @halvings
  claim if fails { identical(self, Estimator { ..old self, rng: @rng }) }
  claim every each in @held { set.has(each.element) or (old @held).has(each) }

  // This isn't a claim on the type, since each importer would then have to prove it for their sets.
  claim if has_no_repeats(old @held) { has_no_repeats(@held) }

  claim if succeeds {
    @total_size.value() == old @total_size.value() + set.size().value()
  }

  claim if succeeds {
    overflowed = if @halvings > old @halvings { @capacity + 1 } else { 0 }
    @least_size.value() == max(old @least_size.value(), max(set.size().value(), overflowed))
  }

  // The rate only drops if there are known to be more elements than the sample can hold.
  claim if @halvings > old @halvings { outside.size + set.size().value() > @capacity }

  // Until it does, the sample gains the whole set and loses nothing.
  claim if succeeds and @halvings == 0 {
    outside.is_prefix_of(@held) and @held.size == outside.size + set.size().value()
  }

  // Whatever size a set states, no element that was counted exactly is forgotten.
  claim if @halvings == 0 {
    every each in old @held { holds(@held, each.element) }
  }

  // At any rate, a set can't take the place of more elements than it says that it has.
  claim if succeeds and has_no_repeats(old @held) {
    old @held.size - outside.size <= set.size().value()
  }

  // Every target learns which of its held elements the set covers.
  claim every name: Text { @targets.has(name) == (old @targets).has(name) }
  claim if succeeds {
    every name, before in old @targets { @targets[name].is_after(before, set) }
  }

  @add_with_size(set, set.size())
}

// Each importer proves this again for its own sets. Taking the size as an argument keeps the set's
// way of working it out from that proof, which can get stuck on it.
fn Estimator.add_with_size<Element: Key + Copy + Owned, S: ImplicitSet of Element>(
  edit self,
  set: S,
  size: Nat,
) fails BadSet {
  // Only this can fail, so it comes before any change to the sample.
  fresh = draw_fresh(set, size, @held, @halvings, @capacity, edit @rng)
  replace_covered(edit @held, set, fresh)
  @total_size = @total_size.add(size)
  raise_to(edit @least_size, size)

  // README.md's rule for raising the capacity counts an overflow as one more than the capacity,
  // however many elements happened to be drawn.
  if @held.size > @capacity { raise_to(edit @least_size, nat(@capacity + 1)) }
  @halvings = thin(edit @held, @halvings, @capacity)
  cover_targets(edit @targets, set)
}

// Changes the most elements that the union's sample may hold. If it has more, the rate drops until
// it fits. Targets keep their own capacities and elements.
pub fn Estimator.set_capacity(edit self, capacity: Capacity) fails CapacityTooHigh {
  spec certain = old @least_size.value()
  claim terminates
  claim fails == (old @halvings > 0 and capacity >= certain)
  claim if fails refusal { refusal.highest == certain - 1 and identical(self, old self) }
  claim if succeeds { @capacity == capacity }
  claim identical(@targets, old @targets)
  claim if succeeds and old @held.size <= capacity {
    identical(self, Estimator { ..old self, capacity })
  }

  // The sample loses just the elements that don't survive the new rate, and gains none.
  claim identical(@held, (old @held).filter(each => each.depth >= @halvings))
  claim if has_no_repeats(old @held) { has_no_repeats(@held) }

  // With one halving fewer, it wouldn't have fitted.
  claim if old @held.size > capacity {
    @halvings > old @halvings
      and (old @held).count(each => each.depth >= @halvings - 1) > capacity
      and @least_size.value() == max(certain, old @held.size)
  }

  claim @total_size == old @total_size

  // A union that fits has to be exact, and the elements that were dropped can't be had back.
  if @halvings > 0 and @least_size.to_u64() is some(least) and least <= capacity {
    // This is proved, but an importer's release doesn't find that, so it's tested as well.
    prove least > @capacity
    highest = Capacity.of(Int(least) - 1) else panic("the union is larger than its capacity")
    fail CapacityTooHigh { highest }
  }

  if @held.size > capacity {
    raise_to(edit @least_size, nat(@held.size))
    @halvings = thin(edit @held, @halvings, capacity)
    @held.shrink_to_fit()
  }

  @capacity = capacity
}

// Estimates the size of the union of the sets so far.
pub fn Estimator.estimate(self, confidence: Confidence = 0.95) -> Estimate {
  claim result.low.value() <= result.size.value() <= result.high.value()
  claim if result.is_exact { result.low.value() == result.high.value() }
  claim result.low.value() >= @held.size
  claim if @halvings == 0 { result.is_exact and result.size.value() == @held.size }

  // Once the rate has dropped, each held element stands for 2^halvings. The range is the one for
  // this sample, this capacity and the caller's confidence. Both are cut to what's certain.
  spec least = @least_size.value()
  spec most = @total_size.value()
  claim if @halvings > 0 {
    result.size.value() == min(max(@held.size * big.power(2, @halvings), least), most)
      and result.is_exact == (least == most)
  }

  claim if @halvings > 0 {
    uncut = estimates.from_sample(@held.size, @halvings, @capacity, confidence)
    result.low.value() == min(max(uncut.low.value(), least), result.size.value())
      and result.high.value() == min(max(uncut.high.value(), result.size.value()), most)
  }

  if @halvings == 0 { return estimates.exactly(nat(@held.size)) }

  scaled_up = estimates.from_sample(@held.size, @halvings, @capacity, confidence)
  scaled_up.within(@least_size, @total_size)
}

// Returns `count` different elements of the union, or the whole sample if it has fewer. Each
// held element is as likely as any other. Asking doesn't affect later estimates.
pub fn Estimator.examples(self, count: Size) -> List<Element> {
  claim result.size == min(count, @held.size)
  claim if has_no_repeats(@held) { result.all_distinct(element => element) }
  claim every element in result {
    any each in @held { each.element == element }
  }

  // The estimator's generator is only copied, so that asking changes no later draw.
  var seeds = copy @rng
  var rng = random.new(seeds.next())
  pick_evenly(@held, count, edit rng)
}

// Returns the number of elements in the sample.
pub fn Estimator.sample_size(self) -> Size { @held.size }

// Starts to track how much of a set the union covers, by holding up to `capacity` of its elements.
// The set adds nothing to the union, and is only read during this call.
pub fn Estimator.watch<Element: Key + Copy + Owned, S: ImplicitSet of Element>(
  edit self,
  name: Str,
  set: S,
  capacity: Capacity,
) fails CantWatch {
  claim (fails :name_in_use) == (old @targets).has(name)
  claim (fails :too_late) == (not (old @targets).has(name) and old @halvings > 0)
  claim if fails { identical(self, old self) }
  claim @has_same_union(old self)
  claim every other: Text {
    other == name or identical(@targets.get(other), (old @targets).get(other))
  }

  claim if succeeds {
    @targets.get(name) is some(target)
      and target.size == set.size()
      and target.probes.size == min(set.size().value(), capacity)
      and target.elements().all_distinct(element => element)
      and every probe in target.probes {
        set.has(probe.element) and probe.is_covered == holds(@held, probe.element)
      }
  }

  if @targets.has(name) { fail :name_in_use }

  // Until the rate drops, the sample is the whole union, so it can stand in for the earlier sets.
  if @halvings > 0 { fail :too_late }

  // The name keeps two watches apart, even in separate runs. The count of drops does so for a name
  // that's used again, with no need to remember the names that were dropped.
  var rng = generator(@seed, "target {@targets_dropped} {name}")
  size = set.size()
  var elements = draw_checked(set, size, capped(size, capacity), @held, edit rng) catch problem {
    fail :bad_set(problem)
  }

  // Examples are then an even choice, even if the set tends to draw some elements first.
  rng.shuffle(edit elements)
  @targets.put(name, Target.new(size, elements, held_members(set, @held)))
}

// Forgets a target, which frees its name and its memory.
pub fn Estimator.drop_target(edit self, name: Str) fails UnknownTarget {
  claim fails == not (old @targets).has(name)
  claim if fails { identical(self, old self) }
  claim @has_same_union(old self) and not @targets.has(name)
  claim every other: Text {
    other == name or identical(@targets.get(other), (old @targets).get(other))
  }

  if @targets.swap_remove(name) is none { fail UnknownTarget { name } }
  @targets_dropped = @targets_dropped +% 1
}

// Estimates how much of a target the sets so far cover, and how much they miss.
pub fn Estimator.coverage(self, name: Str, confidence: Confidence = 0.95) -> Coverage
    fails UnknownTarget {
  claim fails == not @targets.has(name)
  claim if succeeds { adds_up(result, @targets[name].size.value()) }

  // It keeps to what was seen of the target, and to the union's size or the sum of its sets.
  claim if succeeds {
    watched = @targets[name]
    is_within_limits(
      result.covered,
      watched.size.value(),
      watched.probes.count(probe => probe.is_covered),
      watched.probes.count(probe => not probe.is_covered),
      if @halvings == 0 { @held.size } else { @total_size.value() },
    )
  }

  target = @target(name)
  covered = target.probes.count(probe => probe.is_covered)
  union_limit = if @halvings == 0 { nat(@held.size) } else { @total_size }
  coverage_from_sample(target.size, covered, target.probes.size - covered, union_limit, confidence)
}

// Returns up to `count` different elements of a target that no accepted set has. Each that's held
// for the target is as likely as any other.
pub fn Estimator.missed_examples(self, name: Str, count: Size) -> List<Element>
    fails UnknownTarget {
  claim fails == not @targets.has(name)

  @target(name).examples(is_covered: false, count: count)
}

// Does the same for the elements of a target that some accepted set has.
pub fn Estimator.covered_examples(self, name: Str, count: Size) -> List<Element>
    fails UnknownTarget {
  claim fails == not @targets.has(name)

  @target(name).examples(is_covered: true, count: count)
}

fn Estimator.target(self, name: Str) -> read Target<Element> fails UnknownTarget {
  @targets.get(name) else fail UnknownTarget { name }
}

// The two estimators differ in nothing but their targets.
internal spec fn Estimator.has_same_union(self, other: Estimator<Element>) -> Bool {
  identical(self, Estimator { ..other, targets: @targets, targets_dropped: @targets_dropped })
}
