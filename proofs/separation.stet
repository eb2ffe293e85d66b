// The laws that keep the union and its targets apart: targets change no answer about the union, and
// the union's capacity changes no target's examples.

part of proved

// Two estimators that differ only in their targets still do after each is given a set, which both
// accept or both refuse for the same reason.
pub fn add_to_both(
  edit one: Estimator<Int>,
  edit other: Estimator<Int>,
  set: AnySet,
) -> (BadSet?, BadSet?) {
  proved require one.has_same_union(other)
  claim result.0 == result.1 and one.has_same_union(other)

  (add_refusal(edit one, set), add_refusal(edit other, set))
}

inline fn add_refusal(edit union: Estimator<Int>, set: AnySet) -> BadSet? {
  union.add(set) catch problem { return problem }
  none
}

// Targets make no difference to a change of capacity or its refusal, any more than to an add.
pub fn set_both_capacities(
  edit one: Estimator<Int>,
  edit other: Estimator<Int>,
  capacity: Capacity,
) -> (CapacityTooHigh?, CapacityTooHigh?) {
  proved require one.has_same_union(other)
  claim result.0 == result.1 and one.has_same_union(other)

  (capacity_refusal(edit one, capacity), capacity_refusal(edit other, capacity))
}

inline fn capacity_refusal(edit union: Estimator<Int>, capacity: Capacity) -> CapacityTooHigh? {
  union.set_capacity(capacity) catch problem { return problem }
  none
}

// Two such estimators give the same answers about the union.
pub proof fn answers_ignore_targets(
  one: Estimator<Int>,
  other: Estimator<Int>,
  confidence: Confidence,
  count: Size,
) {
  require one.has_same_union(other)
  claim one.estimate(confidence) == other.estimate(confidence)
  claim one.examples(count) == other.examples(count)
}

// Returns a target's covered and missed examples from before a change of capacity, and from after.
pub fn examples_around_change(
  edit union: Estimator<Int>,
  capacity: Capacity,
  name: Text,
  count: Size,
) -> ((List<Int>, List<Int>), (List<Int>, List<Int>)) {
  claim fails == not (old union.targets).has(name)
  claim if succeeds { result.0 == result.1 }

  before = (union.covered_examples(name, count), union.missed_examples(name, count))
  union.set_capacity(capacity) catch _ {}
  (before, (union.covered_examples(name, count), union.missed_examples(name, count)))
}
