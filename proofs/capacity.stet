// The laws about the union, for any mix of calls with any sets, while its capacity changes.

part of proved

pub data Answers { history: History, examples: List<Int>, estimate: Estimate, halvings: Size }

pub fn answers_after(
  calls: [Call],
  capacity: Capacity,
  seed: Int,
  count: Size,
  confidence: Confidence,
) -> Answers {
  spec accepted = result.history.accepted
  spec truth = union_of(accepted).size

  // Whatever the sets answer, the sample keeps to the last capacity and to the accepted sets.
  claim result.examples.size <= result.history.capacity
  claim result.examples.all_distinct(element => element)
  claim every element in result.examples { is_covered(element, accepted) }

  // A union that fits the current capacity is known in full, and only a right size is called exact.
  claim if state_true_sizes(accepted) {
    (result.halvings == 0) == (truth <= result.history.capacity)
      and (if result.halvings == 0 {
        result.estimate.is_exact and result.examples.size == min(count, truth)
      })
      and (if result.estimate.is_exact { is_just(result.estimate, truth) })
  }

  // However the draws fall, and whatever the sets answer, the range keeps to the stated sizes.
  claim every set in accepted { set.stated_size.value() <= result.estimate.low.value() }
  claim result.estimate.high.value() <= accepted.sum(set => set.stated_size.value())
  claim if result.halvings > 0 { result.estimate.low.value() > result.history.capacity }

  // So all of that holds for the first capacity, if no call changes it.
  claim if not calls.any(call => call is :set_capacity(_)) { result.history.capacity == capacity }

  (union, history) = make_calls(calls, capacity, seed, "")
  Answers {
    history,
    examples: union.examples(count),
    estimate: union.estimate(confidence),
    halvings: union.halvings,
  }
}

// No capacity, past or present, makes the certain limits cut the true size out of a range.
// It returns the accepted sets, and the estimate before and after it's cut.
pub fn ranges_after(
  calls: [Call],
  capacity: Capacity,
  seed: Int,
  confidence: Confidence,
) -> (List<AnySet>, Estimate, Estimate) {
  spec truth = union_of(result.0).size
  spec uncut = result.1
  spec given = result.2
  claim if state_true_sizes(result.0) and uncut.low.value() <= truth <= uncut.high.value() {
    given.low.value() <= truth <= given.high.value()
  }

  (union, history) = make_calls(calls, capacity, seed, "")
  (
    history.accepted,
    from_sample(union.sample_size(), union.halvings, union.capacity, confidence),
    union.estimate(confidence),
  )
}

// Returns a target's covered and missed examples from before a change of capacity, and from after.
pub fn examples_around_change(
  edit union: Estimator<Int>,
  capacity: Capacity,
  name: Text,
  count: Size,
) -> ((List<Int>, List<Int>), (List<Int>, List<Int>)) {
  claim fails == not (old union.targets).has(name)
  claim if succeeds { result.0 == result.1 }

  before = (union.covered_examples(name, count), union.missed_examples(name, count))
  union.set_capacity(capacity) catch _ {}
  (before, (union.covered_examples(name, count), union.missed_examples(name, count)))
}

// Targets make no difference to a change of capacity or its refusal, any more than to an add.
pub fn set_both_capacities(
  edit one: Estimator<Int>,
  edit other: Estimator<Int>,
  capacity: Capacity,
) -> (CapacityTooHigh?, CapacityTooHigh?) {
  proved require one.has_same_union(other)
  claim result.0 == result.1 and one.has_same_union(other)

  (capacity_refusal(edit one, capacity), capacity_refusal(edit other, capacity))
}

inline fn capacity_refusal(edit union: Estimator<Int>, capacity: Capacity) -> CapacityTooHigh? {
  union.set_capacity(capacity) catch problem { return problem }
  none
}

fn set_capacity_step(edit union: Estimator<Int>, capacity: Capacity, accepted: [AnySet]) {
  proved require follows(union, accepted)
  claim follows(union, accepted) and identical(union.targets, old union.targets)
  claim union.capacity == if succeeds { capacity } else { old union.capacity }

  union.set_capacity(capacity)
}
