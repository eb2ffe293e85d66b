// The laws about the union: what its answers are after any mix of calls with any sets, and how one
// set is sampled.

part of proved

pub data Answers { history: History, examples: List<Int>, estimate: Estimate, halvings: Size }

// The main laws, about what a user is told of the union after any calls.
pub fn answers_after(
  calls: [Call],
  capacity: Capacity,
  seed: Int,
  count: Size,
  confidence: Confidence,
) -> Answers {
  spec accepted = result.history.accepted
  spec truth = union_of(accepted).size

  // Whatever the sets answer, the sample keeps to the last capacity and to the accepted sets.
  claim result.examples.size <= result.history.capacity
  claim result.examples.all_distinct(element => element)
  claim every element in result.examples { is_covered(element, accepted) }

  // A union that fits the current capacity is known in full, and only a right size is called exact.
  claim if state_true_sizes(accepted) {
    (result.halvings == 0) == (truth <= result.history.capacity)
      and (if result.halvings == 0 {
        result.estimate.is_exact and result.examples.size == min(count, truth)
      })
      and (if result.estimate.is_exact { is_just(result.estimate, truth) })
  }

  // However the draws fall, and whatever the sets answer, the range keeps to the stated sizes.
  claim every set in accepted { set.stated_size.value() <= result.estimate.low.value() }
  claim result.estimate.high.value() <= accepted.sum(set => set.stated_size.value())
  claim if result.halvings > 0 { result.estimate.low.value() > result.history.capacity }

  // So all of that holds for the first capacity, if no call changes it.
  claim if not calls.any(call => call is :set_capacity(_)) { result.history.capacity == capacity }

  (union, history) = make_calls(calls, capacity, seed, "")
  Answers {
    history,
    examples: union.examples(count),
    estimate: union.estimate(confidence),
    halvings: union.halvings,
  }
}

// No capacity, past or present, makes the certain limits cut the true size out of a range.
// It returns the accepted sets, and the estimate before and after it's cut.
pub fn ranges_after(
  calls: [Call],
  capacity: Capacity,
  seed: Int,
  confidence: Confidence,
) -> (List<AnySet>, Estimate, Estimate) {
  spec truth = union_of(result.0).size
  spec uncut = result.1
  spec given = result.2
  claim if state_true_sizes(result.0) and uncut.low.value() <= truth <= uncut.high.value() {
    given.low.value() <= truth <= given.high.value()
  }

  (union, history) = make_calls(calls, capacity, seed, "")
  (
    history.accepted,
    from_sample(union.sample_size(), union.halvings, union.capacity, confidence),
    union.estimate(confidence),
  )
}

// The set is sampled once, at the current rate, and that takes the place of the held elements that
// it covers. The rate then drops just as far as it must for all of those to fit, and no others go.
pub fn sample_any_set(edit union: Estimator<Int>, set: AnySet) fails BadSet {
  spec outside = (old union.held).filter(each => not set.members.has(each.element))
  claim deepest.calls.size == 1
  claim before deepest(size, halvings, limit, _) {
    size == set.stated_size and halvings == old union.halvings and limit == old union.capacity + 1
  }

  claim if succeeds {
    any draws.draw_fresh<Int, AnySet> returned fresh {
      offered = outside + fresh
      (any deepest returned depths { depths == fresh.map(each => each.depth) })
        and union.held == offered.filter(each => each.depth >= union.halvings)
        and if union.halvings > old union.halvings {
          offered.count(each => each.depth >= union.halvings - 1) > union.capacity
        }
    }
  }

  union.add(set)
}
