// The floors and ceilings that a record has to pass to be a peer.
import ./record { Flaw, Record }
import ./threshold { Threshold }
import ./definitions/records {
  blocks_limits, can_test_limits, has_measures, is_eligible, is_first_lacking,
}

// One test of eligibility, which is all that "limit" means in this package. Unlike a Condition, it
// can't be relative.
pub data Limit { measure: Text, threshold: Threshold }

// The value is `floor` or more.
pub fn Limit.at_least(measure: Str, floor: Int) -> Limit {
  claim result.measure == measure
  claim every value: Int { result.threshold.admits(value) == (value >= floor) }

  Limit { measure, threshold: :at_least(floor) }
}

// The value is `ceiling` or less.
pub fn Limit.at_most(measure: Str, ceiling: Int) -> Limit {
  claim result.measure == measure
  claim every value: Int { result.threshold.admits(value) == (value <= ceiling) }

  Limit { measure, threshold: :at_most(ceiling) }
}

// Stops at the first limit that's missed, so a later record needs no measure after that.
pub fn test_limits_until_missed(record: Record, limits: [Limit]) -> Bool fails Flaw {
  claim if succeeds { result == is_eligible(record, limits) }
  claim succeeds == can_test_limits(record, limits)
  claim if fails flaw {
    flaw is :no_measure(measure) and blocks_limits(measure, record, limits)
  }

  for limit in limits {
    if not limit.admits(record) { return false }
  }

  true
}

// Goes on after a miss, since even a classified record that isn't a peer has to have every measure.
pub fn test_every_limit(record: Record, limits: [Limit]) -> Bool fails Flaw {
  claim if succeeds { result == is_eligible(record, limits) }
  claim succeeds == has_measures(record, limits)
  claim if fails flaw {
    flaw is :no_measure(measure) and is_first_lacking(measure, record, limits)
  }

  var passes_all = true
  for limit in limits {
    if not limit.admits(record) { passes_all = false }
  }

  passes_all
}

fn Limit.admits(self, record: Record) -> Bool fails Flaw {
  record.value(@measure) is some(value) and @threshold.admits(value)
}
