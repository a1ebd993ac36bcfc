// The floors and ceilings that a record has to pass to be a peer.
import ./record { Flaw, Record, known_value }
import ./threshold { Threshold }

// One test of eligibility, which is all that "limit" means in this package. Unlike a Condition, it
// can't be relative.
pub data Limit { measure: Text, threshold: Threshold }

// The value is `floor` or more.
pub fn Limit.at_least(measure: Str, floor: Int) -> Limit {
  claim result.measure == measure
  claim every value: Int { result.threshold.admits(value) == (value >= floor) }

  Limit { measure, threshold: :at_least(floor) }
}

// The value is `ceiling` or less.
pub fn Limit.at_most(measure: Str, ceiling: Int) -> Limit {
  claim result.measure == measure
  claim every value: Int { result.threshold.admits(value) == (value <= ceiling) }

  Limit { measure, threshold: :at_most(ceiling) }
}

// Stops at the first limit that's missed, so a later record needs no measure after that.
pub fn passes_limits(record: Record, limits: [Limit]) -> Bool fails Flaw {
  claim if succeeds { result == is_eligible(record, limits) }
  claim succeeds == can_test_limits(record, limits)
  claim if fails flaw {
    flaw is :no_measure(measure) and blocks_limits(measure, record, limits)
  }

  for limit in limits {
    if not limit.admits(record) { return false }
  }

  true
}

internal fn Limit.admits(self, record: Record) -> Bool fails Flaw {
  record.value(@measure) is some(value) and @threshold.admits(value)
}

pub spec fn is_eligible(record: Record, limits: [Limit]) -> Bool {
  every limit in limits { is_within(record, limit) }
}

// An unknown value is within no limit.
spec fn is_within(record: Record, limit: Limit) -> Bool {
  known_value(record, limit.measure) is some(value) and limit.threshold.admits(value)
}

// Going through the limits until one is missed needs no measure that the record lacks.
pub spec fn can_test_limits(record: Record, limits: [Limit]) -> Bool {
  every at, limit in limits {
    if reaches_limit(record, limits, at) { record.values.has(limit.measure) }
  }
}

// The record lacks this measure, and passes all the limits before one that needs it.
pub spec fn blocks_limits(measure: Text, record: Record, limits: [Limit]) -> Bool {
  not record.values.has(measure) and any at, limit in limits {
    limit.measure == measure and reaches_limit(record, limits, at)
  }
}

spec fn reaches_limit(record: Record, limits: [Limit], at: Int) -> Bool {
  every earlier, limit in limits {
    if earlier < at { is_within(record, limit) }
  }
}

pub spec fn has_measures(record: Record, limits: [Limit]) -> Bool {
  every limit in limits { record.values.has(limit.measure) }
}

// Of the measures that the limits name, this is the first that the record lacks.
pub spec fn is_first_lacking(measure: Text, record: Record, limits: [Limit]) -> Bool {
  not record.values.has(measure) and any at, limit in limits {
    limit.measure == measure
      and every earlier in 0..at { record.values.has(limits[earlier].measure) }
  }
}
