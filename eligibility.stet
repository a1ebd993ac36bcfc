// The floors and ceilings that a record has to pass to be a peer.
import ./record { Flaw, Record }
import ./threshold { Threshold }

// One test of eligibility. Unlike a Condition, it can't be relative.
pub data Limit { measure: Text, threshold: Threshold }

// The value is `floor` or more.
pub fn Limit.at_least(measure: Str, floor: Int) -> Limit {
  claim result.measure == measure
  claim every value: Int { result.threshold.admits(value) == (value >= floor) }

  Limit { measure, threshold: :at_least(floor) }
}

// The value is `ceiling` or less.
pub fn Limit.at_most(measure: Str, ceiling: Int) -> Limit {
  claim result.measure == measure
  claim every value: Int { result.threshold.admits(value) == (value <= ceiling) }

  Limit { measure, threshold: :at_most(ceiling) }
}

internal fn Limit.admits(self, record: Record) -> Bool fails Flaw {
  record.value(@measure) is some(value) and @threshold.admits(value)
}
