// Assigns categories by ordered rules that mix absolute cutoffs with ranks, percentiles and
// cumulative shares within peer groups. Start with `classify`.

pub module

import ./record as record_types
import ./scheme as scheme_types
import ./threshold

pub type Record = record_types.Record
pub type Flaw = record_types.Flaw
pub type BadRecord = record_types.BadRecord
pub type Scheme = scheme_types.Scheme
pub type Rule = scheme_types.Rule
pub type Condition = scheme_types.Condition
pub type Criterion = scheme_types.Criterion
pub type Assignment = scheme_types.Assignment
pub type Threshold = threshold.Threshold

// There's one assignment for each record, in the records' order.
pub data Classification { assignments: List<Assignment> }

// Gives every record its category.
pub fn classify(records: [Record], scheme: Scheme) -> Classification fails BadRecord {
  check_measures(records, scheme)
  assignments = records.map(record => {
    scheme.assign(record) catch _ { panic("every record was checked") }
  })

  Classification { assignments }
}

// Checks even the rules that no record would reach, so that a mistake in one shows at once.
fn check_measures(records: [Record], scheme: Scheme) {
  for rule in scheme.rules {
    for condition in rule.conditions {
      if records.find_where(record => not record.values.has(condition.measure)) is some(index) {
        fail BadRecord { index, flaw: :no_measure(condition.measure) }
      }
    }
  }
}

// The value is `floor` or more.
pub fn at_least(measure: Str, floor: Int) -> Condition {
  Condition { measure, criterion: :absolute(:at_least(floor)) }
}

// The value is `ceiling` or less.
pub fn at_most(measure: Str, ceiling: Int) -> Condition {
  Condition { measure, criterion: :absolute(:at_most(ceiling)) }
}
