// What one record holds and lacks: its values, its groups and whether it's eligible. The last
// three words compare records.
import ../eligibility { Limit }
import ../grouping { Grouping }
import ../record { Record }
import ../scheme { Condition, Scheme }

// None if the value is unknown, or the record lacks the measure.
pub spec fn known_value(record: Record, measure: Text) -> Int? { try record.values.get(measure) }

// The group is the record's own, and not a wider one.
pub spec fn is_in(record: Record, group: [Text], grouping: Grouping) -> Bool {
  names = grouping.within + grouping.by
  group.size == names.size and every at, name in names { record.labels.get(name) == group[at] }
}

// The group is the record's own, or a wider one around it.
pub spec fn is_under(record: Record, group: [Text], grouping: Grouping) -> Bool {
  names = grouping.within + grouping.by
  group.size <= names.size and every at, label in group { record.labels.get(names[at]) == label }
}

// Of the labels that the grouping names, this is the first that the record lacks.
pub spec fn is_first_missing(name: Text, record: Record, grouping: Grouping) -> Bool {
  names = grouping.within + grouping.by
  not record.labels.has(name) and any at in 0..names.size {
    names[at] == name and every earlier in 0..at { record.labels.has(names[earlier]) }
  }
}

pub spec fn shares_labels(a: Record, b: Record, names: [Text]) -> Bool {
  every name in names { a.labels.get(name) == b.labels.get(name) }
}

pub spec fn is_eligible(record: Record, limits: [Limit]) -> Bool {
  every limit in limits { is_within(record, limit) }
}

// An unknown value is within no limit.
spec fn is_within(record: Record, limit: Limit) -> Bool {
  known_value(record, limit.measure) is some(value) and limit.threshold.admits(value)
}

// Going through the limits until one is missed needs no measure that the record lacks.
pub spec fn can_test_limits(record: Record, limits: [Limit]) -> Bool {
  every at, limit in limits {
    if reaches_limit(record, limits, at) { record.values.has(limit.measure) }
  }
}

// The record lacks this measure, and passes all the limits before one that needs it.
pub spec fn blocks_limits(measure: Text, record: Record, limits: [Limit]) -> Bool {
  not record.values.has(measure) and any at, limit in limits {
    limit.measure == measure and reaches_limit(record, limits, at)
  }
}

spec fn reaches_limit(record: Record, limits: [Limit], at: Int) -> Bool {
  every earlier, limit in limits {
    if earlier < at { is_within(record, limit) }
  }
}

pub spec fn has_measures(record: Record, limits: [Limit]) -> Bool {
  every limit in limits { record.values.has(limit.measure) }
}

// Of the measures that the limits name, this is the first that the record lacks.
pub spec fn is_first_lacking(measure: Text, record: Record, limits: [Limit]) -> Bool {
  not record.values.has(measure) and any at, limit in limits {
    limit.measure == measure
      and every earlier in 0..at { record.values.has(limits[earlier].measure) }
  }
}

// The records have equal values and are in the same groups, as far as the scheme looks.
pub spec fn are_alike(a: Record, b: Record, scheme: Scheme) -> Bool {
  every rule in scheme.rules {
    every condition in rule.conditions {
      known_value(a, condition.measure) == known_value(b, condition.measure)
        and if condition.criterion is :relative(selection, grouping) {
          (every limit in selection.eligibility {
            known_value(a, limit.measure) == known_value(b, limit.measure)
          })
            and every name in grouping.within + grouping.by {
              a.labels.get(name) == b.labels.get(name)
            }
        }
    }
  }
}

// The record is eligible, is in the rival's group, and has a value that's at least as good.
pub spec fn does_as_well(record: Record, rival: Record, condition: Condition) -> Bool {
  value = known_value(record, condition.measure) else return false
  other = known_value(rival, condition.measure) else return false
  match condition.criterion {
    :absolute(:at_least(_)) => value >= other
    :absolute(:at_most(_)) => value <= other
    :absolute(:nobody) => true
    :relative(selection, grouping) => {
      is_as_good = if selection.end is :top { value >= other } else { value <= other }
      is_as_good
        and is_eligible(record, selection.eligibility)
        and every name in grouping.within + grouping.by {
          record.labels.get(name) == rival.labels.get(name)
        }
    }
  }
}

// `padded` is the records and one more, whose values are all unknown.
pub spec fn adds_blank(padded: [Record], records: [Record]) -> Bool {
  blank = padded.last() else return false
  identical(padded, records + [blank]) and every _, value in blank.values { value is none }
}
