// Says which input `classify` has to accept, and what it reports of the rest. This is only for
// claims, and is stated on the caller's own records, with none of the code that it judges.
import ./cutoff { TooFewPeers }
import ./peers { Grouping, is_first_missing, is_in }
import ./record { BadRecord, Flaw, Record, known_value }
import ./scheme { Condition, Rule }

// Every condition of every rule can be applied to these records.
pub spec fn is_valid(records: [Record], rules: [Rule]) -> Bool {
  every rule in rules { all_apply(records, rule.conditions) }
}

pub spec fn all_apply(records: [Record], conditions: [Condition]) -> Bool {
  every condition in conditions {
    are_readable(records, condition) and have_enough_peers(records, condition)
  }
}

pub spec fn are_readable(records: [Record], condition: Condition) -> Bool {
  every record in records { is_readable(record, condition) }
}

pub spec fn is_readable(record: Record, condition: Condition) -> Bool {
  record.values.has(condition.measure)
    and not is_negative_share(record, condition)
    and if condition.criterion is :relative(_, grouping) {
      every name in grouping.within + grouping.by { record.labels.has(name) }
    }
}

spec fn is_negative_share(record: Record, condition: Condition) -> Bool {
  condition.criterion is :relative(selection, _)
    and selection.quota is :share(_, _)
    and known_value(record, condition.measure) is some(value)
    and value < 0
}

pub spec fn have_enough_peers(records: [Record], condition: Condition) -> Bool {
  every record in records { not lacks_peers(record, records, condition) }
}

pub spec fn lacks_peers(record: Record, records: [Record], condition: Condition) -> Bool {
  condition.criterion is :relative(_, grouping)
    and grouping.if_still_too_small is :refuse
    and widest_count(record, records, condition.measure, grouping) < grouping.min_size
}

// How many known values share all of the record's labels that are never dropped.
pub spec fn widest_count(
  record: Record,
  records: [Record],
  measure: Text,
  grouping: Grouping,
) -> Int {
  records.count(
    other => known_value(other, measure) is not none
      and shares_labels(other, record, grouping.within)
  )
}

pub spec fn shares_labels(a: Record, b: Record, names: [Text]) -> Bool {
  every name in names { a.labels.get(name) == b.labels.get(name) }
}

// The failure is about the earliest condition that can't be applied.
pub spec fn is_first_bad_record(bad: BadRecord, records: [Record], rules: [Rule]) -> Bool {
  any rule_index, rule in rules {
    is_valid(records, rules[..rule_index]) and any index, condition in rule.conditions {
      all_apply(records, rule.conditions[..index]) and is_first_unreadable(bad, records, condition)
    }
  }
}

pub spec fn is_first_unreadable(bad: BadRecord, records: [Record], condition: Condition) -> Bool {
  bad.index < records.size
    and are_readable(records[..bad.index], condition)
    and is_first_flaw(bad.flaw, records[bad.index], condition)
}

pub spec fn is_first_flaw(flaw: Flaw, record: Record, condition: Condition) -> Bool {
  if not record.values.has(condition.measure) {
    flaw is :no_measure(measure) and measure == condition.measure
  } else if is_negative_share(record, condition) {
    flaw is :negative_share(measure) and measure == condition.measure
  } else {
    flaw is :no_label(name)
      and condition.criterion is :relative(_, grouping)
      and is_first_missing(name, record, grouping)
  }
}

// The failure is about the earliest condition that can't be applied, which found no flawed record.
pub spec fn is_first_small_group(small: TooFewPeers, records: [Record], rules: [Rule]) -> Bool {
  any rule_index, rule in rules {
    is_valid(records, rules[..rule_index]) and any index, condition in rule.conditions {
      all_apply(records, rule.conditions[..index])
        and are_readable(records, condition)
        and is_first_too_small(small, records, condition)
    }
  }
}

pub spec fn is_first_too_small(
  small: TooFewPeers,
  records: [Record],
  condition: Condition,
) -> Bool {
  :relative(_, grouping) = condition.criterion else return false
  small.measure == condition.measure
    and small.min_size == grouping.min_size
    and any at, record in records {
      lacks_peers(record, records, condition)
        and (every earlier in records[..at] { not lacks_peers(earlier, records, condition) })
        and is_in(record, small.group, grouping)
        and small.peer_count == widest_count(record, records, condition.measure, grouping)
    }
}
