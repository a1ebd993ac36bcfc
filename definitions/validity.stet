// Which input `classify` has to accept, and what it reports of the rest. It's stated on the
// caller's own records, with none of the code that it judges.
import ../cutoff { TooFewPeers }
import ../grouping { Grouping }
import ../record { BadRecord, Flaw, Record }
import ../scheme { Condition, Rule }
import ./records {
  has_measures, is_first_lacking, is_first_missing, is_in, known_value, shares_labels,
}
import ./standing { is_peer, is_taken, peers_of }

// Every condition of every rule can be applied to these records.
pub spec fn is_valid(records: [Record], rules: [Rule]) -> Bool {
  is_valid_before(records, rules, rules.size)
}

pub spec fn is_valid_before(records: [Record], rules: [Rule], count: Int) -> Bool {
  every rule_index, rule in rules {
    if rule_index < count { all_apply(rule.conditions, records, rules, rule_index) }
  }
}

pub spec fn all_apply(
  conditions: [Condition],
  records: [Record],
  rules: [Rule],
  rule_index: Int,
) -> Bool {
  every condition in conditions { applies(condition, records, rules, rule_index) }
}

pub spec fn applies(
  condition: Condition,
  records: [Record],
  rules: [Rule],
  rule_index: Int,
) -> Bool {
  opaque
  are_readable(condition, records, rules, rule_index)
    and have_enough_peers(records, peers_of(condition, records, rules, rule_index), condition)
}

pub spec fn are_readable(
  condition: Condition,
  records: [Record],
  rules: [Rule],
  rule_index: Int,
) -> Bool {
  every record in records {
    is_readable(record, condition, is_taken(record, records, rules, rule_index))
  }
}

// Only the sign depends on whether the record is a peer.
pub spec fn is_readable(record: Record, condition: Condition, was_taken: Bool) -> Bool {
  record.values.has(condition.measure)
    and not is_negative_share(record, condition, was_taken)
    and if condition.criterion is :relative(selection, grouping) {
      has_measures(record, selection.eligibility)
        and every name in grouping.within + grouping.by { record.labels.has(name) }
    }
}

spec fn is_negative_share(record: Record, condition: Condition, was_taken: Bool) -> Bool {
  condition.criterion is :relative(selection, _)
    and selection.quota is :share(_, _)
    and is_peer(record, condition, was_taken)
    and known_value(record, condition.measure) is some(value)
    and value < 0
}

pub spec fn have_enough_peers(records: [Record], peers: [Record], condition: Condition) -> Bool {
  every record in records { not lacks_peers(record, peers, condition) }
}

pub spec fn lacks_peers(record: Record, peers: [Record], condition: Condition) -> Bool {
  condition.criterion is :relative(_, grouping)
    and grouping.if_still_too_small is :refuse
    and widest_count(record, peers, condition.measure, grouping) < grouping.min_size
}

// How many of the peers share all of the record's labels that are never dropped.
pub spec fn widest_count(
  record: Record,
  peers: [Record],
  measure: Text,
  grouping: Grouping,
) -> Int {
  peers.count(
    other => known_value(other, measure) is not none
      and shares_labels(other, record, grouping.within)
  )
}

// The failure is about the earliest condition that can't be applied.
pub spec fn is_first_bad_record(bad: BadRecord, records: [Record], rules: [Rule]) -> Bool {
  any rule_index, rule in rules {
    is_valid_before(records, rules, rule_index) and any index, condition in rule.conditions {
      all_apply(rule.conditions[..index], records, rules, rule_index)
        and is_first_unreadable(bad, condition, records, rules, rule_index)
    }
  }
}

pub spec fn is_first_unreadable(
  bad: BadRecord,
  condition: Condition,
  records: [Record],
  rules: [Rule],
  rule_index: Int,
) -> Bool {
  opaque
  flawed = records.get(bad.index) else return false
  is_first_flaw(bad.flaw, flawed, condition, is_taken(flawed, records, rules, rule_index))
    and every record in records[..bad.index] {
      is_readable(record, condition, is_taken(record, records, rules, rule_index))
    }
}

pub spec fn is_first_flaw(
  flaw: Flaw,
  record: Record,
  condition: Condition,
  was_taken: Bool,
) -> Bool {
  if not record.values.has(condition.measure) {
    return flaw is :no_measure(measure) and measure == condition.measure
  }

  :relative(selection, grouping) = condition.criterion else return false
  if not has_measures(record, selection.eligibility) {
    flaw is :no_measure(measure) and is_first_lacking(measure, record, selection.eligibility)
  } else if is_negative_share(record, condition, was_taken) {
    flaw is :negative_share(measure) and measure == condition.measure
  } else {
    flaw is :no_label(name) and is_first_missing(name, record, grouping)
  }
}

// The failure is about the earliest condition that can't be applied, which found no flawed record.
pub spec fn is_first_small_group(small: TooFewPeers, records: [Record], rules: [Rule]) -> Bool {
  any rule_index, rule in rules {
    is_valid_before(records, rules, rule_index) and any index, condition in rule.conditions {
      all_apply(rule.conditions[..index], records, rules, rule_index)
        and are_readable(condition, records, rules, rule_index)
        and is_first_too_small(
          small,
          records,
          peers_of(condition, records, rules, rule_index),
          condition,
        )
    }
  }
}

pub spec fn is_first_too_small(
  small: TooFewPeers,
  records: [Record],
  peers: [Record],
  condition: Condition,
) -> Bool {
  opaque
  :relative(_, grouping) = condition.criterion else return false
  small.measure == condition.measure
    and small.min_size == grouping.min_size
    and any at, record in records {
      lacks_peers(record, peers, condition)
        and (every earlier in records[..at] { not lacks_peers(earlier, peers, condition) })
        and is_in(record, small.group, grouping)
        and small.peer_count == widest_count(record, peers, condition.measure, grouping)
    }
}
