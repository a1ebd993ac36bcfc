// Shows that only one cutoff is right for a group, whatever order the records are in, and whether
// or not there's one more with no known value. So the claims of `classify` leave no field open.
import /cutoff { Cutoff, CutoffKey, Selection, gives_places, is_cutoff_among, is_cutoff_for }
import /peers { Grouping, Member, is_in, is_under, values_in }
import /proved { adds_blank, always_borrows }
import /quota { Quota }
import /ranking { End, is_ranked }
import /record { Record, known_value }
import /report {
  Cutoffs, are_read_from, come_from, count_under, covers, is_classified, is_right, is_right_for,
  is_right_lookup, may_borrow,
}
import /scheme { Assignment, Scheme, can_decide_rules, follows_from }
import /validity { is_valid, widest_count }

pub proof fn reports_agree(
  a: Cutoffs,
  b: Cutoffs,
  records: [Record],
  reordered: [Record],
  scheme: Scheme,
) {
  require is_permutation(records, reordered), is_valid(records, scheme.rules)
  require is_report(a, records, scheme), is_report(b, reordered, scheme)
  claim a.listed == b.listed

  prove every key, _ in b.listed { a.listed.has(key) } by {
    key_is_reported(key, b.listed[key], a, reordered, records, scheme)
  }

  prove every key, cutoff in a.listed { b.listed.get(key) == cutoff } by {
    key_is_reported(key, cutoff, b, records, reordered, scheme)
    right_cutoffs_agree(key, cutoff, b.listed[key], records, reordered, scheme)
  }
}

pub proof fn reordered_lookups_agree(
  key: CutoffKey,
  a: Cutoff?,
  b: Cutoff?,
  records: [Record],
  reordered: [Record],
  scheme: Scheme,
) {
  require is_permutation(records, reordered), is_valid(records, scheme.rules)
  require is_right_lookup(key, a, records, scheme), is_right_lookup(key, b, reordered, scheme)
  claim a == b

  if a is some(first) and b is some(second) {
    right_cutoffs_agree(key, first, second, records, reordered, scheme)
  }
}

pub proof fn padded_lookups_agree(
  key: CutoffKey,
  a: Cutoff?,
  b: Cutoff?,
  records: [Record],
  padded: [Record],
  scheme: Scheme,
) {
  require adds_blank(padded, records), always_borrows(scheme)
  require is_valid(records, scheme.rules), is_valid(padded, scheme.rules)
  require is_right_lookup(key, a, records, scheme), is_right_lookup(key, b, padded, scheme)
  claim a == b

  if is_classified(key, padded, scheme) {
    condition = scheme.rules[key.rule].conditions[key.condition]
    if condition.criterion is :relative(_, grouping) {
      prove every record in padded {
        if is_in(record, key.group, grouping) { may_borrow(key, padded, scheme) }
      } by {
        widest_is_under(record, key.group, padded, condition.measure, grouping)
      }
    }
  }

  if a is some(first) and b is some(second) {
    right_cutoffs_agree(key, first, second, records, padded, scheme)
  }
}

// A group's labels start with those for `within`, so both sides count the same records.
proof fn widest_is_under(
  record: Record,
  group: [Text],
  records: [Record],
  measure: Text,
  grouping: Grouping,
) {
  require is_in(record, group, grouping)
  claim widest_count(record, records, measure, grouping)
    == count_under(group[..grouping.within.size], records, measure, grouping)
}

pub proof fn assign_agrees(a: Cutoffs, b: Cutoffs, record: Record, scheme: Scheme) {
  require come_from(a, scheme),
    come_from(b, scheme),
    every key: CutoffKey { a.get(key) == b.get(key) }
  claim if scheme.assign(record, a) returns first { scheme.assign(record, b) == first }

  prove can_decide_rules(record, scheme, scheme.rules.size, a)
    == can_decide_rules(record, scheme, scheme.rules.size, b)
}

pub proof fn assignments_agree(
  first: Assignment,
  second: Assignment,
  a: Cutoffs,
  b: Cutoffs,
  record: Record,
  scheme: Scheme,
) {
  require every key: CutoffKey { a.get(key) == b.get(key) }
  require follows_from(first, record, scheme, a), follows_from(second, record, scheme, b)
  claim first == second
}

spec fn is_report(cutoffs: Cutoffs, records: [Record], scheme: Scheme) -> Bool {
  (every key, cutoff in cutoffs.listed { is_right(key, cutoff, records, scheme) })
    and every index, rule in scheme.rules {
      covers(cutoffs.listed, records, index, rule.conditions)
    }
}

proof fn key_is_reported(
  key: CutoffKey,
  cutoff: Cutoff,
  report: Cutoffs,
  records: [Record],
  reordered: [Record],
  scheme: Scheme,
) {
  require is_permutation(records, reordered)
  require is_right(key, cutoff, records, scheme), is_report(report, reordered, scheme)
  claim report.listed.has(key)

  rule = scheme.rules[key.rule]
  if rule.conditions[key.condition].criterion is :relative(_, grouping) {
    prove any record in reordered { is_in(record, key.group, grouping) }
    prove covers(report.listed, reordered, key.rule, rule.conditions)
  }
}

proof fn right_cutoffs_agree(
  key: CutoffKey,
  a: Cutoff,
  b: Cutoff,
  records: [Record],
  changed: [Record],
  scheme: Scheme,
) {
  require is_permutation(records, changed) or adds_blank(changed, records)
  require is_valid(records, scheme.rules)
  require is_right_for(key, a, records, scheme), is_right_for(key, b, changed, scheme)
  claim a == b

  condition = scheme.rules[key.rule].conditions[key.condition]
  if condition.criterion is :relative(selection, grouping) {
    prove every members: List<Member> {
      every others: List<Member> {
        if are_read_from(members, records, condition.measure, grouping)
            and are_read_from(others, changed, condition.measure, grouping)
            and is_cutoff_for(a, key.group, members, selection, grouping)
            and is_cutoff_for(b, key.group, others, selection, grouping) {
          a == b
        }
      }
    } by {
      pools_agree(a.compared_with, members, others, records, changed, condition.measure, grouping)
      pools_agree(b.compared_with, members, others, records, changed, condition.measure, grouping)

      // The pools have the same sizes, so widening stops at the same one.
      prove a.compared_with == b.compared_with
      cutoffs_among_agree(
        a,
        b,
        values_in(members, a.compared_with),
        values_in(others, b.compared_with),
        selection,
        grouping,
      )
    }
  }
}

proof fn pools_agree(
  group: [Text],
  members: [Member],
  others: [Member],
  records: [Record],
  changed: [Record],
  measure: Text,
  grouping: Grouping,
) {
  require is_permutation(records, changed) or adds_blank(changed, records)
  require are_read_from(members, records, measure, grouping)
  require are_read_from(others, changed, measure, grouping)
  claim is_permutation(values_in(members, group), values_in(others, group))

  prove every value in values_in(members, group) + values_in(others, group) {
    values_in(members, group).count_of(value) == values_in(others, group).count_of(value)
  } by {
    count_in_pool(value, group, members, records, measure, grouping)
    count_in_pool(value, group, others, changed, measure, grouping)
  }
}

proof fn count_in_pool(
  value: Int,
  group: [Text],
  members: [Member],
  records: [Record],
  measure: Text,
  grouping: Grouping,
) {
  require are_read_from(members, records, measure, grouping)
  claim values_in(members, group).count_of(value) == records.count(
    record => known_value(record, measure) == value and is_under(record, group, grouping)
  )

  if records.size > 0 {
    last = records.size - 1
    count_in_pool(value, group, members[..last], records[..last], measure, grouping)
  }
}

proof fn cutoffs_among_agree(
  a: Cutoff,
  b: Cutoff,
  values: [Int],
  others: [Int],
  selection: Selection,
  grouping: Grouping,
) {
  require is_permutation(values, others), can_count(values, selection.quota)
  require is_cutoff_among(a, values, selection, grouping)
  require is_cutoff_among(b, others, selection, grouping)
  require a.compared_with == b.compared_with
  claim a == b

  prove every first: List<Int> {
    every second: List<Int> {
      if is_permutation(first, values)
          and is_ranked(first, selection.end)
          and gives_places(a.places, first, selection)
          and is_permutation(second, others)
          and is_ranked(second, selection.end)
          and gives_places(b.places, second, selection) {
        a.places == b.places
      }
    }
  } by {
    rankings_agree(first, second, selection.end)
    places_agree(a.places, b.places, first, selection)
  }

  // Both admit the same peers, and both end at one of them.
  prove a.threshold == b.threshold
}

proof fn rankings_agree(a: [Int], b: [Int], end: End) {
  require is_permutation(a, b), is_ranked(a, end), is_ranked(b, end)
  claim a == b

  permutation_sorted(a, b, (x, y) => if end is :top { x > y } else { x < y })
}

// With a negative value, a running total could reach the same share at two places.
spec fn can_count(values: [Int], quota: Quota) -> Bool {
  quota is not :share(_, _) or every value in values { value >= 0 }
}

proof fn places_agree(a: Int, b: Int, ranked: [Int], selection: Selection) {
  require gives_places(a, ranked, selection), gives_places(b, ranked, selection)
  require can_count(ranked, selection.quota)
  claim a == b
}
