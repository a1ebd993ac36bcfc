// Shows that only one cutoff is right for a group, whatever order the records are in, and whether
// or not there's one more with no known value. So the claims of `classify` leave no field open.
import ../cutoff { Cutoff, CutoffKey }
import ../grouping { Group }
import ../peerrank { Classification }
import ../record { Record }
import ../report { Cutoffs, come_from }
import ../scheme { Assignment, Condition, Rule, Scheme }
import ../definitions/assigning { can_decide_rules, follows_from }
import ../definitions/cutoffs {
  answers_lookup, belongs_in_listing, covers, is_classified, is_cutoff_of_key, is_cutoff_of_peers,
  may_borrow,
}
import ../definitions/records { adds_blank, is_in }
import ../definitions/schemes { always_borrows }
import ../definitions/standing { is_peer, is_taken, peers_of, qualifies }
import ../definitions/validity { applies, are_readable, is_valid }
import ./results { is_report, is_result }
import ./unique {
  cutoff_carries_over, pools_agree, readable_peers_can_rank, right_cutoffs_agree, widest_is_under,
}

pub proof fn reordered_results_agree(
  found: Classification,
  again: Classification,
  records: [Record],
  reordered: [Record],
  scheme: Scheme,
) {
  require is_permutation(records, reordered)
  require is_result(found, records, scheme), is_result(again, reordered, scheme)

  spec a = found.cutoffs
  spec b = again.cutoffs
  claim a.listed == b.listed and every key: CutoffKey { a.get(key) == b.get(key) }
  claim every i, record in records {
    every j, moved in reordered {
      if identical(record, moved) { found.assignments[i] == again.assignments[j] }
    }
  } by {
    assignments_agree(found.assignments[i], again.assignments[j], a, b, record, scheme)
  }

  reports_agree(a, b, records, reordered, scheme)
  prove every key: CutoffKey { a.get(key) == b.get(key) } by {
    reordered_lookups_agree(key, a.get(key), b.get(key), records, reordered, scheme)
  }
}

pub proof fn padded_results_agree(
  found: Classification,
  again: Classification,
  records: [Record],
  padded: [Record],
  scheme: Scheme,
) {
  require adds_blank(padded, records), always_borrows(scheme)
  require is_result(found, records, scheme), is_result(again, padded, scheme)

  spec a = found.cutoffs
  spec b = again.cutoffs
  claim every key: CutoffKey { a.get(key) == b.get(key) } by {
    padded_lookups_agree(key, a.get(key), b.get(key), records, padded, scheme)
  }
}

proof fn reports_agree(
  a: Cutoffs,
  b: Cutoffs,
  records: [Record],
  reordered: [Record],
  scheme: Scheme,
) {
  require is_permutation(records, reordered), is_valid(records, scheme.rules)
  require is_report(a, records, scheme), is_report(b, reordered, scheme)
  claim a.listed == b.listed

  prove every key, _ in b.listed { a.listed.has(key) } by {
    key_is_reported(key, b.listed[key], a, reordered, records, scheme)
  }

  prove every key, cutoff in a.listed { b.listed.get(key) == cutoff } by {
    key_is_reported(key, cutoff, b, records, reordered, scheme)
    lookups_agree(key, cutoff, b.listed[key], records, reordered, scheme)
  }
}

proof fn reordered_lookups_agree(
  key: CutoffKey,
  a: Cutoff?,
  b: Cutoff?,
  records: [Record],
  reordered: [Record],
  scheme: Scheme,
) {
  require is_permutation(records, reordered), is_valid(records, scheme.rules)
  require answers_lookup(key, a, records, scheme), answers_lookup(key, b, reordered, scheme)
  claim a == b

  borrowers_agree(key, records, reordered, scheme)
  if a is some(first) and b is some(second) {
    lookups_agree(key, first, second, records, reordered, scheme)
  }
}

proof fn padded_lookups_agree(
  key: CutoffKey,
  a: Cutoff?,
  b: Cutoff?,
  records: [Record],
  padded: [Record],
  scheme: Scheme,
) {
  require adds_blank(padded, records), always_borrows(scheme)
  require is_valid(records, scheme.rules), is_valid(padded, scheme.rules)
  require answers_lookup(key, a, records, scheme), answers_lookup(key, b, padded, scheme)
  claim a == b

  borrowers_agree(key, records, padded, scheme)
  if is_classified(key, padded, scheme) {
    condition = scheme.rules[key.rule].conditions[key.condition]
    if condition.criterion is :relative(_, grouping) {
      prove every record in padded {
        if is_in(record, key.group, grouping) { may_borrow(key, padded, scheme) }
      } by {
        prove applies(condition, padded, scheme.rules, key.rule)
        widest_is_under(
          record,
          key.group,
          peers_of(condition, padded, scheme.rules, key.rule),
          condition.measure,
          grouping,
        )
      }
    }
  }

  if a is some(first) and b is some(second) {
    lookups_agree(key, first, second, records, padded, scheme)
  }
}

pub proof fn assign_agrees(a: Cutoffs, b: Cutoffs, record: Record, scheme: Scheme) {
  require come_from(a, scheme),
    come_from(b, scheme),
    every key: CutoffKey { a.get(key) == b.get(key) }
  claim if scheme.assign(record, a) returns first { scheme.assign(record, b) == first }

  prove can_decide_rules(record, scheme, scheme.rules.size, a)
    == can_decide_rules(record, scheme, scheme.rules.size, b)
}

proof fn assignments_agree(
  first: Assignment,
  second: Assignment,
  a: Cutoffs,
  b: Cutoffs,
  record: Record,
  scheme: Scheme,
) {
  require every key: CutoffKey { a.get(key) == b.get(key) }
  require follows_from(first, record, scheme, a), follows_from(second, record, scheme, b)
  claim first == second
}

proof fn key_is_reported(
  key: CutoffKey,
  cutoff: Cutoff,
  report: Cutoffs,
  records: [Record],
  reordered: [Record],
  scheme: Scheme,
) {
  require is_permutation(records, reordered)
  require belongs_in_listing(key, cutoff, records, scheme), is_report(report, reordered, scheme)
  claim report.listed.has(key)

  rule = scheme.rules[key.rule]
  if rule.conditions[key.condition].criterion is :relative(_, grouping) {
    prove any record in reordered { is_in(record, key.group, grouping) }
    prove covers(report.listed, reordered, key.rule, rule.conditions)
  }
}

proof fn lookups_agree(
  key: CutoffKey,
  a: Cutoff,
  b: Cutoff,
  records: [Record],
  changed: [Record],
  scheme: Scheme,
) {
  require is_permutation(records, changed) or adds_blank(changed, records)
  require is_valid(records, scheme.rules)
  require is_cutoff_of_key(key, a, records, scheme), is_cutoff_of_key(key, b, changed, scheme)
  claim a == b

  condition = scheme.rules[key.rule].conditions[key.condition]
  readable_peers_can_rank(condition, records, scheme.rules, key.rule)
  peers_agree(condition, records, changed, scheme.rules, key.rule)
  right_cutoffs_agree(
    a,
    b,
    key.group,
    peers_of(condition, records, scheme.rules, key.rule),
    peers_of(condition, changed, scheme.rules, key.rule),
    condition,
  )
}

proof fn borrowers_agree(key: CutoffKey, records: [Record], changed: [Record], scheme: Scheme) {
  require is_permutation(records, changed) or adds_blank(changed, records)
  claim may_borrow(key, records, scheme) == may_borrow(key, changed, scheme)

  if scheme.rules.get(key.rule) is some(rule)
      and rule.conditions.get(key.condition) is some(condition)
      and condition.criterion is :relative(_, grouping)
      and key.group.size >= grouping.within.size {
    peers_agree(condition, records, changed, scheme.rules, key.rule)
    pools_agree(
      key.group[..grouping.within.size],
      peers_of(condition, records, scheme.rules, key.rule),
      peers_of(condition, changed, scheme.rules, key.rule),
      condition.measure,
      grouping,
    )
  }
}

pub proof fn reordering_is_valid(records: [Record], reordered: [Record], rules: [Rule]) {
  require is_permutation(records, reordered), is_valid(records, rules)
  claim is_valid(reordered, rules)

  prove every rule_index, rule in rules {
    every condition in rule.conditions { applies(condition, reordered, rules, rule_index) }
  } by {
    prove applies(condition, records, rules, rule_index)

    // The same records are taken, so the same negative values are excused.
    taken_agree(records, reordered, rules, rule_index)
    peers_agree(condition, records, reordered, rules, rule_index)
    prove are_readable(condition, reordered, rules, rule_index)
  }
}

proof fn peers_agree(
  condition: Condition,
  records: [Record],
  changed: [Record],
  rules: [Rule],
  rule_index: Size,
) {
  require is_permutation(records, changed) or adds_blank(changed, records)
  claim is_permutation(
    peers_of(condition, records, rules, rule_index),
    peers_of(condition, changed, rules, rule_index),
  )

  taken_agree(records, changed, rules, rule_index)

  // So both lists are filtered by the same test, which a blank record doesn't pass.
  same_taken_same_peers(condition, records, changed, rules, rule_index)
}

// If the earlier rules take the same records, the next has the same peers, and so takes the same
// too.
proof fn taken_agree(records: [Record], changed: [Record], rules: [Rule], count: Size) {
  require is_permutation(records, changed) or adds_blank(changed, records)
  claim batches_take_the_same(records, changed, rules, count)

  if 0 < count <= rules.size {
    taken_agree(records, changed, rules, count - 1)
    prove every record: Record {
      is_taken(record, records, rules, count) == is_taken(record, changed, rules, count)
    } by {
      prove every condition in rules[count - 1].conditions {
        qualifies(record, condition, peers_of(condition, records, rules, count - 1))
          == qualifies(record, condition, peers_of(condition, changed, rules, count - 1))
      } by {
        same_taken_same_peers(condition, records, changed, rules, count - 1)
        qualifiers_agree(
          record,
          condition,
          peers_of(condition, records, rules, count - 1),
          peers_of(condition, changed, rules, count - 1),
        )
      }
    }
  }
}

// The first `count` rules of one scheme take the same records, whichever of two batches is ranked.
spec fn batches_take_the_same(
  records: [Record],
  changed: [Record],
  rules: [Rule],
  count: Int,
) -> Bool {
  every record: Record {
    is_taken(record, records, rules, count) == is_taken(record, changed, rules, count)
  }
}

proof fn same_taken_same_peers(
  condition: Condition,
  records: [Record],
  changed: [Record],
  rules: [Rule],
  rule_index: Int,
) {
  require is_permutation(records, changed) or adds_blank(changed, records)
  require batches_take_the_same(records, changed, rules, rule_index)
  claim is_permutation(
    peers_of(condition, records, rules, rule_index),
    peers_of(condition, changed, rules, rule_index),
  )

  filter_same(
    changed,
    record => is_peer(record, condition, is_taken(record, records, rules, rule_index)),
    record => is_peer(record, condition, is_taken(record, changed, rules, rule_index)),
  )

  permutation_filter(
    records,
    changed,
    record => is_peer(record, condition, is_taken(record, records, rules, rule_index)),
  )
}

proof fn qualifiers_agree(record: Record, condition: Condition, peers: [Record], others: [Record]) {
  require is_permutation(peers, others)
  claim qualifies(record, condition, peers) == qualifies(record, condition, others)

  prove every group: Group {
    every cutoff: Cutoff {
      is_cutoff_of_peers(cutoff, group, peers, condition)
        == is_cutoff_of_peers(cutoff, group, others, condition)
    }
  } by {
    if is_cutoff_of_peers(cutoff, group, peers, condition) {
      cutoff_carries_over(cutoff, group, peers, others, condition)
    }

    // The same argument runs the other way.
    if is_cutoff_of_peers(cutoff, group, others, condition) {
      cutoff_carries_over(cutoff, group, others, peers, condition)
    }
  }
}
