// Shows that the peers give a group only one right cutoff, whatever order they're in.
import ../cutoff { Cutoff, Selection }
import ../grouping { Group, Grouping }
import ../quota { Quota }
import ../ranking { End }
import ../record { Record }
import ../scheme { Condition, Rule, Scheme }
import ../definitions/cutoffs { is_cutoff_of_peers, is_cutoff_of_values }
import ../definitions/places { gives_places, is_ranked }
import ../definitions/records { is_in, is_under, known_value }
import ../definitions/standing { peers_of, values_under }
import ../definitions/validity { are_readable, widest_count }

pub proof fn right_cutoffs_agree(
  a: Cutoff,
  b: Cutoff,
  group: [Text],
  peers: [Record],
  others: [Record],
  condition: Condition,
) {
  require is_permutation(peers, others), can_rank(peers, condition)
  require is_cutoff_of_peers(a, group, peers, condition),
    is_cutoff_of_peers(b, group, others, condition)
  claim a == b

  if condition.criterion is :relative(selection, grouping) {
    pools_agree(a.compared_with, peers, others, condition.measure, grouping)
    pools_agree(b.compared_with, peers, others, condition.measure, grouping)

    // The pools have the same sizes, so widening stops at the same one.
    prove a.compared_with == b.compared_with
    cutoffs_of_values_agree(
      a,
      b,
      values_under(a.compared_with, peers, condition.measure, grouping),
      values_under(b.compared_with, others, condition.measure, grouping),
      selection,
      grouping,
    )
  }
}

pub proof fn cutoff_carries_over(
  cutoff: Cutoff,
  group: [Text],
  peers: [Record],
  others: [Record],
  condition: Condition,
) {
  require is_permutation(peers, others), is_cutoff_of_peers(cutoff, group, peers, condition)
  claim is_cutoff_of_peers(cutoff, group, others, condition)

  if condition.criterion is :relative(selection, grouping) {
    prove every depth in 0..group.size + 1 {
      values_under(group[..depth], peers, condition.measure, grouping).size
        == values_under(group[..depth], others, condition.measure, grouping).size
    } by {
      pools_agree(group[..depth], peers, others, condition.measure, grouping)
    }

    cutoff_of_values_carries_over(
      cutoff,
      values_under(cutoff.compared_with, peers, condition.measure, grouping),
      values_under(cutoff.compared_with, others, condition.measure, grouping),
      selection,
      grouping,
    )
  }
}

proof fn cutoff_of_values_carries_over(
  cutoff: Cutoff,
  values: [Int],
  others: [Int],
  selection: Selection,
  grouping: Grouping,
) {
  require is_permutation(values, others), is_cutoff_of_values(cutoff, values, selection, grouping)
  claim is_cutoff_of_values(cutoff, others, selection, grouping)
}

pub proof fn pools_agree(
  group: [Text],
  peers: [Record],
  others: [Record],
  measure: Text,
  grouping: Grouping,
) {
  require is_permutation(peers, others)

  spec values = values_under(group, peers, measure, grouping)
  spec other_values = values_under(group, others, measure, grouping)
  claim is_permutation(values, other_values)

  prove every value in values + other_values {
    values.count_of(value) == other_values.count_of(value)
  } by {
    // Both counts are counts of records, which don't depend on their order.
    count_in_pool(value, group, peers, measure, grouping)
    count_in_pool(value, group, others, measure, grouping)
  }
}

proof fn count_in_pool(
  value: Int,
  group: [Text],
  peers: [Record],
  measure: Text,
  grouping: Grouping,
) {
  claim values_under(group, peers, measure, grouping).count_of(value)
    == peers.count(peer => known_value(peer, measure) == value and is_under(peer, group, grouping))

  if peers.size > 0 {
    count_in_pool(value, group, peers[..peers.size - 1], measure, grouping)
  }
}

// A group's labels start with those for `within`, so both sides count the same records.
pub proof fn widest_is_under(
  record: Record,
  group: [Text],
  peers: [Record],
  measure: Text,
  grouping: Grouping,
) {
  require is_in(record, group, grouping)
  claim widest_count(record, peers, measure, grouping)
    == values_under(group[..grouping.within.size], peers, measure, grouping).size

  if peers.size > 0 {
    widest_is_under(record, group, peers[..peers.size - 1], measure, grouping)
  }
}

// For every condition, a record and its group name the same widest comparison.
pub proof fn widest_groups_agree(record: Record, records: [Record], scheme: Scheme) {
  claim every rule_index, rule in scheme.rules {
    every condition in rule.conditions {
      every group: Group {
        if condition.criterion is :relative(_, grouping) and is_in(record, group, grouping) {
          peers = peers_of(condition, records, scheme.rules, rule_index)
          widest_count(record, peers, condition.measure, grouping)
            == values_under(group[..grouping.within.size], peers, condition.measure, grouping).size
        }
      }
    }
  } by {
    if condition.criterion is :relative(_, grouping) {
      peers = peers_of(condition, records, scheme.rules, rule_index)
      widest_is_under(record, group, peers, condition.measure, grouping)
    }
  }
}

pub proof fn readable_peers_can_rank(
  condition: Condition,
  records: [Record],
  rules: [Rule],
  rule_index: Int,
) {
  require are_readable(condition, records, rules, rule_index)
  claim can_rank(peers_of(condition, records, rules, rule_index), condition)
}

// No peer has a negative value where a share is taken.
spec fn can_rank(peers: [Record], condition: Condition) -> Bool {
  if condition.criterion is :relative(selection, _) and selection.quota is :share(_, _) {
    every peer in peers { (known_value(peer, condition.measure) else 0) >= 0 }
  }
}

proof fn cutoffs_of_values_agree(
  a: Cutoff,
  b: Cutoff,
  values: [Int],
  others: [Int],
  selection: Selection,
  grouping: Grouping,
) {
  require is_permutation(values, others), can_count(values, selection.quota)
  require is_cutoff_of_values(a, values, selection, grouping)
  require is_cutoff_of_values(b, others, selection, grouping)
  require a.compared_with == b.compared_with
  claim a == b

  prove every first: List<Int> {
    every second: List<Int> {
      if is_permutation(first, values)
          and is_ranked(first, selection.end)
          and gives_places(a.places, first, selection)
          and is_permutation(second, others)
          and is_ranked(second, selection.end)
          and gives_places(b.places, second, selection) {
        a.places == b.places
      }
    }
  } by {
    rankings_agree(first, second, selection.end)
    places_agree(a.places, b.places, first, selection)
  }

  // Both admit the same peers, and both end at one of them.
  prove a.threshold == b.threshold
}

proof fn rankings_agree(a: [Int], b: [Int], end: End) {
  require is_permutation(a, b), is_ranked(a, end), is_ranked(b, end)
  claim a == b

  permutation_sorted(a, b, (x, y) => if end is :top { x > y } else { x < y })
}

// With a negative value, a running total could reach the same share at two places.
spec fn can_count(values: [Int], quota: Quota) -> Bool {
  quota is not :share(_, _) or every value in values { value >= 0 }
}

proof fn places_agree(a: Int, b: Int, ranked: [Int], selection: Selection) {
  require gives_places(a, ranked, selection), gives_places(b, ranked, selection)
  require can_count(ranked, selection.quota)
  claim a == b
}
