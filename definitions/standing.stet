// Who a condition's peers are, and which records the rules take. It's stated on the caller's own
// records, with none of the code that it judges.
import ../cutoff { Cutoff }
import ../grouping { Group, Grouping }
import ../record { Record }
import ../scheme { Condition, Rule }
import ./cutoffs { is_cutoff_of_peers }
import ./records { is_eligible, is_in, is_under, known_value }

pub spec fn is_peer(record: Record, condition: Condition, was_taken: Bool) -> Bool {
  :relative(selection, _) = condition.criterion else return false
  known_value(record, condition.measure) is not none
    and is_eligible(record, selection.eligibility)
    and not (selection.only_remaining and was_taken)
}

// The peers, in all groups, for a condition of the rule at this index.
pub spec fn peers_of(
  condition: Condition,
  records: [Record],
  rules: [Rule],
  rule_index: Int,
) -> [Record] {
  opaque

  decreases (max(rule_index, 0), 1)

  records.filter(record => is_peer(record, condition, is_taken(record, records, rules, rule_index)))
}

// One of the first `count` rules takes the record.
pub spec fn is_taken(record: Record, records: [Record], rules: [Rule], count: Int) -> Bool {
  opaque

  decreases (max(count, 0), 0)

  if not 0 < count <= rules.size { return false }
  is_taken(record, records, rules, count - 1) or every condition in rules[count - 1].conditions {
    qualifies(record, condition, peers_of(condition, records, rules, count - 1))
  }
}

// A record that reaches the condition passes it, when these are its peers.
pub spec fn qualifies(record: Record, condition: Condition, peers: [Record]) -> Bool {
  opaque
  value = known_value(record, condition.measure) else return false
  match condition.criterion {
    :absolute(threshold) => threshold.admits(value)
    :relative(selection, grouping) => is_eligible(record, selection.eligibility)
      and any group: Group {
        is_in(record, group, grouping) and any cutoff: Cutoff {
          is_cutoff_of_peers(cutoff, group, peers, condition) and cutoff.threshold.admits(value)
        }
      }
  }
}

// The values of the peers in a group, including those of its narrower groups.
pub spec fn values_under(
  group: [Text],
  peers: [Record],
  measure: Text,
  grouping: Grouping,
) -> [Int] {
  peers.filter_map(peer => if is_under(peer, group, grouping) {
    known_value(peer, measure)
  } else {
    none
  })
}
