// Finds the cutoffs for a whole scheme.
import ./cutoff { Cutoff, CutoffKey, Cutoffs, TooFewPeers, cutoffs_by_group, is_cutoff_for }
import ./peers { Grouping, Member, is_in }
import ./record { BadRecord, Record, known_value }
import ./scheme { Condition, Scheme }

// This checks the records against every condition, even one that none of them would reach, so that
// a mistake in a rule shows at once.
pub fn find_cutoffs(records: [Record], scheme: Scheme) -> Cutoffs {
  claim if succeeds {
    every key, cutoff in result { is_right(key, cutoff, records, scheme) }
  }

  claim if succeeds {
    every rule_index, rule in scheme.rules { covers(result, records, rule_index, rule.conditions) }
  }

  var cutoffs: Cutoffs = Map()
  for rule_index, rule in scheme.rules {
    for index, condition in rule.conditions {
      invariant every done in 0..rule_index {
        covers(cutoffs, records, done, scheme.rules[done].conditions)
      }

      invariant covers(cutoffs, records, rule_index, rule.conditions[..index])

      members = read_members(records, condition)
      :relative(selection, grouping) = condition.criterion else continue
      by_group = cutoffs_by_group(members, selection, grouping)
      spec before = cutoffs
      for group, found in by_group {
        invariant every key, _ in before { cutoffs.has(key) }
        invariant every done, _ in by_group {
          _rest.has(done)
            or cutoffs.has(CutoffKey { rule: rule_index, condition: index, group: done })
        }

        if found.is_too_small and grouping.if_still_too_small is :refuse {
          fail TooFewPeers {
            measure: condition.measure,
            group,
            peer_count: found.peer_count,
            min_size: grouping.min_size,
          }
        }

        cutoffs[CutoffKey { rule: rule_index, condition: index, group }] = found
      }
    }
  }

  cutoffs
}

fn read_members(records: [Record], condition: Condition) -> List<Member> {
  claim if succeeds and condition.criterion is :relative(_, grouping) {
    are_read_from(result, records, condition.measure, grouping)
  }

  List.filled_by(records.size, index => {
    condition.read_member(records[index]) catch flaw { fail BadRecord { index, flaw } }
  })
}

// The key names a relative condition, and the cutoff is what that comes to for the key's group.
pub spec fn is_right(key: CutoffKey, cutoff: Cutoff, records: [Record], scheme: Scheme) -> Bool {
  rule = scheme.rules.get(key.rule) else return false
  condition = rule.conditions.get(key.condition) else return false
  :relative(selection, grouping) = condition.criterion else return false
  any members: List<Member> {
    are_read_from(members, records, condition.measure, grouping)
      and is_cutoff_for(cutoff, key.group, members, selection, grouping)
  }
}

// Each relative condition among these has a cutoff for every record's group.
pub spec fn covers(
  cutoffs: Cutoffs,
  records: [Record],
  rule_index: Int,
  conditions: [Condition],
) -> Bool {
  every index, condition in conditions {
    if condition.criterion is :relative(_, grouping) {
      every record in records {
        any key, _ in cutoffs {
          key.rule == rule_index and key.condition == index and is_in(record, key.group, grouping)
        }
      }
    }
  }
}

spec fn are_read_from(
  members: [Member],
  records: [Record],
  measure: Text,
  grouping: Grouping,
) -> Bool {
  members.size == records.size and every index, record in records {
    members[index].value == known_value(record, measure)
      and is_in(record, members[index].group, grouping)
  }
}
