// Finds the cutoffs for a whole scheme.
import ./cutoff { CutoffKey, Cutoffs, TooFewPeers, cutoffs_by_group }
import ./peers { Member }
import ./record { BadRecord, Record }
import ./scheme { Condition, Scheme }

// This checks the records against every condition, even one that none of them would reach, so that
// a mistake in a rule shows at once.
pub fn find_cutoffs(records: [Record], scheme: Scheme) -> Cutoffs {
  var cutoffs: Cutoffs = Map()
  for rule_index, rule in scheme.rules {
    for index, condition in rule.conditions {
      members = read_members(records, condition)
      :relative(selection, grouping) = condition.criterion else continue
      for group, found in cutoffs_by_group(members, selection, grouping) {
        if found.is_too_small and grouping.if_still_too_small is :refuse {
          fail TooFewPeers {
            measure: condition.measure,
            group,
            peer_count: found.peer_count,
            min_size: grouping.min_size,
          }
        }

        cutoffs[CutoffKey { rule: rule_index, condition: index, group }] = found
      }
    }
  }

  cutoffs
}

fn read_members(records: [Record], condition: Condition) -> List<Member> {
  List.filled_by(records.size, index => {
    condition.read_member(records[index]) catch flaw { fail BadRecord { index, flaw } }
  })
}
