// Shows that widening a group step by step ends too small just when its widest group is too small.
part of report

proof fn too_small_when_widest_is(
  by_group: Map<Group, Cutoff>,
  members: [Member],
  records: [Record],
  condition: Condition,
) {
  require condition.criterion is :relative(selection, grouping)
    and are_read_from(members, records, condition.measure, grouping)
    and every group, cutoff in by_group {
      is_cutoff_for(cutoff, group, members, selection, grouping)
    }

  require every member in members { by_group.has(member.group) }
  claim every at, record in records {
    agrees_with_widest(by_group[members[at].group], record, records, condition)
  }

  if condition.criterion is :relative(_, grouping) {
    prove every at, record in records {
      agrees_with_widest(by_group[members[at].group], record, records, condition)
    } by {
      widest_pool_size(at, members, records, condition.measure, grouping)
      wider_is_no_smaller(
        members,
        members[at].group[..grouping.within.size],
        by_group[members[at].group].compared_with,
      )
    }
  }
}

// The cutoff is too small just when the record's widest group is, and then it counts that group.
spec fn agrees_with_widest(
  cutoff: Cutoff,
  record: Record,
  records: [Record],
  condition: Condition,
) -> Bool {
  :relative(_, grouping) = condition.criterion else return false
  widest = widest_count(record, records, condition.measure, grouping)
  cutoff.is_too_small == (widest < grouping.min_size)
    and if cutoff.is_too_small { cutoff.peer_count == widest }
}

proof fn widest_pool_size(
  at: Int,
  members: [Member],
  records: [Record],
  measure: Text,
  grouping: Grouping,
) {
  require 0 <= at < records.size, are_read_from(members, records, measure, grouping)

  spec widest = members[at].group[..grouping.within.size]
  claim values_in(members, widest).size == widest_count(records[at], records, measure, grouping)

  // A group's labels start with those for `within`, so both sides count the same records.
  prove every index, other in records {
    widest.is_prefix_of(members[index].group) == shares_labels(other, records[at], grouping.within)
  }

  prove every n in 0..=records.size {
    values_in(members[..n], widest).size
      == widest_count(records[at], records[..n], measure, grouping)
  }
}

proof fn wider_is_no_smaller(members: [Member], wide: [Text], narrow: [Text]) {
  require wide.is_prefix_of(narrow)
  claim values_in(members, narrow).size <= values_in(members, wide).size

  if members.size > 0 {
    wider_is_no_smaller(members[..members.size - 1], wide, narrow)
  }
}

// Whichever group is looked up, `get` gives what's right for it.
pub proof fn lookup_is_right(cutoffs: Cutoffs, key: CutoffKey, records: [Record], scheme: Scheme) {
  require come_from(cutoffs, scheme), can_lend(cutoffs, records)
  require every listed, cutoff in cutoffs.listed { is_right(listed, cutoff, records, scheme) }
  require every index, rule in scheme.rules {
    covers(cutoffs.listed, records, index, rule.conditions)
  }

  claim is_right_lookup(key, cutoffs.get(key), records, scheme)

  if not cutoffs.listed.has(key)
      and condition_of(key, scheme) is some(condition)
      and condition.criterion is :relative(selection, grouping) {
    origin = cutoffs.origins[key.rule][key.condition]
    prove origin.condition == condition and is_ranked_from(origin, records)
    prove covers(cutoffs.listed, records, key.rule, scheme.rules[key.rule].conditions)
    prove not is_classified(key, records, scheme)
    if key.group.size == grouping.within.size + grouping.by.size {
      prove every members: List<Member> {
        if are_read_from(members, records, condition.measure, grouping)
            and are_wider(origin.wider, members, selection, grouping) {
          is_right_lookup(key, cutoffs.get(key), records, scheme)
        }
      } by {
        widest = key.group[..grouping.within.size]
        pool_size(key.group, members, records, condition.measure, grouping)
        pool_size(widest, members, records, condition.measure, grouping)
        prove values_in(members, key.group).size == 0
        prove is_borrowed(cutoffs.get(key), key.group, members, selection, grouping)
        if cutoffs.get(key) is some(cutoff) {
          wider_is_no_smaller(members, widest, cutoff.compared_with)
        }
      }
    }
  }
}

proof fn pool_size(
  group: [Text],
  members: [Member],
  records: [Record],
  measure: Text,
  grouping: Grouping,
) {
  require are_read_from(members, records, measure, grouping)
  claim values_in(members, group).size == count_under(group, records, measure, grouping)

  if records.size > 0 {
    last = records.size - 1
    pool_size(group, members[..last], records[..last], measure, grouping)
  }
}
