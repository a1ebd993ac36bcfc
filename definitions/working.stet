// What the members, pools and wider cutoffs that `classify` works with have to hold. Only the
// claims of its helpers use these words, and proofs/report.stet ties them to those in cutoffs.stet.
import ../cutoff { Cutoff, CutoffKey, Selection, TooFewPeers }
import ../grouping { Group, Grouping }
import ../peers { Member, Pools, Role }
import ../record { Record }
import ../scheme { Condition, Rule, Scheme }
import ./cutoffs { belongs_in_listing, is_cutoff_of_values }
import ./records { is_in, known_value }
import ./standing { is_peer, is_taken, values_under }

// Just the records that the first `count` rules take are marked.
pub spec fn are_marked(taken: [Bool], records: [Record], rules: [Rule], count: Int) -> Bool {
  taken.size == records.size
    and every at, record in records { taken[at] == is_taken(record, records, rules, count) }
}

pub spec fn are_grouped(members: [Member], records: [Record], grouping: Grouping) -> Bool {
  members.size == records.size
    and every index, record in records { is_in(record, members[index].group, grouping) }
}

// In every group, the members have just the peers' values.
pub spec fn stand_for(
  members: [Member],
  peers: [Record],
  measure: Text,
  grouping: Grouping,
) -> Bool {
  every group: Group {
    values_in(members, group) == values_under(group, peers, measure, grouping)
  }
}

// The values of the peers among a group's members, including those of its narrower groups.
pub spec fn values_in(members: [Member], group: [Text]) -> [Int] {
  members.filter_map(member => if group.is_prefix_of(member.group) {
    value_of(member.role)
  } else {
    none
  })
}

pub spec fn value_of(role: Role) -> Int? {
  if role is :peer(value) { value } else { none }
}

// Just a peer has that role, and it holds the record's own value.
pub spec fn is_role_of(role: Role, record: Record, condition: Condition, was_taken: Bool) -> Bool {
  value_of(role)
    == if is_peer(record, condition, was_taken) {
      known_value(record, condition.measure)
    } else {
      none
    }
}

pub spec fn pool_of(pools: Pools, group: [Text]) -> [Int] { pools.get(group) else [] }

pub spec fn are_pooled(pools: Pools, members: [Member]) -> Bool {
  every group: Group { pool_of(pools, group) == values_in(members, group) }
}

// This is `is_cutoff_of_peers` for members: the cutoff comes from the narrowest group around this
// one that's large enough, or else the widest.
pub spec fn is_cutoff_of_members(
  cutoff: Cutoff,
  group: [Text],
  members: [Member],
  selection: Selection,
  grouping: Grouping,
) -> Bool {
  used = cutoff.compared_with
  used.is_prefix_of(group)
    and used.size >= grouping.within.size
    and (not cutoff.is_too_small or used.size == grouping.within.size)
    and is_cutoff_of_values(cutoff, values_in(members, used), selection, grouping)
    and every depth in used.size + 1..group.size + 1 {
      values_in(members, group[..depth]).size < grouping.min_size
    }
}

// Just the members' groups have a cutoff, in the members' order, and each is the right one.
pub spec fn are_own_cutoffs(
  own: Map<Group, Cutoff>,
  members: [Member],
  selection: Selection,
  grouping: Grouping,
) -> Bool {
  (every member in members { own.has(member.group) })
    and are_in_order(own.keys(), members)
    and every group, cutoff in own {
      is_cutoff_of_members(cutoff, group, members, selection, grouping)
        and any member in members { member.group == group }
    }
}

// The groups are in the order that they first appear among the members.
pub spec fn are_in_order(groups: [Group], members: [Member]) -> Bool {
  every index, group in groups {
    any at, member in members {
      member.group == group
        and every earlier in members[..at] { groups[..index].has(earlier.group) }
    }
  }
}

// Each cutoff is right for its group, and a group has one if widening could stop there.
pub spec fn are_wider(
  wider: Map<Group, Cutoff>,
  members: [Member],
  selection: Selection,
  grouping: Grouping,
) -> Bool {
  (every group, cutoff in wider { is_wider(cutoff, group, members, selection, grouping) })
    and every group: Group {
      if stops_at(group, members, grouping) { wider.has(group) }
    }
}

pub spec fn is_wider(
  cutoff: Cutoff,
  group: [Text],
  members: [Member],
  selection: Selection,
  grouping: Grouping,
) -> Bool {
  cutoff.compared_with == group
    and (not cutoff.is_too_small or group.size == grouping.within.size)
    and is_cutoff_of_values(cutoff, values_in(members, group), selection, grouping)
}

// The group is a wider one that's large enough, or it's the widest and has some peer.
pub spec fn stops_at(group: [Text], members: [Member], grouping: Grouping) -> Bool {
  widest = grouping.within.size
  grouping.min_size > 0
    and widest <= group.size < widest + grouping.by.size
    and values_in(members, group).size >= if group.size == widest { 1 } else { grouping.min_size }
}

// The group has a label for each name in the grouping, so it isn't a wider one.
pub spec fn is_whole(group: [Text], grouping: Grouping) -> Bool {
  group.size == grouping.within.size + grouping.by.size
}

// The group has no peer, or has too few and can widen.
pub spec fn has_to_borrow(group: [Text], members: [Member], grouping: Grouping) -> Bool {
  count = values_in(members, group).size
  count == 0 or (count < grouping.min_size and group.size > grouping.within.size)
}

// A new group gets what any small group would, and none where `classify` would refuse one.
pub spec fn is_borrowed(
  found: Cutoff?,
  group: [Text],
  members: [Member],
  selection: Selection,
  grouping: Grouping,
) -> Bool {
  if grouping.min_size == 0 or group.size != grouping.within.size + grouping.by.size {
    return found is none
  }

  refuses = grouping.if_still_too_small is :refuse
  match found {
    none => refuses and values_in(members, group[..grouping.within.size]).size < grouping.min_size
    some(cutoff) => not (refuses and cutoff.is_too_small)
      and is_cutoff_of_members(cutoff, group, members, selection, grouping)
  }
}

pub spec fn has_to_be_refused(cutoff: Cutoff, grouping: Grouping) -> Bool {
  match grouping.if_still_too_small {
    :refuse => cutoff.is_too_small
    :admit_nobody | :compare_anyway => false
  }
}

// The failure describes the first of these groups that's refused.
pub spec fn is_first_refused(
  small: TooFewPeers,
  own: Map<Group, Cutoff>,
  measure: Text,
  grouping: Grouping,
) -> Bool {
  cutoff = own.get(small.group) else return false
  has_to_be_refused(cutoff, grouping)
    and (small.measure, small.min_size) == (measure, grouping.min_size)
    and small.peer_count == cutoff.peer_count
    and any at, group in own.keys() {
      group == small.group and every earlier in own.keys()[..at] {
        own.get(earlier) is some(kept) and not has_to_be_refused(kept, grouping)
      }
    }
}

// These are all of one condition's cutoffs that have to be listed, and no others.
pub spec fn are_ready_to_list(
  own: Map<Group, Cutoff>,
  records: [Record],
  scheme: Scheme,
  rule_index: Size,
  index: Size,
) -> Bool {
  rule = scheme.rules.get(rule_index) else return false
  condition = rule.conditions.get(index) else return false
  (every group, cutoff in own {
    belongs_in_listing(
      CutoffKey { rule: rule_index, condition: index, group },
      cutoff,
      records,
      scheme,
    )
  })
    and if condition.criterion is :relative(_, grouping) {
      every record in records {
        any group, _ in own { is_in(record, group, grouping) }
      }
    }
}

// The wider groups' cutoffs are all there, and come from the condition's peers.
pub spec fn are_wider_of_peers(
  wider: Map<Group, Cutoff>,
  condition: Condition,
  peers: [Record],
) -> Bool {
  opaque
  :relative(selection, grouping) = condition.criterion else return true
  any members: List<Member> {
    stand_for(members, peers, condition.measure, grouping)
      and are_wider(wider, members, selection, grouping)
  }
}
