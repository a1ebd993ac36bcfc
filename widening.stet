// Gives each group a cutoff, which is borrowed from a wider group if its own is too small.
//
// `stops_widening` alone decides where borrowing ends. `wider_cutoffs` keeps a cutoff for each
// wider group where it does, and `nearest_wider` walks out to the first of those. Small groups and
// new ones both take that walk, so they can't disagree. It looks at the cutoffs that were kept, and
// doesn't count peers, because the peers' values aren't saved.
import ./cutoff { Cutoff, Selection, TooFewPeers, cutoff_of_values }
import ./grouping { Group, Grouping }
import ./peers { Member, Pools, pool_values }
import ./definitions/working {
  are_in_order, are_own_cutoffs, are_pooled, are_wider, has_to_be_refused, has_to_borrow,
  is_borrowed, is_cutoff_of_members, is_first_refused, is_whole, is_wider, stops_at, values_in,
}

// What one condition came to.
pub data GroupCutoffs {
  // For each member's group, in the order that the groups first appear.
  own: Map<Group, Cutoff> = Map(),
  // For the wider groups that a new group may borrow.
  wider: Map<Group, Cutoff> = Map(),
}

// Ranks the peers of each group that's compared, whether or not it'll be refused.
pub fn rank_groups(members: [Member], selection: Selection, grouping: Grouping) -> GroupCutoffs {
  proved require every member in members { is_whole(member.group, grouping) }
  claim are_own_cutoffs(result.own, members, selection, grouping)
  claim are_wider(result.wider, members, selection, grouping)

  pools = pool_values(members)
  wider = wider_cutoffs(members, pools, selection, grouping)
  own = own_cutoffs(members, pools, wider, selection, grouping)
  GroupCutoffs { own, wider }
}

// Widening stops at a group that has enough peers, or has no more labels to drop.
fn stops_widening(group: [Text], peer_count: Size, grouping: Grouping) -> Bool {
  peer_count >= grouping.min_size or group.size == grouping.within.size
}

// Returns a cutoff for each wider group that a small or a new group could end up borrowing. Many
// may borrow the same large one, which is only sorted here.
fn wider_cutoffs(
  members: [Member],
  pools: Pools,
  selection: Selection,
  grouping: Grouping,
) -> Map<Group, Cutoff> {
  proved require are_pooled(pools, members)
  claim are_wider(result, members, selection, grouping)

  var wider = Map<Group, Cutoff>()
  if grouping.min_size == 0 { return wider }
  for group, values in pools {
    invariant every done, cutoff in wider { is_wider(cutoff, done, members, selection, grouping) }
    invariant every done, _ in pools {
      _rest.has(done) or wider.has(done) or not stops_at(done, members, grouping)
    }

    prove values == values_in(members, group)
    may_lend = grouping.within.size <= group.size < grouping.within.size + grouping.by.size
    if may_lend and stops_widening(group, values.size, grouping) {
      wider[group] = cutoff_of_values(group, values, selection, grouping)
    }
  }

  wider
}

// Returns the cutoff of the narrowest group around this one where widening stops.
fn nearest_wider(
  group: Group,
  wider: Map<Group, Cutoff>,
  selection: Selection,
  grouping: Grouping,
) -> Cutoff {
  proved require is_whole(group, grouping), grouping.min_size > 0
  claim every members: List<Member> {
    if are_wider(wider, members, selection, grouping) and has_to_borrow(group, members, grouping) {
      is_cutoff_of_members(result, group, members, selection, grouping)
    }
  }

  for depth in reverse grouping.within.size..group.size + 1 {
    invariant every passed in depth..group.size + 1 { not wider.has(group[..passed]) }

    if wider.get(group[..depth]) is some(cutoff) { return cutoff }
  }

  // The widest group is only missing if it had no peer.
  cutoff_of_values(group[..grouping.within.size], [], selection, grouping)
}

fn own_cutoffs(
  members: [Member],
  pools: Pools,
  wider: Map<Group, Cutoff>,
  selection: Selection,
  grouping: Grouping,
) -> Map<Group, Cutoff> {
  proved require are_pooled(pools, members), are_wider(wider, members, selection, grouping)
  proved require every member in members { is_whole(member.group, grouping) }
  claim are_own_cutoffs(result, members, selection, grouping)

  var cutoffs = Map<Group, Cutoff>()
  for at, member in members {
    invariant every done in members[..at] { cutoffs.has(done.group) }
    invariant are_in_order(cutoffs.keys(), members)
    invariant every group, cutoff in cutoffs {
      is_cutoff_of_members(cutoff, group, members, selection, grouping)
    }

    if cutoffs.has(member.group) { continue }

    values = pools.get(member.group) else []
    cutoffs[member.group] = if stops_widening(member.group, values.size, grouping) {
      cutoff_of_values(member.group, values, selection, grouping)
    } else {
      nearest_wider(member.group, wider, selection, grouping)
    }
  }

  cutoffs
}

// Returns the cutoff for a group that had no member, or none if the grouping doesn't give it one.
pub fn borrow_cutoff(
  group: Group,
  wider: Map<Group, Cutoff>,
  selection: Selection,
  grouping: Grouping,
) -> Cutoff? {
  claim if not is_whole(group, grouping) { result is none }
  claim every members: List<Member> {
    if are_wider(wider, members, selection, grouping) and values_in(members, group).size == 0 {
      is_borrowed(result, group, members, selection, grouping)
    }
  }

  if grouping.min_size == 0 or group.size != grouping.within.size + grouping.by.size { return none }

  cutoff = nearest_wider(group, wider, selection, grouping)
  if is_refused(cutoff, grouping) { none } else { cutoff }
}

// Fails at the first of these groups that's refused.
pub fn refuse_small_groups(own: Map<Group, Cutoff>, measure: Text, grouping: Grouping)
    fails TooFewPeers {
  claim succeeds == every _, cutoff in own { not has_to_be_refused(cutoff, grouping) }
  claim if fails small { is_first_refused(small, own, measure, grouping) }

  spec var seen: [Group] = []
  for group, cutoff in own {
    // `seen` is the groups before this one, in order.
    invariant seen + _rest.keys() == own.keys()
    invariant every done in seen { own.has(done) and not _rest.has(done) }

    if is_refused(cutoff, grouping) {
      prove own.keys()[seen.size] == group and own.keys()[..seen.size] == seen
      fail TooFewPeers {
        measure,
        group,
        peer_count: cutoff.peer_count,
        min_size: grouping.min_size,
      }
    }

    spec seen = seen + [group]
  }
}

// Even the widest comparison was too small, and the grouping gives such a group no cutoff.
fn is_refused(cutoff: Cutoff, grouping: Grouping) -> Bool {
  cutoff.is_too_small and grouping.if_still_too_small is :refuse
}
