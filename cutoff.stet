// Turns a relative test into a concrete cutoff for each group.
import json { Json }
import ./eligibility { Limit }
import ./peers { Group, Grouping, Member, Pools }
import ./quota { Quota, count_places }
import ./ranking { End, Ties, rank, threshold_for }
import ./step { Step, round_among }
import ./threshold { Threshold }
import ./definitions/cutoffs { is_cutoff_of_values }
import ./definitions/working {
  are_in_order, are_pooled, are_wider, is_borrowed, is_cutoff_of_members, is_wider, stops_at,
  values_in,
}

// Who counts as a peer for a relative test, which of those peers it takes, and how round its
// cutoffs are.
pub data Selection {
  end: End,
  quota: Quota,
  ties: Ties,
  // A record is only a peer if it passes all of these.
  eligibility: List<Limit> = [],
  // Whether the records that an earlier rule took are left out.
  only_remaining: Bool = false,
  // Each cutoff is rounded to a multiple of this, where that isn't zero and admits no other peer.
  step: Step = 1,
}

// A selection that leaves nobody out and has no step is written as it was before those existed.
pub Selection is Json { omits_defaults = true }

// A bottom share takes the peers that sold nothing, even when a total of zero leaves nothing to
// share.
fn Selection.takes_zeros(self) -> Bool {
  @end is :bottom and @quota is :share(fraction, _) and fraction.part > 0
}

// What a relative test came to for one group. Only `threshold` is needed to apply it, and the
// other fields explain it.
pub data Cutoff is Json {
  threshold: Threshold,
  // The group whose values were ranked, which is a wider one if this group was too small.
  compared_with: Group,
  // Whether even that one was too small, so that the grouping's last resort applied.
  is_too_small: Bool,
  // How many records were ranked. Only peers are.
  peer_count: Size,
  // How many of them the quota took. A tie can make the threshold admit more or fewer.
  places: Size,
}

Cutoff is Shown {
  fn text(self) -> Text {
    group: Text = if @compared_with.is_empty() { "all" } else { "{@compared_with}" }
    caveat = if @is_too_small { ", which is too few" } else { "" }
    "{@threshold}, for {@places.with_noun("place", "places")} "
      + "among {@peer_count.with_noun("peer", "peers")} in {group}{caveat}"
  }
}

// Names a cutoff by the indexes of its rule and of its condition in that rule, and by its group.
pub data CutoffKey { rule: Size, condition: Size, group: Group }
pub type Listing = Map<CutoffKey, Cutoff>

// Even the widest comparison for `group` has too few peers, and its grouping says to refuse.
pub data TooFewPeers { measure: Text, group: Group, peer_count: Size, min_size: Size }

TooFewPeers is Shown {
  fn text(self) -> Text {
    "the widest comparison for {@group} has {@peer_count.with_noun("peer", "peers")} "
      + "for {@measure}, and min_size is {@min_size}"
  }
}

// Returns a cutoff for each member's group, in the order that the groups first appear.
pub fn cutoffs_by_group(
  members: [Member],
  pools: Pools,
  wider: Map<Group, Cutoff>,
  selection: Selection,
  grouping: Grouping,
) -> Map<Group, Cutoff> {
  proved require are_pooled(pools, members), are_wider(wider, members, selection, grouping)
  claim every member in members { result.has(member.group) }
  claim every group, _ in result {
    any member in members { member.group == group }
  }

  claim every group, cutoff in result {
    is_cutoff_of_members(cutoff, group, members, selection, grouping)
  }

  claim are_in_order(result.keys(), members)

  var cutoffs = Map<Group, Cutoff>()
  for at, member in members {
    invariant every done in members[..at] { cutoffs.has(done.group) }
    invariant are_in_order(cutoffs.keys(), members)
    invariant every group, cutoff in cutoffs {
      is_cutoff_of_members(cutoff, group, members, selection, grouping)
    }

    if cutoffs.has(member.group) { continue }

    // Many small groups may borrow the same large one, which should only be sorted once.
    compared_with = grouping.comparison_group(member.group, pools)
    cutoffs[member.group] = wider.get(compared_with)
      else cutoff_of_values(compared_with, pools.get(compared_with) else [], selection, grouping)
  }

  cutoffs
}

// Returns a cutoff for each wider group that a small or a new group could end up borrowing.
pub fn wider_cutoffs(
  members: [Member],
  pools: Pools,
  selection: Selection,
  grouping: Grouping,
) -> Map<Group, Cutoff> {
  proved require are_pooled(pools, members)
  claim are_wider(result, members, selection, grouping)

  var wider = Map<Group, Cutoff>()
  if grouping.min_size == 0 { return wider }
  for group, values in pools {
    invariant every done, cutoff in wider { is_wider(cutoff, done, members, selection, grouping) }
    invariant every done, _ in pools {
      _rest.has(done) or wider.has(done) or not stops_at(done, members, grouping)
    }

    prove values == values_in(members, group)
    kept = group.size - grouping.within.size  // How many of the labels for `by` it still has.
    if 0 <= kept < grouping.by.size and (kept == 0 or values.size >= grouping.min_size) {
      wider[group] = cutoff_of_values(group, values, selection, grouping)
    }
  }

  wider
}

// Returns the cutoff for a group that had no member, or none if the grouping doesn't give it one.
pub fn borrow_cutoff(
  group: Group,
  wider: Map<Group, Cutoff>,
  selection: Selection,
  grouping: Grouping,
) -> Cutoff? {
  claim if group.size != grouping.within.size + grouping.by.size { result is none }
  claim every members: List<Member> {
    if are_wider(wider, members, selection, grouping) and values_in(members, group).size == 0 {
      is_borrowed(result, group, members, selection, grouping)
    }
  }

  if grouping.min_size == 0 or group.size != grouping.within.size + grouping.by.size { return none }

  var depth = group.size
  while depth > grouping.within.size and not wider.has(group[..depth]) {
    invariant grouping.within.size <= depth <= group.size
    invariant every passed in depth + 1..group.size + 1 { not wider.has(group[..passed]) }

    depth -= 1
  }

  // The widest group is only missing if it had no peer.
  cutoff = wider.get(group[..depth]) else cutoff_of_values(group[..depth], [], selection, grouping)

  // Widening passed only groups that are too small, so this is what a small group would get.
  prove every members: List<Member> {
    if are_wider(wider, members, selection, grouping) and values_in(members, group).size == 0 {
      is_cutoff_of_members(cutoff, group, members, selection, grouping)
    }
  }

  if cutoff.is_too_small and grouping.if_still_too_small is :refuse { none } else { cutoff }
}

fn cutoff_of_values(
  compared_with: Group,
  values: [Int],
  selection: Selection,
  grouping: Grouping,
) -> Cutoff {
  claim result.compared_with == compared_with
  claim is_cutoff_of_values(result, values, selection, grouping)

  is_too_small = values.size < grouping.min_size
  can_compare = not is_too_small or grouping.if_still_too_small is :compare_anyway
  ranked = rank(values, selection.end)
  zeros = if selection.takes_zeros() { ranked.count(value => value == 0) } else { 0 }
  places = if can_compare { max(count_places(ranked, selection.quota), zeros) } else { 0 }
  exact = threshold_for(ranked, selection.end, places, selection.ties)
  threshold = round_among(exact, values, selection.step)
  Cutoff { threshold, compared_with, is_too_small, peer_count: values.size, places }
}
