// A relative test, and the concrete cutoff that it turns into for one group's values.
import json { Json }
import ./eligibility { Limit }
import ./grouping { Group, Grouping }
import ./quota { Quota, count_places }
import ./ranking { End, Ties, rank, threshold_for }
import ./step { Step, round_among }
import ./threshold { Threshold }
import ./definitions/cutoffs { is_cutoff_of_values }

// Who counts as a peer for a relative test, which of those peers it takes, and how round its
// cutoffs are.
pub data Selection {
  end: End,
  quota: Quota,
  ties: Ties,
  // A record is only a peer if it passes all of these.
  eligibility: List<Limit> = [],
  // Whether the records that an earlier rule took are left out.
  only_remaining: Bool = false,
  // Each cutoff is rounded to a multiple of this, where that isn't zero and admits no other peer.
  step: Step = 1,
}

// A selection that leaves nobody out and has no step is written as it was before those existed.
pub Selection is Json { omits_defaults = true }

// A bottom share takes the peers that sold nothing, even when a total of zero leaves nothing to
// share.
fn Selection.takes_zeros(self) -> Bool {
  @end is :bottom and @quota is :share(fraction, _) and fraction.part > 0
}

// What a relative test came to for one group. Only `threshold` is needed to apply it, and the
// other fields explain it.
pub data Cutoff is Json {
  threshold: Threshold,
  // The group whose values were ranked, which is a wider one if this group was too small.
  compared_with: Group,
  // Whether even that one was too small, so that the grouping's last resort applied.
  is_too_small: Bool,
  // How many records were ranked. Only peers are.
  peer_count: Size,
  // How many of them the quota took. A tie can make the threshold admit more or fewer.
  places: Size,
}

Cutoff is Shown {
  fn text(self) -> Text {
    group: Text = if @compared_with.is_empty() { "all" } else { "{@compared_with}" }
    caveat = if @is_too_small { ", which is too few" } else { "" }
    "{@threshold}, for {@places.with_noun("place", "places")} "
      + "among {@peer_count.with_noun("peer", "peers")} in {group}{caveat}"
  }
}

// Names a cutoff by the indexes of its rule and of its condition in that rule, and by its group.
pub data CutoffKey { rule: Size, condition: Size, group: Group }
pub type Listing = Map<CutoffKey, Cutoff>

// Even the widest comparison for `group` has too few peers, and its grouping says to refuse.
pub data TooFewPeers { measure: Text, group: Group, peer_count: Size, min_size: Size }

TooFewPeers is Shown {
  fn text(self) -> Text {
    "the widest comparison for {@group} has {@peer_count.with_noun("peer", "peers")} "
      + "for {@measure}, and min_size is {@min_size}"
  }
}

// Ranks the values of the peers in `compared_with`.
pub fn cutoff_of_values(
  compared_with: Group,
  values: [Int],
  selection: Selection,
  grouping: Grouping,
) -> Cutoff {
  claim result.compared_with == compared_with
  claim is_cutoff_of_values(result, values, selection, grouping)

  is_too_small = values.size < grouping.min_size
  can_compare = not is_too_small or grouping.if_still_too_small is :compare_anyway
  ranked = rank(values, selection.end)
  zeros = if selection.takes_zeros() { ranked.count(value => value == 0) } else { 0 }
  places = if can_compare { max(count_places(ranked, selection.quota), zeros) } else { 0 }
  exact = threshold_for(ranked, selection.end, places, selection.ties)
  threshold = round_among(exact, values, selection.step)
  Cutoff { threshold, compared_with, is_too_small, peer_count: values.size, places }
}
