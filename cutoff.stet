// Turns a relative test into a concrete cutoff for each group.
import ./peers { Group, Member, pool_values }
import ./quota { Quota, count_places }
import ./ranking { End, Ties, rank, threshold_for }
import ./threshold { Threshold }

// Which of its peers a relative test takes.
pub data Selection { end: End, quota: Quota, ties: Ties }

// What a relative test came to for one group. Only `threshold` is needed to apply it, and the
// other fields explain it.
pub data Cutoff {
  threshold: Threshold,
  // How many records were ranked. Those whose value is unknown aren't.
  peer_count: Size,
  // How many of them the quota asked for. A tie can make the threshold admit more or fewer.
  places: Size,
}

// Names a cutoff by the indexes of its rule and of its condition in that rule, and by its group.
pub data CutoffKey { rule: Size, condition: Size, group: Group }
pub type Cutoffs = Map<CutoffKey, Cutoff>

// Returns a cutoff for each member's group, in the order that the groups first appear.
pub fn cutoffs_by_group(members: [Member], selection: Selection) -> Map<Group, Cutoff> {
  var cutoffs = Map<Group, Cutoff>()
  for group, values in pool_values(members) { cutoffs[group] = cutoff_among(values, selection) }
  cutoffs
}

fn cutoff_among(values: [Int], selection: Selection) -> Cutoff {
  ranked = rank(values, selection.end)
  places = count_places(ranked, selection.quota)
  threshold = threshold_for(ranked, selection.end, places, selection.ties)
  Cutoff { threshold, peer_count: values.size, places }
}
