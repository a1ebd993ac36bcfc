// Which cutoff is the right one. The first three words build on one another: the cutoff of some
// values, of a group among some peers, and of a key. Those after them say which keys have one.
import ../cutoff { Cutoff, CutoffKey, Listing, Selection }
import ../grouping { Grouping }
import ../record { Record }
import ../scheme { Condition, Scheme }
import ../threshold { Threshold }
import ./places { ends_at_a_peer, gives_places, has_place, is_ranked }
import ./records { is_in, is_under, known_value }
import ./rounding { rounded_or_exact }
import ./standing { is_peer, is_taken, peers_of, values_under }

// The cutoff has the places that its quota asks for, admits just the values that have one, and
// names the last of them, rounded to its step.
pub spec fn is_cutoff_of_values(
  cutoff: Cutoff,
  values: [Int],
  selection: Selection,
  grouping: Grouping,
) -> Bool {
  opaque
  has_right_places = if cutoff.is_too_small and grouping.if_still_too_small is not :compare_anyway {
    cutoff.places == 0
  } else {
    any ranked: List<Int> {
      is_permutation(ranked, values)
        and is_ranked(ranked, selection.end)
        and gives_places(cutoff.places, ranked, selection)
    }
  }

  cutoff.peer_count == values.size
    and cutoff.is_too_small == (values.size < grouping.min_size)
    and has_right_places
    and (any exact: Threshold {
      ends_at_a_peer(exact, values, selection.end)
        and cutoff.threshold == rounded_or_exact(exact, values, selection.step)
    })
    and every value: Int {
      if values.has(value) {
        cutoff.threshold.admits(value)
          == has_place(value, values, selection.end, cutoff.places, selection.ties)
      }
    }
}

// The cutoff comes from the peers of the narrowest group around this one that has enough of them,
// or else the widest. No other record has any part in it.
pub spec fn is_cutoff_of_peers(
  cutoff: Cutoff,
  group: [Text],
  peers: [Record],
  condition: Condition,
) -> Bool {
  opaque
  :relative(selection, grouping) = condition.criterion else return false
  used = cutoff.compared_with
  used.is_prefix_of(group)
    and used.size >= grouping.within.size
    and (not cutoff.is_too_small or used.size == grouping.within.size)
    and is_cutoff_of_values(
      cutoff,
      values_under(used, peers, condition.measure, grouping),
      selection,
      grouping,
    )
    and every depth in used.size + 1..group.size + 1 {
      values_under(group[..depth], peers, condition.measure, grouping).size < grouping.min_size
    }
}

// The cutoff is what the peers for the key's condition, and they alone, give the key's group.
pub spec fn is_cutoff_of_key(
  key: CutoffKey,
  cutoff: Cutoff,
  records: [Record],
  scheme: Scheme,
) -> Bool {
  condition = condition_of(key, scheme) else return false
  is_cutoff_of_peers(
    cutoff,
    key.group,
    peers_of(condition, records, scheme.rules, key.rule),
    condition,
  )
}

// The key names a relative condition and some record's group, and the cutoff is right for those.
pub spec fn belongs_in_listing(
  key: CutoffKey,
  cutoff: Cutoff,
  records: [Record],
  scheme: Scheme,
) -> Bool {
  is_classified(key, records, scheme) and is_cutoff_of_key(key, cutoff, records, scheme)
}

// Just the classified groups and those that may borrow have a cutoff, and it's the right one.
pub spec fn answers_lookup(
  key: CutoffKey,
  found: Cutoff?,
  records: [Record],
  scheme: Scheme,
) -> Bool {
  has_one = is_classified(key, records, scheme) or may_borrow(key, records, scheme)
  match found {
    none => not has_one
    some(cutoff) => has_one and is_cutoff_of_key(key, cutoff, records, scheme)
  }
}

pub spec fn is_classified(key: CutoffKey, records: [Record], scheme: Scheme) -> Bool {
  condition = condition_of(key, scheme) else return false
  :relative(_, grouping) = condition.criterion else return false
  any record in records { is_in(record, key.group, grouping) }
}

// The grouping has small groups borrow, and wouldn't refuse this one as too small.
pub spec fn may_borrow(key: CutoffKey, records: [Record], scheme: Scheme) -> Bool {
  condition = condition_of(key, scheme) else return false
  :relative(_, grouping) = condition.criterion else return false
  grouping.min_size >= 1
    and key.group.size == grouping.within.size + grouping.by.size
    and if grouping.if_still_too_small is :refuse {
      peers = peers_of(condition, records, scheme.rules, key.rule)
      values_under(key.group[..grouping.within.size], peers, condition.measure, grouping).size
        >= grouping.min_size
    }
}

pub spec fn condition_of(key: CutoffKey, scheme: Scheme) -> Condition? {
  (try scheme.rules.get(key.rule)).conditions.get(key.condition)
}

// Each relative condition among these has a cutoff for every record's group.
pub spec fn covers(
  cutoffs: Listing,
  records: [Record],
  rule_index: Int,
  conditions: [Condition],
) -> Bool {
  every index, condition in conditions {
    covers_condition(cutoffs, records, rule_index, index, condition)
  }
}

pub spec fn covers_condition(
  cutoffs: Listing,
  records: [Record],
  rule_index: Int,
  index: Int,
  condition: Condition,
) -> Bool {
  if condition.criterion is :relative(_, grouping) {
    every record in records {
      any key, _ in cutoffs {
        key.rule == rule_index and key.condition == index and is_in(record, key.group, grouping)
      }
    }
  }
}

// Every cutoff that's listed is right, and none is missing for the first `count` rules.
pub spec fn are_listed_before(
  listed: Listing,
  records: [Record],
  scheme: Scheme,
  count: Int,
) -> Bool {
  (every key, cutoff in listed { belongs_in_listing(key, cutoff, records, scheme) })
    and every rule_index, rule in scheme.rules {
      if rule_index < count { covers(listed, records, rule_index, rule.conditions) }
    }
}

// The condition is a bottom share above 0%, and the cutoff's group was compared.
pub spec fn compares_zeros(cutoff: Cutoff, selection: Selection, grouping: Grouping) -> Bool {
  selection.end is :bottom
    and selection.quota is :share(fraction, _)
    and fraction.part > 0
    and (not cutoff.is_too_small or grouping.if_still_too_small is :compare_anyway)
}

// The record is a peer whose value is zero, in the group that was compared for a bottom share.
pub spec fn is_compared_zero(
  record: Record,
  key: CutoffKey,
  cutoff: Cutoff,
  records: [Record],
  scheme: Scheme,
) -> Bool {
  condition = condition_of(key, scheme) else return false
  condition.criterion is :relative(selection, grouping)
    and compares_zeros(cutoff, selection, grouping)
    and is_peer(record, condition, is_taken(record, records, scheme.rules, key.rule))
    and is_under(record, cutoff.compared_with, grouping)
    and known_value(record, condition.measure) == 0
}
