// Finds the cutoffs for a whole scheme.
part definitions/origins, proofs/report

import json { Json }
import ./cutoff { Cutoff, CutoffKey, Listing, TooFewPeers }
import ./grouping { Group, Grouping }
import ./peers { Member, read_members }
import ./record { BadRecord, Record, check_measure }
import ./scheme { Condition, Rule, Scheme }
import ./threshold { Threshold }
import ./widening { GroupCutoffs, borrow_cutoff, rank_groups, refuse_small_groups }
import ./definitions/assigning { can_decide, can_test, meets, passes }
import ./definitions/cutoffs {
  answers_lookup, are_listed_before, belongs_in_listing, condition_of, covers, covers_condition,
  is_classified, is_cutoff_of_peers,
}
import ./definitions/records { is_in, is_under, known_value }
import ./definitions/standing { is_peer, is_taken, peers_of, qualifies, values_under }
import ./definitions/validity {
  all_apply, applies, are_readable, have_enough_peers, is_first_bad_record, is_first_small_group,
  is_first_too_small, is_first_unreadable, is_valid, is_valid_before, widest_count,
}
import ./definitions/working {
  are_grouped, are_marked, are_own_cutoffs, are_ready_to_list, are_wider, are_wider_of_peers,
  has_to_be_refused, is_borrowed, is_cutoff_of_members, is_first_refused, is_role_of, stand_for,
  value_of, values_in,
}
import ./proofs/unique { readable_peers_can_rank, right_cutoffs_agree, widest_is_under }

// What `classify` found out about the groups, which is all that later records need.
pub type Cutoffs {
  // One for each relative condition and each group that had a record, in the rules' order.
  pub readonly listed: Listing,
  // One for each condition of each rule. A key is only a position, so it means nothing without
  // them.
  origins: List<List<Origin>>,
}

pub Cutoffs is Equal, Json

// A condition, and the cutoffs of the wider groups that a new group may borrow for it.
data Origin { condition: Condition, wider: Map<Group, Cutoff> }

// Returns the cutoff that applies to a group, which is a borrowed one if the group had no record.
pub fn Cutoffs.get(self, key: CutoffKey) -> Cutoff? {
  claim never panics
  claim terminates

  @listed.get(key) else @borrow(key)
}

// The same for just the threshold, which doesn't copy a listed cutoff's labels.
internal fn Cutoffs.threshold(self, key: CutoffKey) -> Threshold? {
  @listed.get(key)?.threshold else @borrow(key)?.threshold
}

fn Cutoffs.borrow(self, key: CutoffKey) -> Cutoff? {
  origin = try (try @origins.get(key.rule)).get(key.condition)
  :relative(selection, grouping) = origin.condition.criterion else return none
  borrow_cutoff(key.group, origin.wider, selection, grouping)
}

internal fn Cutoffs.are_made_by(self, scheme: Scheme) -> Bool {
  claim result == come_from(self, scheme)

  if @origins.size != scheme.rules.size { return false }
  for rule_index, rule in scheme.rules {
    origins = @origins[rule_index]
    if origins.size != rule.conditions.size { return false }
    for index, condition in rule.conditions {
      if origins[index].condition != condition { return false }
    }
  }

  true
}

// This checks the records against every condition, even one that none of them would reach, so that
// a mistake in a rule shows at once.
pub fn find_cutoffs(records: [Record], scheme: Scheme) -> Cutoffs {
  claim if succeeds {
    come_from(result, scheme) and can_lend(result, records, scheme)
  }

  claim if succeeds {
    every key, cutoff in result.listed { belongs_in_listing(key, cutoff, records, scheme) }
  }

  claim if succeeds {
    every rule_index, rule in scheme.rules {
      covers(result.listed, records, rule_index, rule.conditions)
    }
  }

  claim succeeds == is_valid(records, scheme.rules)
  claim if fails BadRecord(bad) { is_first_bad_record(bad, records, scheme.rules) }
  claim if fails TooFewPeers(small) { is_first_small_group(small, records, scheme.rules) }
  claim never panics
  claim terminates

  var cutoffs = Cutoffs { listed: Map(), origins: [] }

  // Which records the first `applied` rules took. Only a rule that ranks the remaining catches up.
  var taken = List.filled(records.size, false), applied: Size = 0
  for rule_index, rule in scheme.rules {
    invariant applied <= rule_index and are_marked(taken, records, scheme.rules, applied)
    invariant is_valid_before(records, scheme.rules, rule_index)

    // Each earlier rule has left what a new group needs in order to borrow.
    invariant cutoffs.origins.size == rule_index and can_lend(cutoffs, records, scheme)

    // The earlier rules' cutoffs are complete, so those rules can be applied already.
    invariant are_listed_before(cutoffs.listed, records, scheme, rule_index)

    if rule.conditions.any(condition => condition.ranks_remaining()) {
      for earlier in applied..rule_index {
        mark_taken(edit taken, records, scheme, earlier, cutoffs)
      }

      applied = rule_index
    }

    var of_rule = List<Origin>()
    for index, condition in rule.conditions {
      invariant are_listed_before(cutoffs.listed, records, scheme, rule_index)
      invariant covers(cutoffs.listed, records, rule_index, rule.conditions[..index])
      invariant all_apply(rule.conditions[..index], records, scheme.rules, rule_index)

      found = cutoffs_for_condition(records, scheme, rule_index, index, taken)
      list_cutoffs(edit cutoffs.listed, rule_index, index, found.own)
      of_rule.push(Origin { condition, wider: found.wider })
    }

    cutoffs.origins.push(of_rule)
  }

  cutoffs
}

// Checks the records against one condition, and finds its cutoffs. An absolute one has none.
fn cutoffs_for_condition(
  records: [Record],
  scheme: Scheme,
  rule_index: Size,
  index: Size,
  taken: [Bool],
) -> GroupCutoffs fails BadRecord | TooFewPeers {
  require rule_index < scheme.rules.size, index < scheme.rules[rule_index].conditions.size
  require taken.size == records.size

  spec rules = scheme.rules
  spec declared = rules[rule_index].conditions[index]
  spec peers = peers_of(declared, records, rules, rule_index)
  proved require not declared.ranks_remaining() or are_marked(taken, records, rules, rule_index)

  claim if succeeds {
    are_ready_to_list(result.own, records, scheme, rule_index, index)
      and are_wider_of_peers(result.wider, declared, peers)
  }

  claim succeeds == applies(declared, records, rules, rule_index)
  claim if fails BadRecord(bad) {
    is_first_unreadable(bad, declared, records, rules, rule_index)
  }

  claim if fails TooFewPeers(small) {
    are_readable(declared, records, rules, rule_index)
      and is_first_too_small(small, records, peers, declared)
  }

  condition = scheme.rules[rule_index].conditions[index]
  :relative(selection, grouping) = condition.criterion else {
    check_measure(records, condition.measure)
    return GroupCutoffs {}
  }

  proof marks_give_the_peers(taken, condition, records, rules, rule_index)
  members = read_members(records, taken, condition.measure, selection, grouping)
  proof members_stand_for_peers(members, condition, records, rules, rule_index)

  found = rank_groups(members, selection, grouping)
  proof own_cutoffs_are_ready(found.own, members, records, scheme, rule_index, index)
  proof refused_when_peers_lack(found.own, members, records, peers, condition)

  refuse_small_groups(found.own, condition.measure, grouping)
  found
}

// Adds one condition's cutoffs to the listing.
fn list_cutoffs(edit listed: Listing, rule_index: Size, index: Size, own: Map<Group, Cutoff>) {
  claim every key, _ in old listed { listed.has(key) }
  claim every group, _ in own {
    listed.has(CutoffKey { rule: rule_index, condition: index, group })
  }

  claim every key, cutoff in listed {
    (old listed).get(key) == cutoff
      or (key.rule == rule_index and key.condition == index and own.get(key.group) == cutoff)
  }

  for group, cutoff in own {
    listed[CutoffKey { rule: rule_index, condition: index, group }] = cutoff
  }
}

// Adds the records that this rule takes to those that the rules before it took.
fn mark_taken(
  edit taken: [Bool],
  records: [Record],
  scheme: Scheme,
  rule_index: Size,
  cutoffs: Cutoffs,
) {
  require rule_index < scheme.rules.size, taken.size == records.size
  proved require are_marked(taken, records, scheme.rules, rule_index)
  proved require is_valid_before(records, scheme.rules, rule_index + 1)
  proved require are_listed_before(cutoffs.listed, records, scheme, rule_index + 1)
  claim are_marked(taken, records, scheme.rules, rule_index + 1)
  claim never panics

  for at, record in records {
    proof cutoffs_take_as_peers_do(at, records, scheme, rule_index, cutoffs)
    if taken[at] { continue }
    taken[at] = scheme.rules[rule_index].is_met(rule_index, record, cutoffs) catch _ {
      panic("finding the rule's cutoffs checked every record")
    }
  }
}
