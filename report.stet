// Finds the cutoffs for a whole scheme.
part proofs/report

import json { Json }
import ./cutoff {
  Cutoff, CutoffKey, Listing, TooFewPeers, are_wider, borrow_cutoff, is_borrowed, cutoffs_by_group,
  is_cutoff_for, wider_cutoffs,
}
import ./peers { Group, Grouping, Member, is_in, is_under, pool_values, values_in }
import ./record { BadRecord, Record, known_value }
import ./scheme { Condition, Scheme }
import ./threshold { Threshold }
import ./validity {
  all_apply, are_readable, have_enough_peers, is_first_bad_record, is_first_small_group,
  is_first_unreadable, is_valid, lacks_peers, shares_labels, widest_count,
}

// What `classify` found out about the groups, which is all that later records need.
pub type Cutoffs {
  // One for each relative condition and each group that had a record, in the rules' order.
  pub readonly listed: Listing,
  // One for each condition of each rule. A key is only a position, so it means nothing without
  // them.
  origins: List<List<Origin>>,
}

pub Cutoffs is Equal, Json

// A condition, and the cutoffs of the wider groups that a new group may borrow for it.
data Origin { condition: Condition, wider: Map<Group, Cutoff> }

// Returns the cutoff that applies to a group, which is a borrowed one if the group had no record.
pub fn Cutoffs.get(self, key: CutoffKey) -> Cutoff? {
  claim never panics
  claim terminates

  @listed.get(key) else @borrow(key)
}

// The same for just the threshold, which doesn't copy a listed cutoff's labels.
internal fn Cutoffs.threshold(self, key: CutoffKey) -> Threshold? {
  @listed.get(key)?.threshold else @borrow(key)?.threshold
}

fn Cutoffs.borrow(self, key: CutoffKey) -> Cutoff? {
  origin = try (try @origins.get(key.rule)).get(key.condition)
  :relative(selection, grouping) = origin.condition.criterion else return none
  borrow_cutoff(key.group, origin.wider, selection, grouping)
}

internal fn Cutoffs.are_made_by(self, scheme: Scheme) -> Bool {
  claim result == come_from(self, scheme)

  if @origins.size != scheme.rules.size { return false }
  for rule_index, rule in scheme.rules {
    origins = @origins[rule_index]
    if origins.size != rule.conditions.size { return false }
    for index, condition in rule.conditions {
      if origins[index].condition != condition { return false }
    }
  }

  true
}

// This checks the records against every condition, even one that none of them would reach, so that
// a mistake in a rule shows at once.
pub fn find_cutoffs(records: [Record], scheme: Scheme) -> Cutoffs {
  claim if succeeds { come_from(result, scheme) and can_lend(result, records) }
  claim if succeeds {
    every key, cutoff in result.listed { is_right(key, cutoff, records, scheme) }
  }

  claim if succeeds {
    every rule_index, rule in scheme.rules {
      covers(result.listed, records, rule_index, rule.conditions)
    }
  }

  claim succeeds == is_valid(records, scheme.rules)
  claim if fails BadRecord(bad) { is_first_bad_record(bad, records, scheme.rules) }
  claim if fails TooFewPeers(small) { is_first_small_group(small, records, scheme.rules) }
  claim never panics
  claim terminates

  var cutoffs = Cutoffs { listed: Map(), origins: [] }

  // Which records the first `applied` rules took. Only a rule that ranks the remaining catches up.
  var taken = List.filled(records.size, false), applied: Size = 0
  for rule_index, rule in scheme.rules {
    invariant is_valid(records, scheme.rules[..rule_index])
    invariant every done in cutoffs.origins {
      every origin in done { is_ranked_from(origin, records) }
    }

    if rule.conditions.any(condition => condition.ranks_remaining()) {
      for earlier in applied..rule_index {
        mark_taken(edit taken, records, scheme, earlier, cutoffs)
      }

      applied = rule_index
    }

    var of_rule = List<Origin>()
    for index, condition in rule.conditions {
      invariant every done in 0..rule_index {
        covers(cutoffs.listed, records, done, scheme.rules[done].conditions)
      }

      invariant covers(cutoffs.listed, records, rule_index, rule.conditions[..index])
      invariant all_apply(records, rule.conditions[..index])
      invariant every origin in of_rule { is_ranked_from(origin, records) }

      members = read_members(records, condition, taken)
      :relative(selection, grouping) = condition.criterion else {
        of_rule.push(Origin { condition, wider: Map() })
        continue
      }

      pools = pool_values(members)
      wider = wider_cutoffs(members, pools, selection, grouping)
      by_group = cutoffs_by_group(members, pools, wider, selection, grouping)
      of_rule.push(Origin { condition, wider })
      proof too_small_when_widest_is(by_group, members, records, condition)
      spec before = cutoffs.listed
      spec var seen: [Group] = []
      for group, found in by_group {
        invariant every key, _ in before { cutoffs.listed.has(key) }
        invariant every done, _ in by_group {
          _rest.has(done)
            or cutoffs.listed.has(CutoffKey { rule: rule_index, condition: index, group: done })
        }

        invariant every done, cutoff in by_group {
          _rest.has(done) or not cutoff.is_too_small or grouping.if_still_too_small is not :refuse
        }

        invariant seen + _rest.keys() == by_group.keys()
        invariant every done in seen { by_group.has(done) and not _rest.has(done) }

        if found.is_too_small and grouping.if_still_too_small is :refuse {
          // The records before this group's first are in groups that were seen, and weren't
          // refused.
          prove by_group.keys()[seen.size] == group and by_group.keys()[..seen.size] == seen
          prove any at, member in members {
            member.group == group and every earlier in members[..at] { seen.has(earlier.group) }
          }

          prove any at, member in members {
            member.group == group
              and every earlier in 0..at { not lacks_peers(records[earlier], records, condition) }
          }

          fail TooFewPeers {
            measure: condition.measure,
            group,
            peer_count: found.peer_count,
            min_size: grouping.min_size,
          }
        }

        cutoffs.listed[CutoffKey { rule: rule_index, condition: index, group }] = found
        spec seen = seen + [group]
      }

      prove have_enough_peers(records, condition)
    }

    cutoffs.origins.push(of_rule)
  }

  cutoffs
}

// Adds the records that this rule takes to those that the rules before it took.
fn mark_taken(
  edit taken: [Bool],
  records: [Record],
  scheme: Scheme,
  rule_index: Size,
  cutoffs: Cutoffs,
) {
  for at, record in records {
    if taken[at] { continue }
    taken[at] = scheme.rules[rule_index].is_met(rule_index, record, cutoffs) catch _ {
      panic("finding the rule's cutoffs checked every record")
    }
  }
}

fn read_members(records: [Record], condition: Condition, taken: [Bool]) -> List<Member> {
  claim if succeeds and condition.criterion is :relative(_, grouping) {
    are_read_from(result, records, condition.measure, grouping)
  }

  claim succeeds == are_readable(records, condition)
  claim if fails bad { is_first_unreadable(bad, records, condition) }

  List.filled_by(records.size, index => {
    condition.read_member(records[index], taken[index]) catch flaw {
      fail BadRecord { index, flaw }
    }
  })
}

// The scheme has just the conditions that made the cutoffs, in the same rules and order.
pub spec fn come_from(cutoffs: Cutoffs, scheme: Scheme) -> Bool {
  cutoffs.origins.size == scheme.rules.size and every rule_index, rule in scheme.rules {
    origins = cutoffs.origins[rule_index]
    origins.size == rule.conditions.size
      and every index, condition in rule.conditions { origins[index].condition == condition }
  }
}

// The wider groups' cutoffs are all there, and are right for these records.
pub spec fn can_lend(cutoffs: Cutoffs, records: [Record]) -> Bool {
  every of_rule in cutoffs.origins {
    every origin in of_rule { is_ranked_from(origin, records) }
  }
}

spec fn is_ranked_from(origin: Origin, records: [Record]) -> Bool {
  opaque
  :relative(selection, grouping) = origin.condition.criterion else return true
  any members: List<Member> {
    are_read_from(members, records, origin.condition.measure, grouping)
      and are_wider(origin.wider, members, selection, grouping)
  }
}

// The key names a relative condition and some record's group, and the cutoff is right for those.
pub spec fn is_right(key: CutoffKey, cutoff: Cutoff, records: [Record], scheme: Scheme) -> Bool {
  is_classified(key, records, scheme) and is_right_for(key, cutoff, records, scheme)
}

// Just the classified groups and those that may borrow have a cutoff, and it's the right one.
pub spec fn is_right_lookup(
  key: CutoffKey,
  found: Cutoff?,
  records: [Record],
  scheme: Scheme,
) -> Bool {
  has_one = is_classified(key, records, scheme) or may_borrow(key, records, scheme)
  match found {
    none => not has_one
    some(cutoff) => has_one and is_right_for(key, cutoff, records, scheme)
  }
}

pub spec fn is_classified(key: CutoffKey, records: [Record], scheme: Scheme) -> Bool {
  condition = condition_of(key, scheme) else return false
  :relative(_, grouping) = condition.criterion else return false
  any record in records { is_in(record, key.group, grouping) }
}

// The grouping has small groups borrow, and wouldn't refuse this one as too small.
pub spec fn may_borrow(key: CutoffKey, records: [Record], scheme: Scheme) -> Bool {
  condition = condition_of(key, scheme) else return false
  :relative(_, grouping) = condition.criterion else return false
  grouping.min_size >= 1
    and key.group.size == grouping.within.size + grouping.by.size
    and if grouping.if_still_too_small is :refuse {
      count_under(key.group[..grouping.within.size], records, condition.measure, grouping)
        >= grouping.min_size
    }
}

// How many of the group's records have a known value.
pub spec fn count_under(
  group: [Text],
  records: [Record],
  measure: Text,
  grouping: Grouping,
) -> Int {
  records.count(
    record => known_value(record, measure) is not none and is_under(record, group, grouping)
  )
}

// The cutoff is what the key's condition comes to for the key's group.
pub spec fn is_right_for(
  key: CutoffKey,
  cutoff: Cutoff,
  records: [Record],
  scheme: Scheme,
) -> Bool {
  condition = condition_of(key, scheme) else return false
  :relative(selection, grouping) = condition.criterion else return false
  any members: List<Member> {
    are_read_from(members, records, condition.measure, grouping)
      and is_cutoff_for(cutoff, key.group, members, selection, grouping)
  }
}

spec fn condition_of(key: CutoffKey, scheme: Scheme) -> Condition? {
  (try scheme.rules.get(key.rule)).conditions.get(key.condition)
}

// Each relative condition among these has a cutoff for every record's group.
pub spec fn covers(
  cutoffs: Listing,
  records: [Record],
  rule_index: Int,
  conditions: [Condition],
) -> Bool {
  every index, condition in conditions {
    if condition.criterion is :relative(_, grouping) {
      every record in records {
        any key, _ in cutoffs {
          key.rule == rule_index and key.condition == index and is_in(record, key.group, grouping)
        }
      }
    }
  }
}

pub spec fn are_read_from(
  members: [Member],
  records: [Record],
  measure: Text,
  grouping: Grouping,
) -> Bool {
  members.size == records.size and every index, record in records {
    members[index].value == known_value(record, measure)
      and is_in(record, members[index].group, grouping)
  }
}
