// Finds the cutoffs for a whole scheme.
part proofs/report

import json { Json }
import ./cutoff {
  Cutoff, CutoffKey, Listing, TooFewPeers, borrow_cutoff, cutoffs_by_group, is_cutoff_for,
  wider_cutoffs,
}
import ./peers { Group, Grouping, Member, is_in, pool_values, values_in }
import ./record { BadRecord, Record, known_value }
import ./scheme { Condition, Scheme }
import ./threshold { Threshold }
import ./validity {
  all_apply, are_readable, have_enough_peers, is_first_bad_record, is_first_small_group,
  is_first_unreadable, is_valid, lacks_peers, shares_labels, widest_count,
}

// What `classify` found out about the groups, which is all that later records need.
pub type Cutoffs {
  // One for each relative condition and each group that had a record, in the rules' order.
  pub readonly listed: Listing,
  // One for each condition of each rule. A key is only a position, so it means nothing without
  // them.
  origins: List<List<Origin>>,
}

pub Cutoffs is Equal, Json

// A condition, and the cutoffs of the wider groups that a new group may borrow for it.
data Origin { condition: Condition, wider: Map<Group, Cutoff> }

// Returns the cutoff that applies to a group, which is a borrowed one if the group had no record.
pub fn Cutoffs.get(self, key: CutoffKey) -> Cutoff? { @listed.get(key) else @borrow(key) }

// The same for just the threshold, which doesn't copy a listed cutoff's labels.
internal fn Cutoffs.threshold(self, key: CutoffKey) -> Threshold? {
  @listed.get(key)?.threshold else @borrow(key)?.threshold
}

fn Cutoffs.borrow(self, key: CutoffKey) -> Cutoff? {
  origin = try (try @origins.get(key.rule)).get(key.condition)
  :relative(selection, grouping) = origin.condition.criterion else return none
  borrow_cutoff(key.group, origin.wider, selection, grouping)
}

internal fn Cutoffs.are_made_by(self, scheme: Scheme) -> Bool {
  claim result == come_from(self, scheme)

  if @origins.size != scheme.rules.size { return false }
  for rule_index, rule in scheme.rules {
    origins = @origins[rule_index]
    if origins.size != rule.conditions.size { return false }
    for index, condition in rule.conditions {
      if origins[index].condition != condition { return false }
    }
  }

  true
}

// This checks the records against every condition, even one that none of them would reach, so that
// a mistake in a rule shows at once.
pub fn find_cutoffs(records: [Record], scheme: Scheme) -> Cutoffs {
  claim if succeeds { come_from(result, scheme) }
  claim if succeeds {
    every key, cutoff in result.listed { is_right(key, cutoff, records, scheme) }
  }

  claim if succeeds {
    every rule_index, rule in scheme.rules {
      covers(result.listed, records, rule_index, rule.conditions)
    }
  }

  claim succeeds == is_valid(records, scheme.rules)
  claim if fails BadRecord(bad) { is_first_bad_record(bad, records, scheme.rules) }
  claim if fails TooFewPeers(small) { is_first_small_group(small, records, scheme.rules) }

  var cutoffs: Listing = Map(), origins = List<List<Origin>>()
  for rule_index, rule in scheme.rules {
    invariant is_valid(records, scheme.rules[..rule_index])

    var of_rule = List<Origin>()
    for index, condition in rule.conditions {
      invariant every done in 0..rule_index {
        covers(cutoffs, records, done, scheme.rules[done].conditions)
      }

      invariant covers(cutoffs, records, rule_index, rule.conditions[..index])
      invariant all_apply(records, rule.conditions[..index])

      members = read_members(records, condition)
      :relative(selection, grouping) = condition.criterion else {
        of_rule.push(Origin { condition, wider: Map() })
        continue
      }

      pools = pool_values(members)
      wider = wider_cutoffs(pools, selection, grouping)
      by_group = cutoffs_by_group(members, pools, wider, selection, grouping)
      of_rule.push(Origin { condition, wider })
      proof too_small_when_widest_is(by_group, members, records, condition)
      spec before = cutoffs
      spec var seen: [Group] = []
      for group, found in by_group {
        invariant every key, _ in before { cutoffs.has(key) }
        invariant every done, _ in by_group {
          _rest.has(done)
            or cutoffs.has(CutoffKey { rule: rule_index, condition: index, group: done })
        }

        invariant every done, cutoff in by_group {
          _rest.has(done) or not cutoff.is_too_small or grouping.if_still_too_small is not :refuse
        }

        invariant seen + _rest.keys() == by_group.keys()
        invariant every done in seen { by_group.has(done) and not _rest.has(done) }

        if found.is_too_small and grouping.if_still_too_small is :refuse {
          // The records before this group's first are in groups that were seen, and weren't
          // refused.
          prove by_group.keys()[seen.size] == group and by_group.keys()[..seen.size] == seen
          prove any at, member in members {
            member.group == group and every earlier in members[..at] { seen.has(earlier.group) }
          }

          prove any at, member in members {
            member.group == group
              and every earlier in 0..at { not lacks_peers(records[earlier], records, condition) }
          }

          fail TooFewPeers {
            measure: condition.measure,
            group,
            peer_count: found.peer_count,
            min_size: grouping.min_size,
          }
        }

        cutoffs[CutoffKey { rule: rule_index, condition: index, group }] = found
        spec seen = seen + [group]
      }

      prove have_enough_peers(records, condition)
    }

    origins.push(of_rule)
  }

  Cutoffs { listed: cutoffs, origins }
}

fn read_members(records: [Record], condition: Condition) -> List<Member> {
  claim if succeeds and condition.criterion is :relative(_, grouping) {
    are_read_from(result, records, condition.measure, grouping)
  }

  claim succeeds == are_readable(records, condition)
  claim if fails bad { is_first_unreadable(bad, records, condition) }

  List.filled_by(records.size, index => {
    condition.read_member(records[index]) catch flaw { fail BadRecord { index, flaw } }
  })
}

// The scheme has just the conditions that made the cutoffs, in the same rules and order.
pub spec fn come_from(cutoffs: Cutoffs, scheme: Scheme) -> Bool {
  cutoffs.origins.size == scheme.rules.size and every rule_index, rule in scheme.rules {
    origins = cutoffs.origins[rule_index]
    origins.size == rule.conditions.size
      and every index, condition in rule.conditions { origins[index].condition == condition }
  }
}

// The key names a relative condition and some record's group, and the cutoff is what the condition
// comes to for that group.
pub spec fn is_right(key: CutoffKey, cutoff: Cutoff, records: [Record], scheme: Scheme) -> Bool {
  rule = scheme.rules.get(key.rule) else return false
  condition = rule.conditions.get(key.condition) else return false
  :relative(selection, grouping) = condition.criterion else return false
  if not any record in records { is_in(record, key.group, grouping) } { return false }
  any members: List<Member> {
    are_read_from(members, records, condition.measure, grouping)
      and is_cutoff_for(cutoff, key.group, members, selection, grouping)
  }
}

// Each relative condition among these has a cutoff for every record's group.
pub spec fn covers(
  cutoffs: Listing,
  records: [Record],
  rule_index: Int,
  conditions: [Condition],
) -> Bool {
  every index, condition in conditions {
    if condition.criterion is :relative(_, grouping) {
      every record in records {
        any key, _ in cutoffs {
          key.rule == rule_index and key.condition == index and is_in(record, key.group, grouping)
        }
      }
    }
  }
}

pub spec fn are_read_from(
  members: [Member],
  records: [Record],
  measure: Text,
  grouping: Grouping,
) -> Bool {
  members.size == records.size and every index, record in records {
    members[index].value == known_value(record, measure)
      and is_in(record, members[index].group, grouping)
  }
}
