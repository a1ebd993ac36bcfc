// Laws that span several calls or records. This file is only here for its proofs.
import json
import ./cutoff { Cutoff, CutoffKey, Selection }
import ./eligibility { Limit }
import ./grouping { Group }
import ./peerrank { Classification, at_least, at_most, classify }
import ./record { Record }
import ./report { Cutoffs, cutoffs_take_as_peers_do }
import ./scheme { Assignment, Condition, Rule, Scheme }
import ./step { Step }
import ./definitions/assigning { follows_from, passes }
import ./definitions/cutoffs { is_cutoff_of_key }
import ./definitions/records { is_eligible, is_in, is_under, known_value }
import ./definitions/rounding { agree_on_zero, is_within_a_step }
import ./definitions/standing { is_peer, is_taken, peers_of, values_under }
import ./definitions/validity { is_valid, lacks_peers, widest_count }
import ./proofs/order {
  assign_agrees, assignments_agree, padded_lookups_agree, reordered_lookups_agree,
  reordering_is_valid, reports_agree,
}
import ./proofs/steps { steps_keep_lookups, steps_keep_taken, steps_keep_validity }
import ./proofs/unique { widest_is_under }
import ./proofs/zeros { zero_gets_in }

// Given the reported cutoffs, `assign` accepts every classified record and agrees with `classify`.
pub proof fn assign_reproduces(records: [Record], scheme: Scheme, i: Size) {
  require i < records.size
  claim if classify(records, scheme) returns found {
    scheme.assign(records[i], found.cutoffs) == found.assignments[i]
  }
}

// Any scheme and any result are read back from JSON exactly, down to the order of the cutoffs. So
// whatever holds of fresh ones holds of loaded ones.
pub proof fn saving_loses_nothing(scheme: Scheme, found: Classification) {
  claim json.try_decode<Scheme>(json.encode(scheme)) == scheme
  claim if json.encode(found) returns text
      and json.try_decode<Classification>(text) returns loaded {
    identical(loaded, found)
  }

  // The same goes for the strict reader, which is the one that README.md shows.
  claim if json.encode(scheme) returns text { json.decode_strict<Scheme>(text) == scheme }
  claim if json.encode(found) returns text {
    json.decode_strict<Classification>(text) returns loaded and identical(loaded, found)
  }

  maps_go_by_entries()
}

// Cutoffs only give a category under the conditions that made them. Under any others every record
// is refused, and under the same ones none is refused for that reason.
pub proof fn cutoffs_keep_to_their_rules(
  records: [Record],
  maker: Scheme,
  user: Scheme,
  later: Record,
) {
  claim if classify(records, maker) returns found {
    (user.assign(later, found.cutoffs) fails :other_rules) == not have_same_conditions(maker, user)
  }
}

spec fn have_same_conditions(a: Scheme, b: Scheme) -> Bool {
  a.rules.size == b.rules.size
    and every index, rule in a.rules { rule.conditions == b.rules[index].conditions }
}

// However a record ranks, it never gets a rule whose floor or ceiling it misses.
pub proof fn floors_are_never_waived(
  records: [Record],
  scheme: Scheme,
  i: Size,
  measure: Text,
  bound: Int,
) {
  require i < records.size
  claim if classify(records, scheme) returns found and found.assignments[i].rule is some(chosen) {
    every condition in scheme.rules[chosen].conditions {
      if condition == at_least(measure, bound) {
        known_value(records[i], measure) is some(value) and value >= bound
      } else if condition == at_most(measure, bound) {
        known_value(records[i], measure) is some(value) and value <= bound
      }
    }
  }
}

// The claims about peers leave out just the records that the result shows an earlier rule taking.
pub proof fn taken_means_assigned(records: [Record], scheme: Scheme, i: Size, count: Size) {
  require i < records.size, count <= scheme.rules.size
  claim if classify(records, scheme) returns found {
    is_taken(records[i], records, scheme.rules, count)
      == (found.assignments[i].rule is some(chosen) and chosen < count)
  }

  if classify(records, scheme) returns found and count > 0 {
    taken_means_assigned(records, scheme, i, count - 1)
    cutoffs_take_as_peers_do(i, records, scheme, count - 1, found.cutoffs)
  }
}

// A record never gets a rule without being one of the peers for each of its relative conditions.
pub proof fn only_peers_pass(records: [Record], scheme: Scheme, i: Size) {
  require i < records.size
  claim if classify(records, scheme) returns found and found.assignments[i].rule is some(chosen) {
    every condition in scheme.rules[chosen].conditions {
      if condition.criterion is :relative(_, _) {
        is_peer(records[i], condition, is_taken(records[i], records, scheme.rules, chosen))
      }
    }
  }

  if classify(records, scheme) returns found and found.assignments[i].rule is some(chosen) {
    taken_means_assigned(records, scheme, i, chosen)
  }
}

// However good its value, and whatever the cutoffs, a record never gets a rule for which it misses
// a test of eligibility, or has no known value to test.
pub proof fn eligibility_is_never_waived(
  record: Record,
  scheme: Scheme,
  cutoffs: Cutoffs,
  measure: Text,
  bound: Int,
) {
  claim if scheme.assign(record, cutoffs) returns assignment and assignment.rule is some(chosen) {
    every condition in scheme.rules[chosen].conditions {
      if condition.criterion is :relative(selection, _) {
        every limit in selection.eligibility {
          if limit == Limit.at_least(measure, bound) {
            known_value(record, measure) is some(value) and value >= bound
          } else if limit == Limit.at_most(measure, bound) {
            known_value(record, measure) is some(value) and value <= bound
          }
        }
      }
    }
  }
}

// A later record is only refused for want of a cutoff if no classified record was in its group,
// and either that grouping never borrows or `classify` would have refused the group as too small.
pub proof fn only_new_groups_lack_cutoffs(records: [Record], scheme: Scheme, later: Record) {
  claim if classify(records, scheme) returns found
      and scheme.assign(later, found.cutoffs) fails :no_cutoff(group) {
    any rule_index, rule in scheme.rules {
      any condition in rule.conditions {
        condition.criterion is :relative(_, grouping)
          and is_in(later, group, grouping)
          and (every record in records { not is_in(record, group, grouping) })
          and (grouping.min_size == 0
            or lacks_peers(
              later,
              peers_of(condition, records, scheme.rules, rule_index),
              condition,
            ))
      }
    }
  }

  // The record and its group name the same widest comparison.
  prove every rule_index, rule in scheme.rules {
    every condition in rule.conditions {
      every group: Group {
        if condition.criterion is :relative(_, grouping) and is_in(later, group, grouping) {
          peers = peers_of(condition, records, scheme.rules, rule_index)
          widest_count(later, peers, condition.measure, grouping)
            == values_under(group[..grouping.within.size], peers, condition.measure, grouping).size
        }
      }
    }
  } by {
    if condition.criterion is :relative(_, grouping) {
      widest_is_under(
        later,
        group,
        peers_of(condition, records, scheme.rules, rule_index),
        condition.measure,
        grouping,
      )
    }
  }
}

// Where small groups borrow, one more record with no known value changes no group's cutoff, even if
// it's the first of its group. So a new group gets just what a small classified group does.
pub proof fn new_groups_borrow_like_small_ones(
  records: [Record],
  padded: [Record],
  scheme: Scheme,
  later: Record,
) {
  require adds_blank(padded, records), always_borrows(scheme)
  claim if classify(records, scheme) returns found and classify(padded, scheme) returns again {
    (every key: CutoffKey { found.cutoffs.get(key) == again.cutoffs.get(key) })
      and if scheme.assign(later, again.cutoffs) returns assignment {
        scheme.assign(later, found.cutoffs) == assignment
      }
  }

  if classify(records, scheme) returns found and classify(padded, scheme) returns again {
    prove every key: CutoffKey { found.cutoffs.get(key) == again.cutoffs.get(key) } by {
      padded_lookups_agree(
        key,
        found.cutoffs.get(key),
        again.cutoffs.get(key),
        records,
        padded,
        scheme,
      )
    }

    assign_agrees(again.cutoffs, found.cutoffs, later, scheme)
  }
}

pub spec fn adds_blank(padded: [Record], records: [Record]) -> Bool {
  blank = padded.last() else return false
  identical(padded, records + [blank]) and every _, value in blank.values { value is none }
}

pub spec fn always_borrows(scheme: Scheme) -> Bool {
  every rule in scheme.rules {
    every condition in rule.conditions {
      if condition.criterion is :relative(_, grouping) { grouping.min_size >= 1 }
    }
  }
}

// A bottom share above 0% takes every peer that sold nothing, whatever the rounding and the ties,
// unless its group is too small to compare.
pub proof fn bottom_shares_take_zeros(records: [Record], scheme: Scheme, key: CutoffKey, i: Size) {
  require i < records.size
  claim if classify(records, scheme) returns found and found.cutoffs.get(key) is some(cutoff) {
    condition = scheme.rules[key.rule].conditions[key.condition]
    if condition.criterion is :relative(selection, grouping)
        and selection.end is :bottom
        and selection.quota is :share(fraction, _)
        and fraction.part > 0
        and (not cutoff.is_too_small or grouping.if_still_too_small is :compare_anyway)
        and is_peer(records[i], condition, is_taken(records[i], records, scheme.rules, key.rule))
        and is_under(records[i], cutoff.compared_with, grouping)
        and known_value(records[i], condition.measure) == 0 {
      cutoff.threshold.admits(0)
    }
  }

  if classify(records, scheme) returns found and found.cutoffs.get(key) is some(cutoff) {
    zero_gets_in(key, cutoff, records, scheme, i)
  }
}

// Declaring, changing or dropping steps changes no record's assignment, and can't get the records
// refused.
pub proof fn steps_change_no_category(records: [Record], scheme: Scheme, stepped: Scheme, i: Size) {
  require i < records.size
  require differ_only_in_steps(scheme.rules, stepped.rules), scheme.otherwise == stepped.otherwise
  claim if classify(records, scheme) returns found {
    classify(records, stepped) returns again and found.assignments[i] == again.assignments[i]
  }

  if is_valid(records, scheme.rules) { steps_keep_validity(records, scheme.rules, stepped.rules) }

  if classify(records, scheme) returns found and classify(records, stepped) returns again {
    // If either scheme gave the record an earlier rule, they'd disagree on whether it's taken by
    // then.
    first = min(
      found.assignments[i].rule else scheme.rules.size,
      again.assignments[i].rule else scheme.rules.size,
    )

    if first < scheme.rules.size {
      steps_keep_taken(records, scheme.rules, stepped.rules, first + 1)
      taken_means_assigned(records, scheme, i, first + 1)

      // The same goes for the other scheme.
      taken_means_assigned(records, stepped, i, first + 1)
    }
  }
}

// Take any cutoff, listed or borrowed, of a condition with no step. Declaring steps changes only
// its number, never makes it stricter, and moves it by less than that condition's step. No
// change of step makes a number zero, or decides whether a value of zero passes.
pub proof fn steps_only_round_numbers(
  records: [Record],
  scheme: Scheme,
  stepped: Scheme,
  key: CutoffKey,
) {
  require differ_only_in_steps(scheme.rules, stepped.rules)
  claim if classify(records, scheme) returns found and classify(records, stepped) returns again {
    match found.cutoffs.get(key) {
      none => again.cutoffs.get(key) is none
      some(cutoff) => again.cutoffs.get(key) is some(rounded)
        and differs_only_by_rounding(
          rounded,
          cutoff,
          stepped.rules[key.rule].conditions[key.condition],
          scheme.rules[key.rule].conditions[key.condition],
        )
    }
  }

  if classify(records, scheme) returns found and classify(records, stepped) returns again {
    steps_keep_lookups(
      key,
      found.cutoffs.get(key),
      again.cutoffs.get(key),
      records,
      scheme,
      stepped,
    )
  }
}

// Only the number differs, and not in what it does with zero. If `condition` has no step, the
// number is no stricter, and has moved by less than the step of `stepped`.
pub spec fn differs_only_by_rounding(
  rounded: Cutoff,
  cutoff: Cutoff,
  stepped: Condition,
  condition: Condition,
) -> Bool {
  rounded == Cutoff { ..cutoff, threshold: rounded.threshold }
    and agree_on_zero(rounded.threshold, cutoff.threshold)
    and if step_of(condition) == 1 {
      is_within_a_step(rounded.threshold, cutoff.threshold, step_of(stepped))
    }
}

pub spec fn differ_only_in_steps(a: [Rule], b: [Rule]) -> Bool {
  a.size == b.size and every rule_index, rule in a {
    other = b[rule_index]
    rule.category == other.category
      and rule.conditions.size == other.conditions.size
      and every index, condition in rule.conditions {
        differ_only_in_step(condition, other.conditions[index])
      }
  }
}

pub spec fn differ_only_in_step(a: Condition, b: Condition) -> Bool {
  :relative(selection, grouping) = a.criterion else return a == b
  a.measure == b.measure
    and b.criterion is :relative(other, among)
    and among == grouping
    and other == Selection { ..selection, step: other.step }
}

pub spec fn step_of(condition: Condition) -> Step {
  if condition.criterion is :relative(selection, _) { selection.step } else { 1 }
}

// Reordering the records changes nobody's category and no cutoff, and can't get them refused.
pub proof fn order_is_ignored(records: [Record], reordered: [Record], scheme: Scheme) {
  require is_permutation(records, reordered)
  claim if classify(records, scheme) returns found {
    classify(reordered, scheme) returns again
      and again.cutoffs.listed == found.cutoffs.listed
      and (every key: CutoffKey { found.cutoffs.get(key) == again.cutoffs.get(key) })
      and every i, record in records {
        every j, moved in reordered {
          if identical(record, moved) { found.assignments[i] == again.assignments[j] }
        }
      }
  }

  if is_valid(records, scheme.rules) { reordering_is_valid(records, reordered, scheme.rules) }

  if classify(records, scheme) returns found and classify(reordered, scheme) returns again {
    reports_agree(found.cutoffs, again.cutoffs, records, reordered, scheme)
    prove every key: CutoffKey { found.cutoffs.get(key) == again.cutoffs.get(key) } by {
      reordered_lookups_agree(
        key,
        found.cutoffs.get(key),
        again.cutoffs.get(key),
        records,
        reordered,
        scheme,
      )
    }

    prove every i, record in records {
      every j, moved in reordered {
        if identical(record, moved) { found.assignments[i] == again.assignments[j] }
      }
    } by {
      assignments_agree(
        found.assignments[i],
        again.assignments[j],
        found.cutoffs,
        again.cutoffs,
        record,
        scheme,
      )
    }
  }
}

// Records with equal values in the same groups get the same category, by the same rule.
pub proof fn equals_are_treated_equally(records: [Record], scheme: Scheme, i: Size, j: Size) {
  require i < records.size, j < records.size, are_alike(records[i], records[j], scheme)
  claim if classify(records, scheme) returns found { found.assignments[i] == found.assignments[j] }

  if classify(records, scheme) returns found {
    alike_records_agree(
      records[i],
      records[j],
      found.assignments[i],
      found.assignments[j],
      scheme,
      found.cutoffs,
    )
  }
}

// The records have equal values and are in the same groups, as far as the scheme looks.
spec fn are_alike(a: Record, b: Record, scheme: Scheme) -> Bool {
  every rule in scheme.rules {
    every condition in rule.conditions {
      known_value(a, condition.measure) == known_value(b, condition.measure)
        and if condition.criterion is :relative(selection, grouping) {
          (every limit in selection.eligibility {
            known_value(a, limit.measure) == known_value(b, limit.measure)
          })
            and every name in grouping.within + grouping.by {
              a.labels.get(name) == b.labels.get(name)
            }
        }
    }
  }
}

proof fn alike_records_agree(
  a: Record,
  b: Record,
  first: Assignment,
  second: Assignment,
  scheme: Scheme,
  cutoffs: Cutoffs,
) {
  require follows_from(first, a, scheme, cutoffs), follows_from(second, b, scheme, cutoffs)
  require are_alike(a, b, scheme)
  claim first == second
}

// Whatever rule a record gets, one that does at least as well on that rule's conditions, in the
// same groups, and is eligible for them, gets that rule or an earlier one.
pub proof fn nobody_is_passed_over(records: [Record], scheme: Scheme, ahead: Size, behind: Size) {
  require ahead < records.size, behind < records.size
  claim if classify(records, scheme) returns found
      and found.assignments[behind].rule is some(chosen)
      and every condition in scheme.rules[chosen].conditions {
        does_as_well(records[ahead], records[behind], condition)
      } {
    found.assignments[ahead].rule is some(rule) and rule <= chosen
  }

  if classify(records, scheme) returns found and found.assignments[behind].rule is some(chosen) {
    prove every index, condition in scheme.rules[chosen].conditions {
      if does_as_well(records[ahead], records[behind], condition) {
        passes(records[ahead], condition, chosen, index, found.cutoffs)
      }
    } by {
      better_passes(records[ahead], records[behind], chosen, index, found.cutoffs, records, scheme)
    }
  }
}

proof fn better_passes(
  record: Record,
  rival: Record,
  rule: Size,
  index: Size,
  cutoffs: Cutoffs,
  records: [Record],
  scheme: Scheme,
) {
  require rule < scheme.rules.size, index < scheme.rules[rule].conditions.size
  require every key: CutoffKey {
    if cutoffs.get(key) is some(cutoff) { is_cutoff_of_key(key, cutoff, records, scheme) }
  }

  spec condition = scheme.rules[rule].conditions[index]
  claim if does_as_well(record, rival, condition)
      and passes(rival, condition, rule, index, cutoffs) {
    passes(record, condition, rule, index, cutoffs)
  }
}

spec fn does_as_well(record: Record, rival: Record, condition: Condition) -> Bool {
  value = known_value(record, condition.measure) else return false
  other = known_value(rival, condition.measure) else return false
  match condition.criterion {
    :absolute(:at_least(_)) => value >= other
    :absolute(:at_most(_)) => value <= other
    :absolute(:nobody) => true
    :relative(selection, grouping) => {
      is_as_good = if selection.end is :top { value >= other } else { value <= other }
      is_as_good
        and is_eligible(record, selection.eligibility)
        and every name in grouping.within + grouping.by {
          record.labels.get(name) == rival.labels.get(name)
        }
    }
  }
}
