// The package's promises that span several calls or records. Those about one call are the claims of
// `classify` and `Scheme.assign`. Each promise is its `require` and `claim` lines, whose words are
// in definitions/. The lines after those only cite lemmas, and a reader can skip them.
import json
import ./cutoff { CutoffKey }
import ./eligibility { Limit }
import ./peerrank { Classification, at_least, at_most, classify }
import ./record { Record }
import ./report { Cutoffs }
import ./scheme { Scheme }
import ./definitions/cutoffs { is_compared_zero }
import ./definitions/records { adds_blank, are_alike, does_as_well, is_in, known_value }
import ./definitions/rounding { differs_only_by_rounding }
import ./definitions/schemes { always_borrows, differ_only_in_steps, have_same_conditions }
import ./definitions/standing { is_peer, is_taken, peers_of }
import ./definitions/validity { is_valid, lacks_peers }
import ./proofs/order {
  assign_agrees, padded_results_agree, reordered_results_agree, reordering_is_valid,
}
import ./proofs/results { alike_records_agree, better_passes_each, taken_follows_result }
import ./proofs/steps { steps_keep_assignment, steps_keep_lookups, steps_keep_validity }
import ./proofs/unique { widest_groups_agree }
import ./proofs/zeros { zero_gets_in }

// SPEC.md's rules. Its other one, that a tie is in or out as a whole, is part of what `classify`
// claims of each cutoff: see `has_place`.

// Records with equal values in the same groups get the same category, by the same rule.
pub proof fn equals_are_treated_equally(records: [Record], scheme: Scheme, i: Size, j: Size) {
  require i < records.size, j < records.size, are_alike(records[i], records[j], scheme)
  claim if classify(records, scheme) returns found { found.assignments[i] == found.assignments[j] }

  if classify(records, scheme) returns found {
    (first, second) = (found.assignments[i], found.assignments[j])
    alike_records_agree(records[i], records[j], first, second, scheme, found.cutoffs)
  }
}

// Given the reported cutoffs, `assign` accepts every classified record and agrees with `classify`.
pub proof fn assign_reproduces(records: [Record], scheme: Scheme, i: Size) {
  require i < records.size
  claim if classify(records, scheme) returns found {
    scheme.assign(records[i], found.cutoffs) == found.assignments[i]
  }
}

// Categories.

// However a record ranks, it never gets a rule whose floor or ceiling it misses.
pub proof fn floors_are_never_waived(
  records: [Record],
  scheme: Scheme,
  i: Size,
  measure: Text,
  bound: Int,
) {
  require i < records.size
  claim if classify(records, scheme) returns found and found.assignments[i].rule is some(chosen) {
    every condition in scheme.rules[chosen].conditions {
      if condition == at_least(measure, bound) {
        known_value(records[i], measure) is some(value) and value >= bound
      } else if condition == at_most(measure, bound) {
        known_value(records[i], measure) is some(value) and value <= bound
      }
    }
  }
}

// Whatever rule a record gets, one that does at least as well on that rule's conditions, in the
// same groups, and is eligible for them, gets that rule or an earlier one.
pub proof fn nobody_is_passed_over(records: [Record], scheme: Scheme, ahead: Size, behind: Size) {
  require ahead < records.size, behind < records.size
  claim if classify(records, scheme) returns found
      and found.assignments[behind].rule is some(chosen)
      and every condition in scheme.rules[chosen].conditions {
        does_as_well(records[ahead], records[behind], condition)
      } {
    found.assignments[ahead].rule is some(rule) and rule <= chosen
  }

  if classify(records, scheme) returns found and found.assignments[behind].rule is some(chosen) {
    better_passes_each(found, records, scheme, records[ahead], records[behind], chosen)
  }
}

// A bottom share above 0% takes every peer that sold nothing, whatever the rounding and the ties,
// unless its group is too small to compare.
pub proof fn bottom_shares_take_zeros(records: [Record], scheme: Scheme, key: CutoffKey, i: Size) {
  require i < records.size
  claim if classify(records, scheme) returns found and found.cutoffs.get(key) is some(cutoff) {
    if is_compared_zero(records[i], key, cutoff, records, scheme) { cutoff.threshold.admits(0) }
  }

  if classify(records, scheme) returns found and found.cutoffs.get(key) is some(cutoff) {
    zero_gets_in(key, cutoff, records, scheme, i)
  }
}

// Reordering the records changes nobody's category and no cutoff, and can't get them refused.
pub proof fn order_is_ignored(records: [Record], reordered: [Record], scheme: Scheme) {
  require is_permutation(records, reordered)
  claim if classify(records, scheme) returns found {
    classify(reordered, scheme) returns again
      and again.cutoffs.listed == found.cutoffs.listed
      and (every key: CutoffKey { found.cutoffs.get(key) == again.cutoffs.get(key) })
      and every i, record in records {
        every j, moved in reordered {
          if identical(record, moved) { found.assignments[i] == again.assignments[j] }
        }
      }
  }

  if is_valid(records, scheme.rules) { reordering_is_valid(records, reordered, scheme.rules) }

  if classify(records, scheme) returns found and classify(reordered, scheme) returns again {
    reordered_results_agree(found, again, records, reordered, scheme)
  }
}

// Peers.

// A record never gets a rule without being one of the peers for each of its relative conditions.
pub proof fn only_peers_pass(records: [Record], scheme: Scheme, i: Size) {
  require i < records.size
  claim if classify(records, scheme) returns found and found.assignments[i].rule is some(chosen) {
    every condition in scheme.rules[chosen].conditions {
      if condition.criterion is :relative(_, _) {
        is_peer(records[i], condition, is_taken(records[i], records, scheme.rules, chosen))
      }
    }
  }

  if classify(records, scheme) returns found and found.assignments[i].rule is some(chosen) {
    taken_means_assigned(records, scheme, i, chosen)
  }
}

// However good its value, and whatever the cutoffs, a record never gets a rule for which it misses
// a test of eligibility, or has no known value to test.
pub proof fn eligibility_is_never_waived(
  record: Record,
  scheme: Scheme,
  cutoffs: Cutoffs,
  measure: Text,
  bound: Int,
) {
  claim if scheme.assign(record, cutoffs) returns assignment and assignment.rule is some(chosen) {
    every condition in scheme.rules[chosen].conditions {
      if condition.criterion is :relative(selection, _) {
        every limit in selection.eligibility {
          if limit == Limit.at_least(measure, bound) {
            known_value(record, measure) is some(value) and value >= bound
          } else if limit == Limit.at_most(measure, bound) {
            known_value(record, measure) is some(value) and value <= bound
          }
        }
      }
    }
  }
}

// The claims about peers leave out just the records that the result shows an earlier rule taking.
pub proof fn taken_means_assigned(records: [Record], scheme: Scheme, i: Size, count: Size) {
  require i < records.size, count <= scheme.rules.size
  claim if classify(records, scheme) returns found {
    is_taken(records[i], records, scheme.rules, count)
      == (found.assignments[i].rule is some(chosen) and chosen < count)
  }

  if classify(records, scheme) returns found {
    taken_follows_result(found, records, scheme, i, count)
  }
}

// Later records.

// Cutoffs only give a category under the conditions that made them. Under any others every record
// is refused, and under the same ones none is refused for that reason.
pub proof fn cutoffs_keep_to_their_rules(
  records: [Record],
  maker: Scheme,
  user: Scheme,
  later: Record,
) {
  claim if classify(records, maker) returns found {
    (user.assign(later, found.cutoffs) fails :other_rules) == not have_same_conditions(maker, user)
  }
}

// A later record is only refused for want of a cutoff if no classified record was in its group,
// and either that grouping never borrows or `classify` would have refused the group as too small.
pub proof fn only_new_groups_lack_cutoffs(records: [Record], scheme: Scheme, later: Record) {
  claim if classify(records, scheme) returns found
      and scheme.assign(later, found.cutoffs) fails :no_cutoff(group) {
    any rule_index, rule in scheme.rules {
      any condition in rule.conditions {
        condition.criterion is :relative(_, grouping)
          and is_in(later, group, grouping)
          and (every record in records { not is_in(record, group, grouping) })
          and (grouping.min_size == 0
            or lacks_peers(
              later,
              peers_of(condition, records, scheme.rules, rule_index),
              condition,
            ))
      }
    }
  }

  widest_groups_agree(later, records, scheme)
}

// Where small groups borrow, one more record with no known value changes no group's cutoff, even if
// it's the first of its group. So a new group gets just what a small classified group does.
pub proof fn new_groups_borrow_like_small_ones(
  records: [Record],
  padded: [Record],
  scheme: Scheme,
  later: Record,
) {
  require adds_blank(padded, records), always_borrows(scheme)
  claim if classify(records, scheme) returns found and classify(padded, scheme) returns again {
    (every key: CutoffKey { found.cutoffs.get(key) == again.cutoffs.get(key) })
      and if scheme.assign(later, again.cutoffs) returns assignment {
        scheme.assign(later, found.cutoffs) == assignment
      }
  }

  if classify(records, scheme) returns found and classify(padded, scheme) returns again {
    padded_results_agree(found, again, records, padded, scheme)
    assign_agrees(again.cutoffs, found.cutoffs, later, scheme)
  }
}

// Steps.

// Declaring, changing or dropping steps changes no record's assignment, and can't get the records
// refused.
pub proof fn steps_change_no_category(records: [Record], scheme: Scheme, stepped: Scheme, i: Size) {
  require i < records.size
  require differ_only_in_steps(scheme.rules, stepped.rules), scheme.otherwise == stepped.otherwise
  claim if classify(records, scheme) returns found {
    classify(records, stepped) returns again and found.assignments[i] == again.assignments[i]
  }

  if is_valid(records, scheme.rules) { steps_keep_validity(records, scheme.rules, stepped.rules) }

  if classify(records, scheme) returns found and classify(records, stepped) returns again {
    steps_keep_assignment(found, again, records, scheme, stepped, i)
  }
}

// Take any cutoff, listed or borrowed, of a condition with no step. Declaring steps changes only
// its number, never makes it stricter, and moves it by less than that condition's step. No
// change of step makes a number zero, or decides whether a value of zero passes.
pub proof fn steps_only_round_numbers(
  records: [Record],
  scheme: Scheme,
  stepped: Scheme,
  key: CutoffKey,
) {
  require differ_only_in_steps(scheme.rules, stepped.rules)
  claim if classify(records, scheme) returns found and classify(records, stepped) returns again {
    match found.cutoffs.get(key) {
      none => again.cutoffs.get(key) is none
      some(cutoff) => again.cutoffs.get(key) is some(rounded)
        and differs_only_by_rounding(
          rounded,
          cutoff,
          stepped.rules[key.rule].conditions[key.condition],
          scheme.rules[key.rule].conditions[key.condition],
        )
    }
  }

  if classify(records, scheme) returns found and classify(records, stepped) returns again {
    steps_keep_lookups(
      key,
      found.cutoffs.get(key),
      again.cutoffs.get(key),
      records,
      scheme,
      stepped,
    )
  }
}

// Saving.

// Any scheme and any result are read back from JSON exactly, down to the order of the cutoffs. So
// whatever holds of fresh ones holds of loaded ones.
pub proof fn saving_loses_nothing(scheme: Scheme, found: Classification) {
  claim json.try_decode<Scheme>(json.encode(scheme)) == scheme
  claim if json.encode(found) returns text
      and json.try_decode<Classification>(text) returns loaded {
    identical(loaded, found)
  }

  // The same goes for the strict reader, which is the one that README.md shows.
  claim if json.encode(scheme) returns text { json.decode_strict<Scheme>(text) == scheme }
  claim if json.encode(found) returns text {
    json.decode_strict<Classification>(text) returns loaded and identical(loaded, found)
  }

  maps_go_by_entries()
}
