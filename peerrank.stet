// Assigns categories by ordered rules that mix absolute cutoffs with ranks, percentiles and
// cumulative shares within peer groups. Start with `classify`.

pub module

import json { Json }
import ./cutoff
import ./eligibility
import ./grouping
import ./quota
import ./ranking
import ./record
import ./report { come_from, find_cutoffs, get_answers_lookup }
import ./scheme
import ./step
import ./threshold
import ./definitions/assigning { follows_from }
import ./definitions/cutoffs { answers_lookup, belongs_in_listing, covers }
import ./definitions/schemes { asks_for }
import ./definitions/validity { is_first_bad_record, is_first_small_group, is_valid }

pub type Record = record.Record
pub type Flaw = record.Flaw
pub type BadRecord = record.BadRecord
pub type Scheme = scheme.Scheme
pub type Rule = scheme.Rule
pub type Condition = scheme.Condition
pub type Criterion = scheme.Criterion
pub type Assignment = scheme.Assignment
pub type Threshold = threshold.Threshold
pub type Grouping = grouping.Grouping
pub type LastResort = grouping.LastResort
pub type Selection = cutoff.Selection
pub type Limit = eligibility.Limit
pub type End = ranking.End
pub type Ties = ranking.Ties
pub type Quota = quota.Quota
pub type Fraction = quota.Fraction
pub type Rounding = quota.Rounding
pub type Step = step.Step
pub type Cutoffs = report.Cutoffs
pub type CutoffKey = cutoff.CutoffKey
pub type Cutoff = cutoff.Cutoff
pub type TooFewPeers = cutoff.TooFewPeers

pub data Classification is Json {
  // One for each record, in the records' order.
  assignments: List<Assignment>,
  // What each relative condition came to, for `Scheme.assign` to apply to later records.
  cutoffs: Cutoffs,
}

// Gives every record its category, and reports the cutoff that each relative condition turned into
// for each group.
pub fn classify(records: [Record], scheme: Scheme) -> Classification fails BadRecord | TooFewPeers {
  // Applying the reported cutoffs as plain thresholds reproduces every assignment.
  claim if succeeds {
    result.assignments.size == records.size and every index, record in records {
      follows_from(result.assignments[index], record, scheme, result.cutoffs)
    }
  }

  // Each cutoff comes from the right peers, fills its quota, settles ties as declared and names the
  // last value that got in, rounded to its step.
  claim if succeeds {
    every key, found in result.cutoffs.listed { belongs_in_listing(key, found, records, scheme) }
  }

  // No group is left out of the report.
  claim if succeeds {
    every index, rule in scheme.rules {
      covers(result.cutoffs.listed, records, index, rule.conditions)
    }
  }

  // A group that had no record has a cutoff just when it may borrow, and gets it from the right
  // peers.
  claim if succeeds {
    every key: CutoffKey {
      answers_lookup(key, result.cutoffs.get(key), records, scheme)
    }
  }

  // The cutoffs remember the conditions that made them.
  claim if succeeds { come_from(result.cutoffs, scheme) }

  // It accepts all valid input and refuses the rest, naming the first thing that's wrong.
  claim succeeds == is_valid(records, scheme.rules)
  claim if fails BadRecord(bad) { is_first_bad_record(bad, records, scheme.rules) }
  claim if fails TooFewPeers(small) { is_first_small_group(small, records, scheme.rules) }

  // So it always ends in one of those two ways, and the panic below is never reached.
  claim never panics
  claim terminates

  cutoffs = find_cutoffs(records, scheme)
  prove every key: CutoffKey { answers_lookup(key, cutoffs.get(key), records, scheme) } by {
    get_answers_lookup(cutoffs, key, records, scheme)
  }

  assignments = records.map(record => {
    scheme.assign_first_rule_met(record, cutoffs) catch _ {
      panic("finding the cutoffs checked every record")
    }
  })

  Classification { assignments, cutoffs }
}

// The value is `floor` or more.
pub fn at_least(measure: Str, floor: Int) -> Condition {
  claim result.measure == measure
  claim result.criterion is :absolute(fixed)
    and every value: Int { fixed.admits(value) == (value >= floor) }

  Condition { measure, criterion: :absolute(:at_least(floor)) }
}

// The value is `ceiling` or less.
pub fn at_most(measure: Str, ceiling: Int) -> Condition {
  claim result.measure == measure
  claim result.criterion is :absolute(fixed)
    and every value: Int { fixed.admits(value) == (value <= ceiling) }

  Condition { measure, criterion: :absolute(:at_most(ceiling)) }
}

// The value is among the highest of its peers. Only records that pass all of `eligibility` are
// peers, and with `only_remaining`, only those that no earlier rule took. Each cutoff is rounded
// down to a multiple of `step`, unless that's zero or would admit a peer that has no place.
pub fn top(
  measure: Str,
  quota: Quota,
  grouping: Grouping,
  ties: Ties,
  eligibility: [Limit] = [],
  only_remaining: Bool = false,
  step: Step = 1,
) -> Condition {
  claim asks_for(result, :top, measure, quota, grouping, ties, eligibility, only_remaining, step)

  selection = Selection { end: :top, quota, ties, eligibility, only_remaining, step }
  Condition { measure, criterion: :relative(selection, grouping) }
}

// The value is among the lowest of its peers, who are chosen as for `top`. A `step` rounds up.
pub fn bottom(
  measure: Str,
  quota: Quota,
  grouping: Grouping,
  ties: Ties,
  eligibility: [Limit] = [],
  only_remaining: Bool = false,
  step: Step = 1,
) -> Condition {
  claim asks_for(result, :bottom, measure, quota, grouping, ties, eligibility, only_remaining, step)

  selection = Selection { end: :bottom, quota, ties, eligibility, only_remaining, step }
  Condition { measure, criterion: :relative(selection, grouping) }
}

pub fn percent(part: Int) -> Fraction {
  require 0 <= part <= 100
  claim result.part * 100 == part * result.whole

  Fraction { part, whole: 100 }
}
