// Ordered rules, and how they give one record its category.
import json { Json }
import ./cutoff { CutoffKey, Selection }
import ./eligibility { test_limits_until_missed }
import ./grouping { Grouping }
import ./record { Flaw, Record }
import ./report { Cutoffs, come_from }
import ./threshold { Threshold }
import ./definitions/assigning {
  blocks_rule, blocks_scheme, can_decide, can_decide_rules, follows_from, meets,
}

// A record gets the category of the first rule that it meets, or else `otherwise`.
pub data Scheme is Json { rules: List<Rule>, otherwise: Text }

// A record meets a rule by passing all of its conditions. Several rules may share a category.
pub data Rule { category: Text, conditions: List<Condition> }

pub data Condition { measure: Text, criterion: Criterion }
pub type Criterion = absolute(Threshold) | relative(Selection, Grouping)

// A record's category, and the index of the rule that gave it, which is none for `otherwise`.
pub data Assignment { category: Text, rule: Size? }

// Applies cutoffs as plain thresholds, without looking at any other record. They have to come from
// classifying with these same conditions, but the record needn't be one that was classified.
pub fn Scheme.assign(self, record: Record, cutoffs: Cutoffs) -> Assignment fails Flaw {
  claim if succeeds { follows_from(result, record, self, cutoffs) }

  // It refuses other rules' cutoffs. Otherwise it fails just when something that it needs is
  // missing, and names the first such thing.
  claim if not come_from(cutoffs, self) { fails :other_rules }
  claim if come_from(cutoffs, self) {
    succeeds == can_decide_rules(record, self, @rules.size, cutoffs)
      and if fails flaw { blocks_scheme(flaw, record, self, cutoffs) }
  }

  // A later record adds nothing to a total, so its sign can't matter.
  claim never fails :negative_share(_)

  claim never panics
  claim terminates

  if not cutoffs.are_made_by(self) { fail :other_rules }
  @assign_first_rule_met(record, cutoffs)
}

// `assign` for cutoffs that are known to be this scheme's own, so that `classify` needn't compare
// the conditions for every record.
internal fn Scheme.assign_first_rule_met(self, record: Record, cutoffs: Cutoffs) -> Assignment
    fails Flaw {
  proved require come_from(cutoffs, self)
  claim if succeeds { follows_from(result, record, self, cutoffs) }
  claim succeeds == can_decide_rules(record, self, @rules.size, cutoffs)
  claim if fails flaw { blocks_scheme(flaw, record, self, cutoffs) }

  for index, rule in @rules {
    if rule.is_met(index, record, cutoffs) {
      return Assignment { category: rule.category, rule: index }
    }
  }

  Assignment { category: @otherwise, rule: none }
}

internal fn Rule.is_met(self, rule_index: Size, record: Record, cutoffs: Cutoffs) -> Bool {
  claim if succeeds { result == meets(record, self, rule_index, cutoffs) }
  claim succeeds == can_decide(record, self, rule_index, cutoffs)
  claim if fails flaw { blocks_rule(flaw, record, self, rule_index, cutoffs) }

  for index, condition in @conditions {
    value = record.value(condition.measure) else return false
    threshold = match condition.criterion {
      :absolute(fixed) => fixed
      :relative(selection, grouping) => {
        if not test_limits_until_missed(record, selection.eligibility) { return false }
        key = CutoffKey { rule: rule_index, condition: index, group: grouping.group_of(record) }
        cutoffs.threshold(key) else fail Flaw.no_cutoff(key.group)
      }
    }

    if not threshold.admits(value) { return false }
  }

  true
}

internal fn Condition.ranks_remaining(self) -> Bool {
  @criterion is :relative(selection, _) and selection.only_remaining
}
