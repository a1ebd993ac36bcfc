// Which rule a record gets from a scheme's cutoffs, and what can be missing for that.
import ../cutoff { CutoffKey }
import ../record { Flaw, Record }
import ../report { Cutoffs }
import ../scheme { Assignment, Condition, Rule, Scheme }
import ./records {
  blocks_limits, can_test_limits, is_eligible, is_first_missing, is_in, known_value,
}

// The assignment is that of the first rule whose thresholds all admit the record.
pub spec fn follows_from(
  assignment: Assignment,
  record: Record,
  scheme: Scheme,
  cutoffs: Cutoffs,
) -> Bool {
  chosen = assignment.rule else scheme.rules.size
  if chosen > scheme.rules.size { return false }
  if any earlier in 0..chosen { meets(record, scheme.rules[earlier], earlier, cutoffs) } {
    return false
  }

  if assignment.rule is none { return assignment.category == scheme.otherwise }
  scheme.rules.get(chosen) is some(rule)
    and meets(record, rule, chosen, cutoffs)
    and assignment.category == rule.category
}

pub spec fn meets(record: Record, rule: Rule, rule_index: Size, cutoffs: Cutoffs) -> Bool {
  every index, condition in rule.conditions {
    passes(record, condition, rule_index, index, cutoffs)
  }
}

pub spec fn passes(
  record: Record,
  condition: Condition,
  rule_index: Size,
  index: Size,
  cutoffs: Cutoffs,
) -> Bool {
  value = known_value(record, condition.measure) else return false
  match condition.criterion {
    :absolute(threshold) => threshold.admits(value)
    :relative(selection, grouping) => is_eligible(record, selection.eligibility)
      and any key: CutoffKey {
        key.rule == rule_index
          and key.condition == index
          and is_in(record, key.group, grouping)
          and cutoffs.get(key) is some(cutoff)
          and cutoff.threshold.admits(value)
      }
  }
}

// A rule is only needed if the record meets no earlier one.
spec fn reaches_rule(record: Record, scheme: Scheme, rule_index: Int, cutoffs: Cutoffs) -> Bool {
  every index, rule in scheme.rules {
    if index < rule_index { not meets(record, rule, index, cutoffs) }
  }
}

// A condition is only needed if the record passes the earlier ones of its rule.
spec fn reaches_condition(
  record: Record,
  rule: Rule,
  rule_index: Size,
  index: Int,
  cutoffs: Cutoffs,
) -> Bool {
  every earlier, condition in rule.conditions {
    if earlier < index { passes(record, condition, rule_index, earlier, cutoffs) }
  }
}

// Nothing is missing for those of the first `count` rules that the record reaches.
pub spec fn can_decide_rules(record: Record, scheme: Scheme, count: Int, cutoffs: Cutoffs) -> Bool {
  every index, rule in scheme.rules {
    if index < count and reaches_rule(record, scheme, index, cutoffs) {
      can_decide(record, rule, index, cutoffs)
    }
  }
}

pub spec fn can_decide(record: Record, rule: Rule, rule_index: Size, cutoffs: Cutoffs) -> Bool {
  every index, condition in rule.conditions {
    if reaches_condition(record, rule, rule_index, index, cutoffs) {
      can_test(record, condition, rule_index, index, cutoffs)
    }
  }
}

// An unknown value or a missed limit settles the answer, so nothing after it is needed.
pub spec fn can_test(
  record: Record,
  condition: Condition,
  rule_index: Size,
  index: Size,
  cutoffs: Cutoffs,
) -> Bool {
  if not record.values.has(condition.measure) { return false }
  if known_value(record, condition.measure) is none { return true }
  :relative(selection, grouping) = condition.criterion else return true
  if not can_test_limits(record, selection.eligibility) { return false }
  if not is_eligible(record, selection.eligibility) { return true }
  any key: CutoffKey {
    key.rule == rule_index
      and key.condition == index
      and is_in(record, key.group, grouping)
      and cutoffs.get(key) is not none
  }
}

// The flaw is what's missing for the first rule that can't be decided.
pub spec fn blocks_scheme(flaw: Flaw, record: Record, scheme: Scheme, cutoffs: Cutoffs) -> Bool {
  any index, rule in scheme.rules {
    can_decide_rules(record, scheme, index, cutoffs)
      and reaches_rule(record, scheme, index, cutoffs)
      and blocks_rule(flaw, record, rule, index, cutoffs)
  }
}

// The flaw is what's missing for a condition that the record reaches.
pub spec fn blocks_rule(
  flaw: Flaw,
  record: Record,
  rule: Rule,
  rule_index: Size,
  cutoffs: Cutoffs,
) -> Bool {
  any index, condition in rule.conditions {
    reaches_condition(record, rule, rule_index, index, cutoffs)
      and blocks_condition(flaw, record, condition, rule_index, index, cutoffs)
  }
}

spec fn blocks_condition(
  flaw: Flaw,
  record: Record,
  condition: Condition,
  rule_index: Size,
  index: Size,
  cutoffs: Cutoffs,
) -> Bool {
  if not record.values.has(condition.measure) {
    return flaw is :no_measure(measure) and measure == condition.measure
  }

  if known_value(record, condition.measure) is none { return false }
  :relative(selection, grouping) = condition.criterion else return false
  if not is_eligible(record, selection.eligibility) {
    return flaw is :no_measure(measure) and blocks_limits(measure, record, selection.eligibility)
  }

  match flaw {
    :no_label(name) => is_first_missing(name, record, grouping)
    :no_cutoff(group) => is_in(record, group, grouping)
      and cutoffs.get(CutoffKey { rule: rule_index, condition: index, group }) is none
    :no_measure(_) | :negative_share(_) | :other_rules => false
  }
}
