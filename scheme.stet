// Ordered rules, and how they give one record its category.
import json { Json }
import ./cutoff { CutoffKey, Selection }
import ./eligibility { blocks_limits, can_test_limits, is_eligible, passes_limits }
import ./peers { Grouping, Member, is_first_missing, is_in }
import ./record { Flaw, Record, known_value }
import ./report { Cutoffs, come_from }
import ./standing { is_peer }
import ./threshold { Threshold }
import ./validity { is_first_flaw, is_readable }

// A record gets the category of the first rule that it meets, or else `otherwise`.
pub data Scheme is Json { rules: List<Rule>, otherwise: Text }

// A record meets a rule by passing all of its conditions. Several rules may share a category.
pub data Rule { category: Text, conditions: List<Condition> }

pub data Condition { measure: Text, criterion: Criterion }
pub type Criterion = absolute(Threshold) | relative(Selection, Grouping)

// A record's category, and the index of the rule that gave it, which is none for `otherwise`.
pub data Assignment { category: Text, rule: Size? }

// Applies cutoffs as plain thresholds, without looking at any other record. They have to come from
// classifying with these same conditions, but the record needn't be one that was classified.
pub fn Scheme.assign(self, record: Record, cutoffs: Cutoffs) -> Assignment fails Flaw {
  claim if succeeds { follows_from(result, record, self, cutoffs) }

  // It refuses other rules' cutoffs. Otherwise it fails just when something that it needs is
  // missing, and names the first such thing.
  claim if not come_from(cutoffs, self) { fails :other_rules }
  claim if come_from(cutoffs, self) {
    succeeds == can_decide_rules(record, self, @rules.size, cutoffs)
      and if fails flaw { blocks_scheme(flaw, record, self, cutoffs) }
  }

  // A later record adds nothing to a total, so its sign can't matter.
  claim never fails :negative_share(_)

  claim never panics
  claim terminates

  if not cutoffs.are_made_by(self) { fail :other_rules }
  @assign_first_rule_met(record, cutoffs)
}

// `assign` for cutoffs that are known to be this scheme's own, so that `classify` needn't compare
// the conditions for every record.
internal fn Scheme.assign_first_rule_met(self, record: Record, cutoffs: Cutoffs) -> Assignment
    fails Flaw {
  proved require come_from(cutoffs, self)
  claim if succeeds { follows_from(result, record, self, cutoffs) }
  claim succeeds == can_decide_rules(record, self, @rules.size, cutoffs)
  claim if fails flaw { blocks_scheme(flaw, record, self, cutoffs) }

  for index, rule in @rules {
    if rule.is_met(index, record, cutoffs) {
      return Assignment { category: rule.category, rule: index }
    }
  }

  Assignment { category: @otherwise, rule: none }
}

internal fn Rule.is_met(self, rule_index: Size, record: Record, cutoffs: Cutoffs) -> Bool {
  claim if succeeds { result == meets(record, self, rule_index, cutoffs) }
  claim succeeds == can_decide(record, self, rule_index, cutoffs)
  claim if fails flaw { blocks_rule(flaw, record, self, rule_index, cutoffs) }

  for index, condition in @conditions {
    value = record.value(condition.measure) else return false
    threshold = match condition.criterion {
      :absolute(fixed) => fixed
      :relative(selection, grouping) => {
        if not passes_limits(record, selection.eligibility) { return false }
        key = CutoffKey { rule: rule_index, condition: index, group: grouping.group_of(record) }
        cutoffs.threshold(key) else fail Flaw.no_cutoff(key.group)
      }
    }

    if not threshold.admits(value) { return false }
  }

  true
}

internal fn Condition.ranks_remaining(self) -> Bool {
  @criterion is :relative(selection, _) and selection.only_remaining
}

// Reads what this condition needs from a record, which an earlier rule may have taken.
internal fn Condition.read_member(self, record: Record, was_taken: Bool) -> Member fails Flaw {
  claim succeeds == is_readable(record, self, was_taken)
  claim if fails flaw { is_first_flaw(flaw, record, self, was_taken) }
  claim if succeeds and @criterion is :relative(_, grouping) {
    is_in(record, result.group, grouping)
      and result.value
        == if is_peer(record, self, was_taken) { known_value(record, @measure) } else { none }
  }

  var value = record.value(@measure)
  :relative(selection, grouping) = @criterion else return Member { group: [], value }

  if selection.only_remaining and was_taken { value = none }

  // This goes on after a miss, since even a record that isn't a peer has to have every measure.
  spec before = value
  for at, limit in selection.eligibility {
    invariant value == if is_eligible(record, selection.eligibility[..at]) { before } else { none }

    if not limit.admits(record) { value = none }
  }

  // With negative parts, a running total can cross the same share more than once.
  if selection.quota is :share(_, _) and value is some(amount) and amount < 0 {
    fail :negative_share(@measure)
  }

  Member { group: grouping.group_of(record), value }
}

// The assignment is that of the first rule whose thresholds all admit the record.
pub spec fn follows_from(
  assignment: Assignment,
  record: Record,
  scheme: Scheme,
  cutoffs: Cutoffs,
) -> Bool {
  chosen = assignment.rule else scheme.rules.size
  if chosen > scheme.rules.size { return false }
  if any earlier in 0..chosen { meets(record, scheme.rules[earlier], earlier, cutoffs) } {
    return false
  }

  if assignment.rule is none { return assignment.category == scheme.otherwise }
  scheme.rules.get(chosen) is some(rule)
    and meets(record, rule, chosen, cutoffs)
    and assignment.category == rule.category
}

pub spec fn meets(record: Record, rule: Rule, rule_index: Size, cutoffs: Cutoffs) -> Bool {
  every index, condition in rule.conditions {
    passes(record, condition, rule_index, index, cutoffs)
  }
}

pub spec fn passes(
  record: Record,
  condition: Condition,
  rule_index: Size,
  index: Size,
  cutoffs: Cutoffs,
) -> Bool {
  value = known_value(record, condition.measure) else return false
  match condition.criterion {
    :absolute(threshold) => threshold.admits(value)
    :relative(selection, grouping) => is_eligible(record, selection.eligibility)
      and any key: CutoffKey {
        key.rule == rule_index
          and key.condition == index
          and is_in(record, key.group, grouping)
          and cutoffs.get(key) is some(cutoff)
          and cutoff.threshold.admits(value)
      }
  }
}

// A rule is only needed if the record meets no earlier one.
spec fn reaches_rule(record: Record, scheme: Scheme, rule_index: Int, cutoffs: Cutoffs) -> Bool {
  every index, rule in scheme.rules {
    if index < rule_index { not meets(record, rule, index, cutoffs) }
  }
}

// A condition is only needed if the record passes the earlier ones of its rule.
spec fn reaches_condition(
  record: Record,
  rule: Rule,
  rule_index: Size,
  index: Int,
  cutoffs: Cutoffs,
) -> Bool {
  every earlier, condition in rule.conditions {
    if earlier < index { passes(record, condition, rule_index, earlier, cutoffs) }
  }
}

// Nothing is missing for those of the first `count` rules that the record reaches.
pub spec fn can_decide_rules(record: Record, scheme: Scheme, count: Int, cutoffs: Cutoffs) -> Bool {
  every index, rule in scheme.rules {
    if index < count and reaches_rule(record, scheme, index, cutoffs) {
      can_decide(record, rule, index, cutoffs)
    }
  }
}

pub spec fn can_decide(record: Record, rule: Rule, rule_index: Size, cutoffs: Cutoffs) -> Bool {
  every index, condition in rule.conditions {
    if reaches_condition(record, rule, rule_index, index, cutoffs) {
      can_test(record, condition, rule_index, index, cutoffs)
    }
  }
}

// An unknown value or a missed limit settles the answer, so nothing after it is needed.
pub spec fn can_test(
  record: Record,
  condition: Condition,
  rule_index: Size,
  index: Size,
  cutoffs: Cutoffs,
) -> Bool {
  if not record.values.has(condition.measure) { return false }
  if known_value(record, condition.measure) is none { return true }
  :relative(selection, grouping) = condition.criterion else return true
  if not can_test_limits(record, selection.eligibility) { return false }
  if not is_eligible(record, selection.eligibility) { return true }
  any key: CutoffKey {
    key.rule == rule_index
      and key.condition == index
      and is_in(record, key.group, grouping)
      and cutoffs.get(key) is not none
  }
}

// The flaw is what's missing for the first rule that can't be decided.
spec fn blocks_scheme(flaw: Flaw, record: Record, scheme: Scheme, cutoffs: Cutoffs) -> Bool {
  any index, rule in scheme.rules {
    can_decide_rules(record, scheme, index, cutoffs)
      and reaches_rule(record, scheme, index, cutoffs)
      and blocks_rule(flaw, record, rule, index, cutoffs)
  }
}

// The flaw is what's missing for a condition that the record reaches.
spec fn blocks_rule(
  flaw: Flaw,
  record: Record,
  rule: Rule,
  rule_index: Size,
  cutoffs: Cutoffs,
) -> Bool {
  any index, condition in rule.conditions {
    reaches_condition(record, rule, rule_index, index, cutoffs)
      and blocks_condition(flaw, record, condition, rule_index, index, cutoffs)
  }
}

spec fn blocks_condition(
  flaw: Flaw,
  record: Record,
  condition: Condition,
  rule_index: Size,
  index: Size,
  cutoffs: Cutoffs,
) -> Bool {
  if not record.values.has(condition.measure) {
    return flaw is :no_measure(measure) and measure == condition.measure
  }

  if known_value(record, condition.measure) is none { return false }
  :relative(selection, grouping) = condition.criterion else return false
  if not is_eligible(record, selection.eligibility) {
    return flaw is :no_measure(measure) and blocks_limits(measure, record, selection.eligibility)
  }

  match flaw {
    :no_label(name) => is_first_missing(name, record, grouping)
    :no_cutoff(group) => is_in(record, group, grouping)
      and cutoffs.get(CutoffKey { rule: rule_index, condition: index, group }) is none
    :no_measure(_) | :negative_share(_) | :other_rules => false
  }
}
