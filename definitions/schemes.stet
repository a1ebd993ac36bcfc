// What a condition or a scheme declares, and how two of them compare.
import ../cutoff { Selection }
import ../eligibility { Limit }
import ../grouping { Grouping }
import ../quota { Quota }
import ../ranking { End, Ties }
import ../scheme { Condition, Rule, Scheme }
import ../step { Step }

// The condition keeps all that its caller declared. The claims of `classify` start from there.
pub spec fn asks_for(
  condition: Condition,
  end: End,
  measure: Str,
  quota: Quota,
  grouping: Grouping,
  ties: Ties,
  eligibility: [Limit],
  only_remaining: Bool,
  step: Step,
) -> Bool {
  :relative(selection, among) = condition.criterion else return false
  condition.measure == measure
    and among == grouping
    and selection == Selection { end, quota, ties, eligibility, only_remaining, step }
}

// The categories' names may differ.
pub spec fn have_same_conditions(a: Scheme, b: Scheme) -> Bool {
  a.rules.size == b.rules.size
    and every index, rule in a.rules { rule.conditions == b.rules[index].conditions }
}

// Every relative condition has a minimum size.
pub spec fn always_borrows(scheme: Scheme) -> Bool {
  every rule in scheme.rules {
    every condition in rule.conditions {
      if condition.criterion is :relative(_, grouping) { grouping.min_size >= 1 }
    }
  }
}

pub spec fn differ_only_in_steps(a: [Rule], b: [Rule]) -> Bool {
  a.size == b.size and every rule_index, rule in a {
    other = b[rule_index]
    rule.category == other.category
      and rule.conditions.size == other.conditions.size
      and every index, condition in rule.conditions {
        differ_only_in_step(condition, other.conditions[index])
      }
  }
}

pub spec fn differ_only_in_step(a: Condition, b: Condition) -> Bool {
  :relative(selection, grouping) = a.criterion else return a == b
  a.measure == b.measure
    and b.criterion is :relative(other, among)
    and among == grouping
    and other == Selection { ..selection, step: other.step }
}

pub spec fn step_of(condition: Condition) -> Step {
  if condition.criterion is :relative(selection, _) { selection.step } else { 1 }
}
