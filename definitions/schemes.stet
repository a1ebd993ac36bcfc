// What a condition or a scheme declares, and how two of them compare.
import /cutoff { Selection }
import /eligibility { Limit }
import /grouping { Grouping }
import /quota { Quota }
import /ranking { End, Ties }
import /scheme { Condition }
import /step { Step }

// The condition keeps all that its caller declared. The claims of `classify` start from there.
pub spec fn asks_for(
  condition: Condition,
  end: End,
  measure: Str,
  quota: Quota,
  grouping: Grouping,
  ties: Ties,
  eligibility: [Limit],
  only_remaining: Bool,
  step: Step,
) -> Bool {
  :relative(selection, among) = condition.criterion else return false
  condition.measure == measure
    and among == grouping
    and selection == Selection { end, quota, ties, eligibility, only_remaining, step }
}
