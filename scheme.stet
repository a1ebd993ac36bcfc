// Ordered rules, and how they give one record its category.
import ./cutoff { CutoffKey, Cutoffs, Selection }
import ./peers { Grouping, Member }
import ./record { Flaw, Record }
import ./threshold { Threshold }

// A record gets the category of the first rule that it meets, or else `otherwise`.
pub data Scheme { rules: List<Rule>, otherwise: Text }

// A record meets a rule by passing all of its conditions. Several rules may share a category.
pub data Rule { category: Text, conditions: List<Condition> }

pub data Condition { measure: Text, criterion: Criterion }
pub type Criterion = absolute(Threshold) | relative(Selection, Grouping)

// A record's category, and the index of the rule that gave it, which is none for `otherwise`.
pub data Assignment { category: Text, rule: Size? }

// Applies cutoffs as plain thresholds, without looking at any other record. They have to come from
// classifying with this same scheme, but the record needn't be one that was classified.
pub fn Scheme.assign(self, record: Record, cutoffs: Cutoffs) -> Assignment fails Flaw {
  for index, rule in @rules {
    if rule.is_met(index, record, cutoffs) {
      return Assignment { category: rule.category, rule: index }
    }
  }

  Assignment { category: @otherwise, rule: none }
}

fn Rule.is_met(self, rule_index: Size, record: Record, cutoffs: Cutoffs) -> Bool {
  for index, condition in @conditions {
    value = record.value(condition.measure) else return false
    threshold = match condition.criterion {
      :absolute(fixed) => fixed
      :relative(_, grouping) => {
        key = CutoffKey { rule: rule_index, condition: index, group: grouping.group_of(record) }
        cutoffs.get(key)?.threshold else fail Flaw.no_cutoff(key.group)
      }
    }

    if not threshold.admits(value) { return false }
  }

  true
}

// Reads what this condition needs from a record.
internal fn Condition.read_member(self, record: Record) -> Member fails Flaw {
  value = record.value(@measure)
  :relative(selection, grouping) = @criterion else return Member { group: [], value }

  // With negative parts, a running total can cross the same share more than once.
  if selection.quota is :share(_, _) and value is some(amount) and amount < 0 {
    fail :negative_share(@measure)
  }

  Member { group: grouping.group_of(record), value }
}
