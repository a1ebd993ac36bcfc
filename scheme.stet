// Ordered rules, and how they give one record its category.
import ./record { Flaw, Record }
import ./threshold { Threshold }

// A record gets the category of the first rule that it meets, or else `otherwise`.
pub data Scheme { rules: List<Rule>, otherwise: Text }

// A record meets a rule by passing all of its conditions. Several rules may share a category.
pub data Rule { category: Text, conditions: List<Condition> }

pub data Condition { measure: Text, criterion: Criterion }
pub type Criterion = absolute(Threshold)

// A record's category, and the index of the rule that gave it, which is none for `otherwise`.
pub data Assignment { category: Text, rule: Size? }

pub fn Scheme.assign(self, record: Record) -> Assignment fails Flaw {
  for index, rule in @rules {
    if rule.conditions.all(condition => condition.passes(record)) {
      return Assignment { category: rule.category, rule: index }
    }
  }

  Assignment { category: @otherwise, rule: none }
}

fn Condition.passes(self, record: Record) -> Bool {
  value = record.value(@measure) else return false
  match @criterion {
    :absolute(threshold) => threshold.admits(value)
  }
}
