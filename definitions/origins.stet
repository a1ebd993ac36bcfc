// What a `Cutoffs` remembers of how it was made. This is a part, since it reads a private field.
part of report

// The scheme has just the conditions that made the cutoffs, in the same rules and order.
pub spec fn come_from(cutoffs: Cutoffs, scheme: Scheme) -> Bool {
  cutoffs.origins.size == scheme.rules.size and every rule_index, rule in scheme.rules {
    origins = cutoffs.origins[rule_index]
    origins.size == rule.conditions.size
      and every index, condition in rule.conditions { origins[index].condition == condition }
  }
}

// The wider groups' cutoffs are all there, and are right for these records.
spec fn can_lend(cutoffs: Cutoffs, records: [Record], scheme: Scheme) -> Bool {
  every rule_index, of_rule in cutoffs.origins {
    every origin in of_rule {
      peers = peers_of(origin.condition, records, scheme.rules, rule_index)
      are_wider_of_peers(origin.wider, origin.condition, peers)
    }
  }
}
