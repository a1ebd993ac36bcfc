// Shows what follows from the claims of `classify` for the records of one result.
import ../cutoff { CutoffKey }
import ../peerrank { Classification }
import ../record { Record }
import ../report { Cutoffs, come_from, cutoffs_take_as_peers_do }
import ../scheme { Assignment, Scheme }
import ../definitions/assigning { follows_from, meets, passes }
import ../definitions/cutoffs { answers_lookup, belongs_in_listing, covers, is_cutoff_of_key }
import ../definitions/records { are_alike, does_as_well }
import ../definitions/standing { is_taken }
import ../definitions/validity { is_valid }

// This is all that `classify` claims when it succeeds.
pub spec fn is_result(found: Classification, records: [Record], scheme: Scheme) -> Bool {
  is_valid(records, scheme.rules)
    and come_from(found.cutoffs, scheme)
    and is_report(found.cutoffs, records, scheme)
    and (every key: CutoffKey { answers_lookup(key, found.cutoffs.get(key), records, scheme) })
    and found.assignments.size == records.size
    and every index, record in records {
      follows_from(found.assignments[index], record, scheme, found.cutoffs)
    }
}

pub spec fn is_report(cutoffs: Cutoffs, records: [Record], scheme: Scheme) -> Bool {
  (every key, cutoff in cutoffs.listed { belongs_in_listing(key, cutoff, records, scheme) })
    and every index, rule in scheme.rules {
      covers(cutoffs.listed, records, index, rule.conditions)
    }
}

pub proof fn alike_records_agree(
  a: Record,
  b: Record,
  first: Assignment,
  second: Assignment,
  scheme: Scheme,
  cutoffs: Cutoffs,
) {
  require follows_from(first, a, scheme, cutoffs), follows_from(second, b, scheme, cutoffs)
  require are_alike(a, b, scheme)
  claim first == second
}

pub proof fn better_passes_each(
  found: Classification,
  records: [Record],
  scheme: Scheme,
  record: Record,
  rival: Record,
  rule: Size,
) {
  require is_result(found, records, scheme), rule < scheme.rules.size
  require meets(rival, scheme.rules[rule], rule, found.cutoffs)
  claim every index, condition in scheme.rules[rule].conditions {
    if does_as_well(record, rival, condition) {
      passes(record, condition, rule, index, found.cutoffs)
    }
  } by {
    better_passes(record, rival, rule, index, found.cutoffs, records, scheme)
  }
}

proof fn better_passes(
  record: Record,
  rival: Record,
  rule: Size,
  index: Size,
  cutoffs: Cutoffs,
  records: [Record],
  scheme: Scheme,
) {
  require rule < scheme.rules.size, index < scheme.rules[rule].conditions.size
  require every key: CutoffKey {
    if cutoffs.get(key) is some(cutoff) { is_cutoff_of_key(key, cutoff, records, scheme) }
  }

  spec condition = scheme.rules[rule].conditions[index]
  claim if does_as_well(record, rival, condition)
      and passes(rival, condition, rule, index, cutoffs) {
    passes(record, condition, rule, index, cutoffs)
  }
}

pub proof fn taken_follows_result(
  found: Classification,
  records: [Record],
  scheme: Scheme,
  i: Size,
  count: Size,
) {
  require is_result(found, records, scheme), i < records.size, count <= scheme.rules.size
  claim is_taken(records[i], records, scheme.rules, count)
    == (found.assignments[i].rule is some(chosen) and chosen < count)

  if count > 0 {
    taken_follows_result(found, records, scheme, i, count - 1)
    cutoffs_take_as_peers_do(i, records, scheme, count - 1, found.cutoffs)
  }
}
