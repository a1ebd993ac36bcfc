// Shows that schemes which differ only in their steps have the same peers, rule by rule, since a
// cutoff admits the same peers whatever it's rounded to.
import ../cutoff { Cutoff, CutoffKey }
import ../grouping { Group }
import ../peerrank { Classification }
import ../record { Record }
import ../scheme { Condition, Rule, Scheme }
import ../threshold { Threshold }
import ../definitions/cutoffs { answers_lookup, is_cutoff_of_peers, is_cutoff_of_values }
import ../definitions/places { ends_at_a_peer }
import ../definitions/records { is_in, is_under, known_value }
import ../definitions/rounding { differs_only_by_rounding, rounded_or_exact }
import ../definitions/schemes { differ_only_in_step, differ_only_in_steps }
import ../definitions/standing { is_peer, is_taken, peers_of, qualifies, values_under }
import ../definitions/validity { applies, is_valid }
import ./results { is_result, taken_follows_result }
import ./unique { readable_peers_can_rank, right_cutoffs_agree }

pub proof fn steps_keep_validity(records: [Record], a: [Rule], b: [Rule]) {
  require differ_only_in_steps(a, b), is_valid(records, a)
  claim is_valid(records, b)

  prove every rule_index, rule in b {
    every index, condition in rule.conditions { applies(condition, records, b, rule_index) }
  } by {
    prove applies(a[rule_index].conditions[index], records, a, rule_index)
    steps_keep_taken(records, a, b, rule_index)
    steps_keep_peers(a[rule_index].conditions[index], condition, records, a, b, rule_index)
  }
}

pub proof fn steps_keep_assignment(
  found: Classification,
  again: Classification,
  records: [Record],
  a: Scheme,
  b: Scheme,
  i: Size,
) {
  require differ_only_in_steps(a.rules, b.rules), a.otherwise == b.otherwise
  require is_result(found, records, a), is_result(again, records, b), i < records.size
  claim found.assignments[i] == again.assignments[i]

  // If either scheme gave the record an earlier rule, they'd disagree on whether it's taken by
  // then.
  first =
    min(found.assignments[i].rule else a.rules.size, again.assignments[i].rule else a.rules.size)
  if first < a.rules.size {
    steps_keep_taken(records, a.rules, b.rules, first + 1)
    taken_follows_result(found, records, a, i, first + 1)

    // The same goes for the other scheme.
    taken_follows_result(again, records, b, i, first + 1)
  }
}

pub proof fn steps_keep_lookups(
  key: CutoffKey,
  found: Cutoff?,
  again: Cutoff?,
  records: [Record],
  a: Scheme,
  b: Scheme,
) {
  require differ_only_in_steps(a.rules, b.rules), is_valid(records, b.rules)
  require answers_lookup(key, found, records, a), answers_lookup(key, again, records, b)
  claim (found is none) == (again is none)
  claim if found is some(cutoff) and again is some(rounded) {
    differs_only_by_rounding(
      rounded,
      cutoff,
      b.rules[key.rule].conditions[key.condition],
      a.rules[key.rule].conditions[key.condition],
    )
  }

  if a.rules.get(key.rule) is some(rule) and rule.conditions.get(key.condition) is some(condition) {
    stepped = b.rules[key.rule].conditions[key.condition]
    peers = peers_of(stepped, records, b.rules, key.rule)
    steps_keep_taken(records, a.rules, b.rules, key.rule)
    steps_keep_peers(condition, stepped, records, a.rules, b.rules, key.rule)
    if found is some(cutoff) and again is some(rounded) {
      readable_peers_can_rank(stepped, records, b.rules, key.rule)
      cutoff_takes_step(cutoff, key.group, peers, condition, stepped)
      prove every other: Cutoff {
        if is_cutoff_of_peers(other, key.group, peers, stepped) { other == rounded }
      } by {
        right_cutoffs_agree(other, rounded, key.group, peers, peers, stepped)
      }
    }
  }
}

// A record that reaches a rule is a peer for each condition that it could pass, so no step lets it
// in.
proof fn steps_keep_taken(records: [Record], a: [Rule], b: [Rule], count: Size) {
  require differ_only_in_steps(a, b)
  claim schemes_take_the_same(records, a, b, count)

  if 0 < count <= a.size {
    last = count - 1
    steps_keep_taken(records, a, b, last)
    prove every record in records {
      is_taken(record, records, a, count) == is_taken(record, records, b, count)
    } by {
      if not is_taken(record, records, a, last) {
        prove every index, condition in a[last].conditions {
          stepped = b[last].conditions[index]
          qualifies(record, condition, peers_of(condition, records, a, last))
            == qualifies(record, stepped, peers_of(stepped, records, b, last))
        } by {
          other = b[last].conditions[index]
          peers = peers_of(condition, records, a, last)
          steps_keep_peers(condition, other, records, a, b, last)
          qualifier_takes_step(record, peers, other, condition)

          // The same argument runs the other way.
          qualifier_takes_step(record, peers, condition, other)
        }
      }
    }
  }
}

// The first `count` rules of two schemes take the same records of one batch.
spec fn schemes_take_the_same(records: [Record], a: [Rule], b: [Rule], count: Int) -> Bool {
  every record in records {
    is_taken(record, records, a, count) == is_taken(record, records, b, count)
  }
}

proof fn steps_keep_peers(
  condition: Condition,
  stepped: Condition,
  records: [Record],
  a: [Rule],
  b: [Rule],
  rule_index: Int,
) {
  require differ_only_in_step(condition, stepped), schemes_take_the_same(records, a, b, rule_index)
  claim identical(
    peers_of(condition, records, a, rule_index),
    peers_of(stepped, records, b, rule_index),
  )

  filter_same(
    records,
    record => is_peer(record, condition, is_taken(record, records, a, rule_index)),
    record => is_peer(record, stepped, is_taken(record, records, b, rule_index)),
  )
}

proof fn qualifier_takes_step(
  record: Record,
  peers: [Record],
  condition: Condition,
  stepped: Condition,
) {
  require differ_only_in_step(condition, stepped)
  require if is_peer(record, condition, false) { peers.has(record) }
  claim if qualifies(record, condition, peers) { qualifies(record, stepped, peers) }

  if condition.criterion is :relative(_, grouping)
      and is_peer(record, condition, false)
      and known_value(record, condition.measure) is some(value) {
    prove every group: Group {
      every cutoff: Cutoff {
        if is_in(record, group, grouping)
            and is_cutoff_of_peers(cutoff, group, peers, condition)
            and cutoff.threshold.admits(value) {
          qualifies(record, stepped, peers)
        }
      }
    } by {
      prove is_under(record, cutoff.compared_with, grouping)
      prove values_under(cutoff.compared_with, peers, condition.measure, grouping).has(value)
      cutoff_takes_step(cutoff, group, peers, condition, stepped)
    }
  }
}

proof fn cutoff_takes_step(
  cutoff: Cutoff,
  group: [Text],
  peers: [Record],
  condition: Condition,
  stepped: Condition,
) {
  require differ_only_in_step(condition, stepped),
    is_cutoff_of_peers(cutoff, group, peers, condition)
  claim condition.criterion is :relative(_, grouping) and any rounded: Cutoff {
    is_cutoff_of_peers(rounded, group, peers, stepped)
      and differs_only_by_rounding(rounded, cutoff, stepped, condition)
      and admit_alike(
        rounded.threshold,
        cutoff.threshold,
        values_under(cutoff.compared_with, peers, condition.measure, grouping),
      )
  }

  if condition.criterion is :relative(selection, grouping)
      and stepped.criterion is :relative(other, _) {
    values = values_under(cutoff.compared_with, peers, condition.measure, grouping)
    prove every exact: Threshold {
      if ends_at_a_peer(exact, values, selection.end)
          and cutoff.threshold == rounded_or_exact(exact, values, selection.step) {
        rounded = Cutoff { ..cutoff, threshold: rounded_or_exact(exact, values, other.step) }
        is_cutoff_of_values(rounded, values, other, grouping)
          and is_cutoff_of_peers(rounded, group, peers, stepped)
          and differs_only_by_rounding(rounded, cutoff, stepped, condition)
          and admit_alike(rounded.threshold, cutoff.threshold, values)
      }
    }
  }
}

spec fn admit_alike(a: Threshold, b: Threshold, values: [Int]) -> Bool {
  every value: Int {
    if values.has(value) { a.admits(value) == b.admits(value) }
  }
}
