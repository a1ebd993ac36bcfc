// Shows that giving each zero a place gets it past the threshold, however ties are settled.
import ../cutoff { Cutoff, CutoffKey, Selection }
import ../grouping { Grouping }
import ../record { Record }
import ../scheme { Scheme }
import ../definitions/cutoffs {
  compares_zeros, is_compared_zero, is_cutoff_of_key, is_cutoff_of_values,
}
import ../definitions/places { gives_places }
import ../definitions/standing { peers_of, values_under }
import ../definitions/validity { is_valid }
import ./unique { readable_peers_can_rank }

pub proof fn zero_gets_in(
  key: CutoffKey,
  cutoff: Cutoff,
  records: [Record],
  scheme: Scheme,
  i: Size,
) {
  require i < records.size,
    is_valid(records, scheme.rules),
    is_cutoff_of_key(key, cutoff, records, scheme)

  claim if is_compared_zero(records[i], key, cutoff, records, scheme) { cutoff.threshold.admits(0) }

  condition = scheme.rules[key.rule].conditions[key.condition]
  if is_compared_zero(records[i], key, cutoff, records, scheme)
      and condition.criterion is :relative(selection, grouping) {
    peers = peers_of(condition, records, scheme.rules, key.rule)
    readable_peers_can_rank(condition, records, scheme.rules, key.rule)
    zero_has_a_place(
      cutoff,
      values_under(cutoff.compared_with, peers, condition.measure, grouping),
      selection,
      grouping,
    )
  }
}

proof fn zero_has_a_place(cutoff: Cutoff, values: [Int], selection: Selection, grouping: Grouping) {
  require is_cutoff_of_values(cutoff, values, selection, grouping),
    compares_zeros(cutoff, selection, grouping)
  require values.has(0), every value in values { value >= 0 }
  claim cutoff.threshold.admits(0)

  prove every ranked: List<Int> {
    if is_permutation(ranked, values) and gives_places(cutoff.places, ranked, selection) {
      cutoff.places >= values.count(value => value == 0)
    }
  }
}
