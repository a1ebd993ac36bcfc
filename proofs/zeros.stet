// Shows that giving each zero a place gets it past the threshold, however ties are settled.
import /cutoff { Cutoff, CutoffKey, Selection, gives_places, is_cutoff_among, is_cutoff_for }
import /peers { Grouping, Member, is_under, values_in }
import /record { Record, known_value }
import /report { are_read_from, is_right_for }
import /scheme { Scheme }
import /validity { is_valid }

pub proof fn zero_gets_in(
  key: CutoffKey,
  cutoff: Cutoff,
  records: [Record],
  scheme: Scheme,
  i: Size,
) {
  require i < records.size,
    is_valid(records, scheme.rules),
    is_right_for(key, cutoff, records, scheme)

  spec condition = scheme.rules[key.rule].conditions[key.condition]
  claim if condition.criterion is :relative(selection, grouping)
      and compares_zeros(cutoff, selection, grouping)
      and is_under(records[i], cutoff.compared_with, grouping)
      and known_value(records[i], condition.measure) == 0 {
    cutoff.threshold.admits(0)
  }

  if condition.criterion is :relative(selection, grouping)
      and compares_zeros(cutoff, selection, grouping)
      and is_under(records[i], cutoff.compared_with, grouping)
      and known_value(records[i], condition.measure) == 0 {
    prove every members: List<Member> {
      if are_read_from(members, records, condition.measure, grouping)
          and is_cutoff_for(cutoff, key.group, members, selection, grouping) {
        cutoff.threshold.admits(0)
      }
    } by {
      prove cutoff.compared_with.is_prefix_of(members[i].group) and members[i].value == 0
      zero_has_a_place(cutoff, values_in(members, cutoff.compared_with), selection, grouping)
    }
  }
}

proof fn zero_has_a_place(cutoff: Cutoff, values: [Int], selection: Selection, grouping: Grouping) {
  require is_cutoff_among(cutoff, values, selection, grouping),
    compares_zeros(cutoff, selection, grouping)
  require values.has(0), every value in values { value >= 0 }
  claim cutoff.threshold.admits(0)

  prove every ranked: List<Int> {
    if is_permutation(ranked, values) and gives_places(cutoff.places, ranked, selection) {
      cutoff.places >= values.count(value => value == 0)
    }
  }
}

spec fn compares_zeros(cutoff: Cutoff, selection: Selection, grouping: Grouping) -> Bool {
  selection.end is :bottom
    and selection.quota is :share(fraction, _)
    and fraction.part > 0
    and (not cutoff.is_too_small or grouping.if_still_too_small is :compare_anyway)
}
