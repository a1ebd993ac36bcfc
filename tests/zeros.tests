// Shares of a group that sold nothing.
import peerrank {
  Condition, CutoffKey, Grouping, Record, Rounding, Ties, bottom, classify, percent, top,
}
import ./helpers { by_region, categories, one_rule, store, stores }

fn dead_stock() -> List<Record> {
  stores("UK", "North", [0, 0, 0]) + [store("UK", "North", none)]
}

fn slowest(part: Int, grouping: Grouping = by_region) -> Condition {
  bottom("sales", :share(percent(part), each(Rounding.all)), grouping, each(Ties.all))
}

test "a bottom share takes all of a group that sold nothing" {
  scheme = one_rule([slowest(5)])
  expect categories(dead_stock(), scheme) == "AAA-"

  cutoffs = classify(dead_stock(), scheme).cutoffs
  cutoff = cutoffs.listed[CutoffKey { rule: 0, condition: 0, group: ["North"] }]
  expect (cutoff.threshold, cutoff.peer_count, cutoff.places) == (:at_most(0), 3, 3)
  expect scheme.assign(store("UK", "North", 0), cutoffs).category == "A"
  expect scheme.assign(store("UK", "North", 1), cutoffs).category == "-"
}

test "a share of 0% and a top share take none of it" {
  most = top("sales", :share(percent(80), each(Rounding.all)), by_region, each(Ties.all))
  expect categories(dead_stock(), one_rule([each(slowest(0), most)])) == "----"
}

test "if it's too small, it's only taken where the grouping says to compare anyway" {
  closed = Grouping { ..by_region, min_size: 4, if_still_too_small: :admit_nobody }
  open = Grouping { ..closed, if_still_too_small: :compare_anyway }
  expect categories(dead_stock(), one_rule([slowest(5, closed)])) == "----"
  expect categories(dead_stock(), one_rule([slowest(5, open)])) == "AAA-"
}

test "a group with no known value has a cutoff of nobody" {
  cutoffs = classify([store("UK", "North", none)], one_rule([slowest(5)])).cutoffs
  expect cutoffs.listed.map((_, cutoff) => cutoff.threshold) == [:nobody]
}
