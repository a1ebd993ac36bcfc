import peerrank {
  BadRecord, CutoffKey, Grouping, Rounding, Rule, Scheme, Ties, at_least, bottom, classify, percent,
  top,
}
import ./helpers { by_region, categories, categories_under, everyone, one_rule, store, stores }

test "each group gets its own cutoff" {
  records = stores("UK", "North", [10, 30, 20]) + stores("UK", "South", [300, 100, 200])
  scheme = one_rule([at_least("sales", 0), top("sales", :rank(2), by_region, ties: :include)])
  expect categories(records, scheme) == "-AAA-A"
  expect classify(records, scheme).cutoffs.listed.map((key, cutoff) => (key, cutoff.threshold)) == [
    (CutoffKey { rule: 0, condition: 1, group: ["North"] }, :at_least(20)),
    (CutoffKey { rule: 0, condition: 1, group: ["South"] }, :at_least(200)),
  ]
}

test "a tie across the boundary is included or excluded as a whole" {
  records = stores("UK", "North", [2, 1, 2, 9])
  half: peerrank.Quota = :percentile(percent(50), :round_up)
  expect categories(records, one_rule([bottom("sales", half, by_region, ties: :include)])) == "AAA-"
  expect categories(records, one_rule([bottom("sales", half, by_region, ties: :exclude)])) == "-A--"
}

test "rounding comes before ties" {
  (part, rounding, included, excluded) = each(
    (40, Rounding.round_down, "--", "--"),
    (40, Rounding.round_up, "AA", "--"),
    (60, Rounding.round_down, "AA", "--"),
    (60, Rounding.round_up, "AA", "AA"),
  )

  (ties, expected) = each((Ties.include, included), (Ties.exclude, excluded))
  share = top("sales", :share(percent(part), rounding), everyone, ties)
  expect categories(stores("UK", "North", [50, 50]), one_rule([share])) == expected
}

test "a percentile of 0 takes nobody, and one of 100 takes everyone" {
  (part, expected) = each((0, "---"), (100, "AAA"))
  condition = top("sales", :percentile(percent(part), :round_up), everyone, ties: :include)
  expect categories(stores("UK", "North", [1, 2, 3]), one_rule([condition])) == expected
}

test "a later value between the last one in and the first one out stays out" {
  records = stores("UK", "North", [10, 20, 20, 30])
  (places, ties) = each((1, Ties.include), (1, Ties.exclude), (2, Ties.exclude))
  scheme = Scheme {
    rules: [
      Rule { category: "T", conditions: [top("sales", :rank(places), everyone, ties)] },
      Rule { category: "B", conditions: [bottom("sales", :rank(places), everyone, ties)] },
    ],
    otherwise: "-",
  }

  cutoffs = classify(records, scheme).cutoffs
  expect cutoffs.listed.map((_, cutoff) => cutoff.threshold) == [:at_least(30), :at_most(10)]
  later = stores("UK", "North", [9, 10, 11, 19, 21, 29, 30, 31])
  expect categories_under(cutoffs, later, scheme) == "BB----TT"
}

test "the best of a weak group doesn't get past a floor" {
  records = stores("UK", "North", [10, 30]) + stores("UK", "South", [300, 100])
  scheme = one_rule([top("sales", :rank(1), by_region, ties: :include), at_least("sales", 50)])
  expect categories(records, scheme) == "--A-"
}

test "a later rule's share counts the records that an earlier rule took" {
  most = top("sales", :share(percent(80), :round_up), everyone, ties: :include)
  nearly_all = top("sales", :share(percent(95), :round_up), everyone, ties: :include)
  scheme = Scheme {
    rules: [
      Rule { category: "A", conditions: [most] },
      Rule { category: "B", conditions: [nearly_all] },
    ],
    otherwise: "C",
  }

  expect categories(stores("UK", "North", [50, 30, 10, 6, 4, 0]), scheme) == "AABBCC"
}

test "one rule can use two groupings" {
  records = stores("UK", "North", [10, 30]) + stores("UK", "South", [300, 100])
  local = top("sales", :rank(1), by_region, ties: :include)
  overall = top("sales", :rank(2), everyone, ties: :include)
  expect categories(records, one_rule([local, overall])) == "--A-"
}

test "a record whose value is unknown isn't a peer" {
  records = stores("UK", "North", [1, 2]) + [store("UK", "North", none), store("UK", "West", none)]
  half = bottom("sales", :percentile(percent(50), :round_up), by_region, ties: :include)
  expect categories(records, one_rule([half])) == "A---"
  cutoffs = classify(records, one_rule([half])).cutoffs
  expect cutoffs.listed.map((_, cutoff) => (cutoff.peer_count, cutoff.threshold))
    == [(2, :at_most(1)), (0, :nobody)]
}

test "a negative value can be ranked, but has no share" {
  records = stores("UK", "North", [5, -1])
  expect categories(records, one_rule([bottom("sales", :rank(1), everyone, ties: :include)]))
    == "-A"
  most = top("sales", :share(percent(80), :round_up), everyone, ties: :include)
  expect classify(records, one_rule([most])) fails BadRecord {
    index: 1,
    flaw: :negative_share("sales"),
  }
}

test "a record that lacks a label is refused" {
  best = top("sales", :rank(1), Grouping { by: ["city"] }, ties: :include)
  expect classify(stores("UK", "North", [5]), one_rule([best])) fails BadRecord {
    index: 0,
    flaw: :no_label("city"),
  }
}
