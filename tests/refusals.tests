// Which failure `classify` reports, when there are several to choose from.
import peerrank { BadRecord, Grouping, Record, TooFewPeers, at_least, classify, percent, top }
import ./helpers {
  at_home, best_of, by_region, categories, full_year, one_rule, only_sales, rep, store, stores,
}

const most_sales = top("sales", :share(percent(80), :round_up), at_home(2), ties: :include)

test "the earliest condition's failure is reported, and not the earliest record's" {
  records = stores("UK", "North", [5, -1])
  rated = at_least("rating", 0)
  expect classify(records, one_rule([most_sales, rated])) fails BadRecord {
    index: 1,
    flaw: :negative_share("sales"),
  }

  expect classify(records, one_rule([rated, most_sales])) fails BadRecord {
    index: 0,
    flaw: :no_measure("rating"),
  }

  expect classify(records[..1], one_rule([most_sales, rated])) fails TooFewPeers { .. }
}

test "a condition reports its first flawed record, before any group that's too small" {
  records = [store("FR", "South", 1), store("UK", "North", -1), Record {}]
  expect classify(records, one_rule([most_sales])) fails BadRecord {
    index: 1,
    flaw: :negative_share("sales"),
  }
}

test "a record's measure is checked first, then its sign, and then its labels" {
  scheme = one_rule([most_sales])
  expect classify([Record {}], scheme) fails BadRecord { index: 0, flaw: :no_measure("sales") }
  expect classify([only_sales(-1)], scheme) fails BadRecord {
    index: 0,
    flaw: :negative_share("sales"),
  }

  expect classify([only_sales(none)], scheme) fails BadRecord {
    index: 0,
    flaw: :no_label("country"),
  }
}

test "the first group that's too small is reported, even if its values are all unknown" {
  records = stores("UK", "North", [1, 2]) + [store("FR", "South", none), store("DE", "East", 1)]
  expect classify(records, one_rule([most_sales])) fails TooFewPeers {
    measure: "sales",
    group: ["FR", "South"],
    peer_count: 0,
    min_size: 2,
  }
}

test "a group whose records are all ineligible is refused as having 0 peers" {
  scheme = best_of(Grouping { ..by_region, min_size: 1 }, full_year)
  _ = classify([rep("North", 900, 2), rep("North", 400, 2)], scheme) catch TooFewPeers(refusal) {
    expect "{refusal}"
      == `the widest comparison for ["North"] has 0 peers for sales, and min_size is 1`
    return
  }

  panic("nobody is a peer")
}

test "with no records, there's no group to be too small" {
  expect categories([], one_rule([most_sales])) == ""
}
