// Conditions that only rank the records that pass some floors and ceilings.
import peerrank {
  BadRecord, Condition, Flaw, Grouping, Limit, Record, Scheme, TooFewPeers, at_least, bottom,
  classify, percent, top,
}
import ./helpers {
  best_of, by_region, categories, cutoffs_of, full_year, later_categories, one_rule, only_sales,
  rep, reps, three_regions, threes,
}

fn team() -> List<Record> {
  reps("North", [900, 700, 500, 300]) + [rep("North", 40, 2), rep("North", 10, none)]
}

fn bottom_quarter(eligibility: [Limit]) -> Condition {
  bottom("sales", :percentile(percent(25), :round_up), by_region, :include, eligibility)
}

fn coach() -> Scheme { one_rule([bottom_quarter(full_year)]) }

test "only eligible records take places" {
  expect categories(team(), coach()) == "---A--"
  expect cutoffs_of(0, team(), coach())
    == [`North: at most 300, for 1 place among 4 peers in ["North"]`]

  later = [rep("North", 300), rep("North", 301), rep("North", 1, 11)]
  expect later_categories(later, team(), coach()) == "A--"
}

test "an ordinary floor removes no peers" {
  scheme = one_rule([at_least("months", 12), bottom_quarter([])])
  expect categories(team(), scheme) == "------"
  expect cutoffs_of(0, team(), scheme)
    == [`North: at most 40, for 2 places among 6 peers in ["North"]`]
}

test "a record has to pass every test, and one that doesn't is part of no tie" {
  second_year = [Limit.at_least("months", 12), Limit.at_most("months", 23)]
  scheme = one_rule([top("sales", :rank(1), by_region, :exclude, second_year)])
  records = [11, 12, 24].map(months => rep("North", 900, months)) + [rep("North", 5, 23)]
  expect categories(records, scheme) == "-A--"
}

fn items() -> List<Record> { reps("North", [600, 250, 100, 50, -40]) }

fn top_share(eligibility: [Limit]) -> Scheme {
  one_rule([top("sales", :share(percent(80), :round_up), by_region, :include, eligibility)])
}

fn bottom_share(eligibility: [Limit]) -> Scheme {
  one_rule([bottom("sales", :share(percent(5), :round_up), by_region, :include, eligibility)])
}

test "a negative value only refuses a share if it's a peer's" {
  scheme = top_share([Limit.at_least("sales", 0)])
  expect categories(items(), scheme) == "AA---"
  expect cutoffs_of(0, items(), scheme)
    == [`North: at least 250, for 2 places among 4 peers in ["North"]`]

  expect classify(items(), top_share([Limit.at_least("sales", -50)])) fails BadRecord {
    index: 4,
    flaw: :negative_share("sales"),
  }
}

test "a record that isn't eligible misses a bottom share, however low its value" {
  scheme = bottom_share([Limit.at_least("sales", 0)])
  expect categories(items(), scheme) == "---A-"
  expect later_categories(reps("North", [0, -5]), items(), scheme) == "A-"
}

test "a bottom share takes only the zeros that are peers" {
  records = [rep("North", 0), rep("North", 0, 2), rep("North", 0)]
  expect categories(records, bottom_share(full_year)) == "A-A"
  expect cutoffs_of(0, records, bottom_share(full_year))
    == [`North: at most 0, for 2 places among 2 peers in ["North"]`]
}

test "only peers count toward a group's size, and a group with none borrows" {
  scheme = best_of(threes, full_year)
  expect categories(three_regions(), scheme) == "A--A---"
  expect cutoffs_of(0, three_regions(), scheme) == [
    `North: at least 900, for 1 place among 3 peers in ["North"]`,
    "Isles: at least 950, for 1 place among 4 peers in all",
    "West: at least 950, for 1 place among 4 peers in all",
  ]

  later = [rep("East", 950), rep("East", 949), rep("East", 5000, 1)]
  expect later_categories(later, three_regions(), scheme) == "A--"
  fives = Grouping { ..by_region, min_size: 5 }
  expect classify(three_regions(), best_of(fives, full_year)) fails TooFewPeers {
    measure: "sales",
    group: ["North"],
    peer_count: 4,
    min_size: 5,
  }
}

fn without_months() -> Record { only_sales(none).with_label("region", "North") }
fn without_region() -> Record { only_sales(300).with_value("months", 2) }

test "a record that isn't a peer still needs each measure and label" {
  expect classify(team() + [without_months()], coach()) fails BadRecord {
    index: 6,
    flaw: :no_measure("months"),
  }

  expect classify(team() + [without_region()], coach()) fails BadRecord {
    index: 6,
    flaw: :no_label("region"),
  }
}

test "the eligibility measures are checked in order, between a record's measure and its sign" {
  scheme = top_share(full_year + [Limit.at_most("age", 65)])
  refunds = only_sales(-1)
  (record, flaw) = each(
    (Record {}, Flaw.no_measure("sales")),
    (refunds, Flaw.no_measure("months")),
    (refunds.with_value("months", 2), Flaw.no_measure("age")),
    (refunds.with_value("months", 12).with_value("age", 30), Flaw.negative_share("sales")),
    (refunds.with_value("months", 12).with_value("age", 70), Flaw.no_label("region")),
  )

  expect classify([record], scheme) fails BadRecord { index: 0, flaw }
}

test "a later record is only read as far as its first unknown value or missed test" {
  later = [without_months(), without_region(), rep("East", 300, 2)]
  expect later_categories(later, team(), coach()) == "---"
  expect later_categories([only_sales(300)], team(), coach()) fails Flaw.no_measure("months")
  expect later_categories([rep("East", 300)], team(), coach()) fails Flaw.no_cutoff(["East"])

  scheme = top_share(full_year + [Limit.at_most("age", 65)])
  expect later_categories([rep("North", 300, each(2, none))], [], scheme) == "-"
  expect later_categories([rep("North", 300)], [], scheme) fails Flaw.no_measure("age")
}
