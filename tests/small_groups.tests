import peerrank { CutoffKey, Grouping, Record, TooFewPeers, bottom, classify, percent, top }
import ./helpers {
  at_home, best_of, by_country_and_region, categories, cutoffs_of, nested_threes, one_rule, store,
  stores,
}

fn comparisons(records: [Record], grouping: Grouping) -> List<Text> {
  classify(records, best_of(grouping)).cutoffs.listed
    .map((_, cutoff) => cutoff.compared_with.join("/"))
}

// Three regions, with three stores, one and two.
fn uneven() -> List<Record> {
  stores("UK", "North", [10, 20, 30]) + stores("UK", "Isles", [40]) + stores("FR", "North", [5, 35])
}

test "a small group borrows the narrowest group that's large enough" {
  expect comparisons(uneven(), nested_threes) == ["UK/North", "UK", ""]
  expect comparisons(uneven(), Grouping { ..by_country_and_region, min_size: 2 })
    == ["UK/North", "UK", "FR/North"]
  expect comparisons(uneven(), Grouping { ..by_country_and_region, min_size: 4 })
    == ["UK", "UK", ""]
}

fn shop(city: [Text], sales: Int) -> Record {
  store(city[0], city[1], sales).with_label("city", city[2])
}

test "widening stops at whichever of three levels is large enough, for a new group too" {
  records = [900, 400, 100].map(sales => shop(["UK", "North", "Leeds"], sales)) + [
    shop(["UK", "North", "York"], 950),
    shop(["UK", "South", "Bath"], 1000),
    shop(["FR", "South", "Nice"], 2000),
  ]

  scheme = best_of(Grouping { by: ["country", "region", "city"], min_size: 3 })
  expect categories(records, scheme) == "A--AAA"
  expect cutoffs_of(0, records, scheme) == [
    `UK/North/Leeds: at least 900, for 1 place among 3 peers in ["UK", "North", "Leeds"]`,
    `UK/North/York: at least 950, for 1 place among 4 peers in ["UK", "North"]`,
    `UK/South/Bath: at least 1000, for 1 place among 5 peers in ["UK"]`,
    "FR/South/Nice: at least 2000, for 1 place among 6 peers in all",
  ]

  (new, small): (List<Text>, List<Text>) = each(
    (["UK", "North", "Hull"], ["UK", "North", "York"]),
    (["UK", "West", "Truro"], ["UK", "South", "Bath"]),
    (["FR", "South", "Arles"], ["FR", "South", "Nice"]),
  )

  cutoffs = classify(records, scheme).cutoffs
  expect cutoffs.get(CutoffKey { rule: 0, condition: 0, group: new })
    == cutoffs.listed[CutoffKey { rule: 0, condition: 0, group: small }]
}

test "a group that's large enough keeps its own cutoff when a neighbor borrows it" {
  expect categories(uneven(), best_of(nested_threes)) == "--AA--"
}

test "unknown values don't make a group large enough" {
  records = uneven() + [store("FR", "North", none), store("UK", "West", none)]
  expect comparisons(records, nested_threes) == ["UK/North", "UK", "", "UK"]
}

test "by default, a group that can't widen enough is refused" {
  problem = TooFewPeers { measure: "sales", group: ["FR", "North"], peer_count: 2, min_size: 3 }
  expect classify(uneven(), best_of(at_home(3))) fails TooFewPeers {
    measure: "sales",
    group: ["FR", "North"],
    peer_count: 2,
    min_size: 3,
  }

  expect "{problem}"
    == `the widest comparison for ["FR", "North"] has 2 peers for sales, and min_size is 3`
}

test "a group that can't widen enough may admit nobody, or compare anyway" {
  closed = at_home(3, :admit_nobody)
  open = at_home(3, :compare_anyway)
  expect categories(uneven(), best_of(closed)) == "--AA--"
  expect categories(uneven(), best_of(open)) == "--AA-A"

  grouping = each(closed, open)
  expect comparisons(uneven(), grouping) == ["UK/North", "UK", "FR"]
  cutoffs = classify(uneven(), best_of(grouping)).cutoffs
  expect cutoffs.listed.map((_, cutoff) => cutoff.is_too_small) == [false, false, true]
}

test "a cutoff's text says who was compared, and whether they were too few" {
  closed = at_home(3, :admit_nobody)
  expect classify(uneven(), best_of(closed)).cutoffs.listed.map((_, cutoff) => "{cutoff}") == [
    `at least 30, for 1 place among 3 peers in ["UK", "North"]`,
    `at least 40, for 1 place among 4 peers in ["UK"]`,
    `nobody, for 0 places among 2 peers in ["FR"], which is too few`,
  ]
}

test "the worst of a small group is also found without leaving `within`" {
  open = at_home(3, :compare_anyway)
  records = stores("UK", "North", [10, 20, 30]) + stores("JP", "North", [2000, 4000])
  expect categories(records, one_rule([bottom("sales", :rank(1), open, ties: :include)])) == "A--A-"
}

test "labels that would read the same when joined are different groups" {
  records = stores("a/b", "c", [1]) + stores("a", "b/c", [2]) + stores("a", "", [3])
  expect categories(records, best_of(Grouping { ..by_country_and_region, min_size: 1 })) == "AAA"
}

test "labels that differ only in case or spaces are different groups" {
  records = stores("UK", "North", [1]) + stores("UK", "north", [2]) + stores("UK", "North ", [3])
  expect categories(records, best_of(Grouping { ..by_country_and_region, min_size: 1 })) == "AAA"
}

// The random cases are small. This one would run out of time if each borrower sorted its country.
test "thousands of small groups can borrow the same large one" {
  records = List.filled_by(20_000, index => store("UK", "{index}", index * 7919 % 20_000))
  tenth = top("sales", :percentile(percent(10), :round_up), nested_threes, ties: :include)
  found = classify(records, one_rule([tenth]))
  expect found.assignments.count(assignment => assignment.category == "A") == 2000
  expect found.cutoffs.listed.size == 20_000
  expect found.cutoffs.listed.all((_, cutoff) => cutoff.threshold == :at_least(18_000))
}
