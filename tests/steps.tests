// Rounding cutoffs to a step.
import peerrank {
  CutoffKey, Grouping, Scheme, Step, Ties, at_least, bottom, classify, percent, top,
}
import ./helpers {
  best_of, by_region, categories, cutoffs_of, full_year, later_categories, lettered,
  north_and_isles, one_rule, rep, reps, threes,
}

fn top_rank(
  places: Size,
  step: Step,
  grouping: Grouping = by_region,
  ties: Ties = :include,
) -> Scheme {
  one_rule([top("sales", :rank(places), grouping, ties, step: step)])
}

fn bottom_rank(places: Size, step: Step) -> Scheme {
  one_rule([bottom("sales", :rank(places), by_region, :include, step: step)])
}

// Describes the one cutoff of these sales in North.
fn threshold_of(sales: [Int], scheme: Scheme) -> Text {
  key = CutoffKey { rule: 0, condition: 0, group: ["North"] }
  "{classify(reps("North", sales), scheme).cutoffs.listed[key].threshold}"
}

test "a top test's floor is rounded down, and later records are judged by it" {
  records = reps("North", [52_940, 48_317, 41_200, 30_050])
  scheme = top_rank(2, 1000)
  expect categories(records, scheme) == "AA--"
  expect cutoffs_of(0, records, scheme)
    == [`North: at least 48000, for 2 places among 4 peers in ["North"]`]
  expect later_categories(reps("North", [48_000, 47_999]), records, scheme) == "A-"
}

test "no step and a step of 1 round nothing" {
  sales = [52_940, 48_317, 41_200, 30_050]
  scheme = each(one_rule([top("sales", :rank(2), by_region, :include)]), top_rank(2, 1))
  expect threshold_of(sales, scheme) == "at least 48317"
  expect later_categories(reps("North", [48_000]), reps("North", sales), scheme) == "-"
}

test "a bottom test's ceiling is rounded up, unless it's a multiple" {
  quarter = bottom("sales", :percentile(percent(25), :round_up), by_region, :include, step: 100)
  scheme = one_rule([quarter])
  sales = [1230, 2480, 3900, 5010]
  expect categories(reps("North", sales), scheme) == "A---"
  expect threshold_of(sales, scheme) == "at most 1300"
  expect later_categories(reps("North", [1300, 1301]), reps("North", sales), scheme) == "A-"
  expect threshold_of([1200, 2480, 3900, 5010], scheme) == "at most 1200"
}

test "negative numbers go the same way" {
  expect threshold_of([-130, -470, -820], top_rank(1, 100)) == "at least -200"
  expect threshold_of([-130, -470, -820], bottom_rank(1, 100)) == "at most -800"
}

test "a number whose multiple isn't a value stays" {
  expect threshold_of([Int.max_value()], bottom_rank(1, 100)) == "at most 9223372036854775807"
  expect threshold_of([Int.min_value()], top_rank(1, 100)) == "at least -9223372036854775808"
}

test "borrowed cutoffs are rounded, even for a new group" {
  records = north_and_isles()
  scheme = top_rank(1, 100, threes)
  expect categories(records, scheme) == "A--A"
  expect cutoffs_of(0, records, scheme) == [
    `North: at least 900, for 1 place among 3 peers in ["North"]`,
    `Isles: at least 1200, for 1 place among 4 peers in all`,
  ]

  cutoffs = classify(records, scheme).cutoffs
  isles = CutoffKey { rule: 0, condition: 0, group: ["Isles"] }
  expect cutoffs.get(CutoffKey { ..isles, group: ["East"] }) == cutoffs.listed[isles]
  expect later_categories(reps("East", [1200, 1199]), records, scheme) == "A-"
}

test "an ordinary floor isn't rounded, and nor is a cutoff of nobody" {
  records = reps("North", [870, 870, 300])
  floor = at_least("sales", 850)
  included = one_rule([top("sales", :rank(1), by_region, :include, step: 100), floor])
  expect categories(records, included) == "AA-"
  expect cutoffs_of(0, records, included)
    == [`North: at least 800, for 1 place among 3 peers in ["North"]`]
  expect later_categories(reps("North", [850, 849]), records, included) == "A-"

  excluded = one_rule([top("sales", :rank(1), by_region, :exclude, step: 100), floor])
  expect categories(records, excluded) == "---"
  expect threshold_of([870, 870, 300], excluded) == "nobody"
}

fn stepped_medals(gold_step: Step, silver_step: Step) -> Scheme {
  gold = top("sales", :rank(1), by_region, :include, step: gold_step)
  half = top("sales", :share(percent(50), :round_up), by_region, :include, [], true, silver_step)
  lettered([[gold], [half]])
}

test "each condition has its own step" {
  records = reps("North", [950, 720, 480, 130])
  scheme = stepped_medals(100, 250)
  expect categories(records, scheme) == "AB--"
  expect cutoffs_of(0, records, scheme) + cutoffs_of(1, records, scheme) == [
    `North: at least 900, for 1 place among 4 peers in ["North"]`,
    `North: at least 500, for 1 place among 3 peers in ["North"]`,
  ]

  expect later_categories(reps("North", [900, 899, 500, 499]), records, scheme) == "ABB-"
}

test "a floor above zero isn't rounded to zero, so a later rep who sold nothing misses it" {
  most = top("sales", :share(percent(80), :round_up), by_region, :include, step: 1000)
  scheme = each(top_rank(2, 1000), one_rule([most]))
  records = reps("North", [870, 420])
  expect categories(records, scheme) == "AA"
  expect threshold_of([870, 420], scheme) == "at least 420"
  expect later_categories(reps("North", [420, 419, 0]), records, scheme) == "A--"
}

test "nor is a ceiling below zero" {
  records = reps("North", [-130, -470])
  expect threshold_of([-130, -470], bottom_rank(2, 1000)) == "at most -130"
  expect later_categories(reps("North", [-130, -129, 0]), records, bottom_rank(2, 1000)) == "A--"
}

test "every other number near zero is rounded, and zero stays" {
  expect threshold_of([870, 420], top_rank(2, 100)) == "at least 400"
  expect threshold_of([1870, 1420], top_rank(2, 1000)) == "at least 1000"
  expect threshold_of([-130, -470], bottom_rank(2, 100)) == "at most -100"
  expect threshold_of([-130, -470], top_rank(2, 1000)) == "at least -1000"
  expect threshold_of([120], bottom_rank(1, 1000)) == "at most 1000"
  expect threshold_of([870, 0], top_rank(2, 1000)) == "at least 0"
}

// The rest are about a record that lies between the last value that got in and the round number.

test "a cutoff that would admit a peer with no place stays exact, and reproduces the categories" {
  (sales, scheme, threshold) = each(
    ([52_940, 48_317, 48_100, 30_050], top_rank(2, 1000), "at least 48317"),
    ([52_940, 48_317, 48_000, 30_050], top_rank(2, 1000), "at least 48317"),
    ([1100, 1230, 1300, 5010], bottom_rank(2, 100), "at most 1230"),
    ([990, 870, 850, 850], top_rank(3, 100, ties: :exclude), "at least 870"),
  )

  records = reps("North", sales)
  expect threshold_of(sales, scheme) == threshold
  expect categories(records, scheme) == "AA--"
  expect later_categories(records, records, scheme) == "AA--"
}

test "that peer remains for the next rule, whose cutoff is still rounded" {
  records = reps("North", [950, 920, 480, 130])
  expect categories(records, stepped_medals(100, 250)) == "AB--"
  expect cutoffs_of(1, records, stepped_medals(100, 250))
    == [`North: at least 750, for 1 place among 3 peers in ["North"]`]
}

test "a record that isn't a peer, or is in another group, doesn't stop the rounding" {
  records = reps("North", [940, 420]) + [rep("North", 920, 3)] + reps("South", [930, 910])
  scheme = best_of(by_region, full_year, step: 100)
  expect categories(records, scheme) == "A--A-"
  expect cutoffs_of(0, records, scheme) == [
    `North: at least 900, for 1 place among 2 peers in ["North"]`,
    `South: at least 930, for 1 place among 2 peers in ["South"]`,
  ]

  // Nor is the test of eligibility rounded.
  expect later_categories([rep("North", 900, 12), rep("North", 900, 11)], records, scheme) == "A-"
}

test "any peer in the wider group keeps a borrowed cutoff exact, for a new group too" {
  records = north_and_isles() + [rep(each("Isles", "West", "North"), 1250)]
  scheme = top_rank(1, 100, threes)
  expect later_categories(reps(each("Isles", "East"), [1270, 1269]), records, scheme) == "A-"
}

test "a peer keeps a cutoff exact even if it misses a floor in the rule" {
  first = top("sales", :rank(1), by_region, :include, step: 100)
  expect threshold_of([870, 820, 300], one_rule([first, at_least("sales", 850)])) == "at least 870"
}
