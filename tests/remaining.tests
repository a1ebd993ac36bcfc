// Conditions that only rank the records that no earlier rule took.
import peerrank {
  BadRecord, Condition, Grouping, Quota, Record, Scheme, Ties, TooFewPeers, at_least, at_most,
  bottom, classify, percent, top,
}
import ./helpers {
  by_region, categories, cutoffs_of, everyone, full_year, later_categories, lettered, only_sales,
  regional_medals, rep, reps, threes, two_regions,
}

const top_two = top("sales", :rank(2), everyone, :include)
const next_two = top("sales", :rank(2), everyone, :include, only_remaining: true)

fn field() -> List<Record> { reps("North", [900, 800, 800, 700, 600, 600, 100]) }

fn medals(ties: Ties) -> Scheme {
  lettered([[top("sales", :rank(2), everyone, ties)], [next_two]])
}

test "the next places start after a tie that was included" {
  expect categories(field(), medals(:include)) == "AAABBB-"
  expect cutoffs_of(1, field(), medals(:include))
    == [": at least 600, for 2 places among 4 peers in all"]
  expect later_categories([rep("North", 850)], field(), medals(:include)) == "A"
}

test "they start with a tie that was excluded" {
  expect categories(field(), medals(:exclude)) == "ABB----"
  expect cutoffs_of(1, field(), medals(:exclude))
    == [": at least 800, for 2 places among 6 peers in all"]
  expect later_categories([rep("North", 850)], field(), medals(:exclude)) == "B"
}

test "earlier conditions of the same rule leave nobody out" {
  expect categories(field(), lettered([[at_most("sales", 700), next_two]])) == "-------"
  expect categories(field(), lettered([[top_two, next_two]])) == "AAA----"
}

test "other conditions keep their own peers" {
  top_four = top("sales", :rank(4), everyone, :include)
  expect categories(field(), lettered([[top_two], [next_two, top_four]])) == "AAAB---"
  expect categories(field(), lettered([[top_two], [next_two], [top_four]])) == "AAABBB-"
}

test "the bottom half of the remaining is rounded down before its tie is settled" {
  (ties, expected, ceiling, of_later) =
    each((Ties.exclude, "AB----", 20, "B-"), (Ties.include, "ABBB--", 30, "BB"))
  close = bottom("sales", :rank(1), by_region, :include)
  half: Quota = :percentile(percent(50), :round_down)
  scheme = lettered([[close], [bottom("sales", half, by_region, ties, only_remaining: true)]])
  records = reps("North", [10, 20, 30, 30, 50, 60])
  expect categories(records, scheme) == expected
  expect cutoffs_of(1, records, scheme)
    == ["North: at most {ceiling}, for 2 places among 5 peers in [\"North\"]"]
  expect later_categories(reps("North", [15, 25]), records, scheme) == of_later
}

test "a rule that ranks everyone still takes its records from those that remain after it" {
  gold = top("sales", :rank(1), by_region, :include)
  silver = top("sales", :rank(1), by_region, :include, only_remaining: true)
  watch = bottom("sales", :rank(1), by_region, :include)
  half: Quota = :percentile(percent(50), :round_up)
  bronze = top("sales", half, by_region, :include, only_remaining: true)
  scheme = lettered([[gold], [silver], [watch], [bronze]])
  records = reps("North", [900, 800, 700, 600, 100])
  expect categories(records, scheme) == "ABD-C"
  expect cutoffs_of(2, records, scheme) + cutoffs_of(3, records, scheme) == [
    `North: at most 100, for 1 place among 5 peers in ["North"]`,
    `North: at least 700, for 1 place among 2 peers in ["North"]`,
  ]
}

test "every earlier rule takes its records, whatever their category" {
  var scheme =
    lettered([[at_least("sales", 900)], [at_least("sales", 800)], [next_two], [next_two]])
  expect categories(field(), scheme) == "ABBCCCD"
  scheme.rules[0].category = "-"
  scheme.rules[1].category = "C"
  expect categories(field(), scheme) == "-CCCCCD"
}

test "a group that has nobody left still has its cutoff listed" {
  expect cutoffs_of(1, field(), lettered([[], [next_two]]))
    == [": nobody, for 0 places among 0 peers in all"]
}

fn share(part: Int, only_remaining: Bool = true) -> Condition {
  top("sales", :share(percent(part), :round_up), everyone, :include, only_remaining: only_remaining)
}

test "a negative value that an earlier rule took only refuses a share of everyone" {
  items = reps("North", [600, 250, 100, 50, -40])
  returns = at_most("sales", -1)
  abc = lettered([[returns], [share(80)], [share(50)]])
  expect categories(items, abc) == "BBC-A"
  expect cutoffs_of(2, items, abc) == [": at least 100, for 1 place among 2 peers in all"]

  refused = each(
    lettered([[returns], [share(80, only_remaining: false)]]),
    lettered([[at_most("sales", -41)], [share(80)]]),
  )

  expect classify(items, refused) fails BadRecord { index: 4, flaw: :negative_share("sales") }
}

test "a record that was taken still needs each measure and label" {
  next = top("sales", :rank(1), by_region, :include, only_remaining: true)
  records = field() + [only_sales(1000)]
  expect classify(records, lettered([[top_two], [next]])) fails BadRecord {
    index: 7,
    flaw: :no_label("region"),
  }
}

test "a borrower competes with those whose own groups' cutoffs left them" {
  expect categories(two_regions(12), regional_medals([])) == "A--AB--"
  expect cutoffs_of(1, two_regions(12), regional_medals([])) == [
    "North: at least 700, for 1 place among 5 peers in all",
    `South: at least 700, for 1 place among 3 peers in ["South"]`,
  ]

  expect classify(two_regions(12), regional_medals([], min_size: 6)) fails TooFewPeers {
    measure: "sales",
    group: ["North"],
    peer_count: 5,
    min_size: 6,
  }
}

test "a condition can rank only the remaining that are eligible" {
  expect categories(two_regions(3), regional_medals(full_year)) == "A--A-B-"
  expect cutoffs_of(1, two_regions(3), regional_medals(full_year)) == [
    "North: at least 600, for 1 place among 4 peers in all",
    "South: at least 600, for 1 place among 4 peers in all",
  ]
}

fn threes_of(silver_among: Grouping) -> Scheme {
  gold = top("sales", :rank(3), threes, :include)
  silver = top("sales", :rank(3), silver_among, :include, only_remaining: true)
  lettered([[gold], [silver]])
}

test "a refusal says how many peers are left, and doesn't call them the group's values" {
  (sales, count) = each(([9, 8, 7, 6, 5][..], "2 peers"), ([9, 8, 7, 6][..], "1 peer"))
  _ = classify(reps("North", sales), threes_of(threes)) catch TooFewPeers(refusal) {
    expect "{refusal}"
      == `the widest comparison for ["North"] has ` + "{count} for sales, and min_size is 3"
    return
  }

  panic("too few remain for silver")
}

test "those that are left get places if their grouping compares anyway" {
  anyway = Grouping { ..threes, if_still_too_small: :compare_anyway }
  expect categories(reps("North", [9, 8, 7, 6, 5]), threes_of(anyway)) == "AAABB"
}
