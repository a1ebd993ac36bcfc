// The records, groupings and schemes that more than one file of tests uses, and short ways to read
// a result.
import json
import peerrank {
  Classification, Condition, Cutoffs, Grouping, LastResort, Limit, Record, Rule, Scheme, Step,
  classify, top,
}

pub const everyone = Grouping { by: [] }
pub const by_region = Grouping { by: ["region"] }
pub const by_country_and_region = Grouping { by: ["country", "region"] }

// The same, where a group with fewer than two or three peers borrows.
pub const pairs = Grouping { ..by_region, min_size: 2 }
pub const threes = Grouping { ..by_region, min_size: 3 }
pub const nested_threes = Grouping { ..by_country_and_region, min_size: 3 }

// By region, and never compared with another country.
pub fn at_home(min_size: Size, if_still_too_small: LastResort = :refuse) -> Grouping {
  Grouping { within: ["country"], by: ["region"], min_size, if_still_too_small }
}

pub const full_year: List<Limit> = [Limit.at_least("months", 12)]

pub fn only_sales(sales: Int?) -> Record { Record {}.with_value("sales", sales) }

pub fn store(country: Str, region: Str, sales: Int?) -> Record {
  only_sales(sales).with_label("country", country).with_label("region", region)
}

pub fn stores(country: Str, region: Str, sales: [Int]) -> List<Record> {
  sales.map(amount => store(country, region, amount))
}

pub fn rep(region: Str, sales: Int?, months: Int? = 12) -> Record {
  only_sales(sales).with_label("region", region).with_value("months", months)
}

pub fn reps(region: Str, sales: [Int]) -> List<Record> { sales.map(amount => rep(region, amount)) }

pub fn uk_north() -> List<Record> { stores("UK", "North", [900, 400, 100]) }
pub fn two_countries() -> List<Record> { uk_north() + stores("FR", "South", [2000, 50]) }
pub fn north_and_isles() -> List<Record> { reps("North", [940, 420, 110]) + [rep("Isles", 1270)] }

pub fn two_regions(months_of_700: Int) -> List<Record> {
  reps("North", [900, 400, 100])
    + [rep("South", 800), rep("South", 700, months_of_700), rep("South", 600), rep("South", 50)]
}

pub fn three_regions() -> List<Record> {
  reps("North", [900, 400, 100])
    + [rep("Isles", 950), rep("Isles", 990, 3), rep("Isles", 500, 3), rep("West", 2000, 1)]
}

// Names the rules A, B, C and D, and gives "-" to the records that meet none.
pub fn lettered(rules: [List<Condition>]) -> Scheme {
  Scheme {
    rules: List.filled_by(rules.size, at => Rule {
      category: "ABCD"[at..at + 1],
      conditions: rules[at],
    }),
    otherwise: "-",
  }
}

pub fn one_rule(conditions: [Condition]) -> Scheme { lettered([conditions]) }

pub fn best_of(grouping: Grouping, eligibility: [Limit] = [], step: Step = 1) -> Scheme {
  one_rule([top("sales", :rank(1), grouping, :include, eligibility, step: step)])
}

// Its step is larger than most of the tests' sales.
pub fn coarse_top_two() -> Scheme {
  one_rule([top("sales", :rank(2), pairs, :include, step: 1000)])
}

// Gives A to the best of each region, and B to the next, who may come from a wider group.
pub fn regional_medals(
  eligibility: [Limit],
  min_size: Size = 3,
  only_remaining: Bool = true,
) -> Scheme {
  gold = top("sales", :rank(1), by_region, :include)
  widening = Grouping { ..by_region, min_size }
  silver = top("sales", :rank(1), widening, :include, eligibility, only_remaining)
  lettered([[gold], [silver]])
}

// Joins the records' categories, which are one character each in these tests.
pub fn categories(records: [Record], scheme: Scheme) -> Text {
  classify(records, scheme).assignments.map(assignment => assignment.category).join("")
}

// Joins the categories that `Scheme.assign` gives the records under these cutoffs.
pub fn categories_under(cutoffs: Cutoffs, records: [Record], scheme: Scheme) -> Text {
  records.map(record => scheme.assign(record, cutoffs).category).join("")
}

// Joins the categories that the later records get from the cutoffs of `records`.
pub fn later_categories(later: [Record], records: [Record], scheme: Scheme) -> Text {
  categories_under(classify(records, scheme).cutoffs, later, scheme)
}

// Describes the listed cutoffs of one rule, each after its group.
pub fn cutoffs_of(rule: Size, records: [Record], scheme: Scheme) -> List<Text> {
  classify(records, scheme).cutoffs.listed.filter_map((key, cutoff) => if key.rule == rule {
    "{key.group.join("/")}: {cutoff}"
  } else {
    none
  })
}

// What README.md has a user keep.
pub data Saved is json.Json { scheme: Scheme, found: Classification }

pub fn save(records: [Record], scheme: Scheme) -> Text {
  json.encode(Saved { scheme, found: classify(records, scheme) })
}
