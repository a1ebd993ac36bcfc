import peerrank { Condition, Limit, Record, Rule, Scheme, classify }

pub fn store(country: Str, region: Str, sales: Int?) -> Record {
  Record {}.with_label("country", country).with_label("region", region).with_value("sales", sales)
}

pub fn stores(country: Str, region: Str, sales: [Int]) -> List<Record> {
  sales.map(amount => store(country, region, amount))
}

pub const full_year: List<Limit> = [Limit.at_least("months", 12)]

pub fn rep(region: Str, sales: Int?, months: Int? = 12) -> Record {
  Record {}.with_label("region", region).with_value("sales", sales).with_value("months", months)
}

pub fn reps(region: Str, sales: [Int]) -> List<Record> { sales.map(amount => rep(region, amount)) }

pub fn three_regions() -> List<Record> {
  reps("North", [900, 400, 100])
    + [rep("Isles", 950), rep("Isles", 990, 3), rep("Isles", 500, 3), rep("West", 2000, 1)]
}

pub fn two_regions(months_of_700: Int) -> List<Record> {
  reps("North", [900, 400, 100])
    + [rep("South", 800), rep("South", 700, months_of_700), rep("South", 600), rep("South", 50)]
}

// Describes the listed cutoffs of one rule, each after its group.
pub fn cutoffs_of(rule: Size, records: [Record], scheme: Scheme) -> List<Text> {
  classify(records, scheme).cutoffs.listed.filter_map((key, cutoff) => if key.rule == rule {
    "{key.group.join("/")}: {cutoff}"
  } else {
    none
  })
}

// Joins the categories that the later records get from the cutoffs of `records`.
pub fn later_categories(later: [Record], records: [Record], scheme: Scheme) -> Text {
  cutoffs = classify(records, scheme).cutoffs
  later.map(record => scheme.assign(record, cutoffs).category).join("")
}

// Joins the records' categories, which are one character each in these tests.
pub fn categories(records: [Record], scheme: Scheme) -> Text {
  classify(records, scheme).assignments.map(assignment => assignment.category).join("")
}

// Gives "A" to the records that pass every condition, and "-" to the rest.
pub fn one_rule(conditions: [Condition]) -> Scheme {
  Scheme { rules: [Rule { category: "A", conditions }], otherwise: "-" }
}
