import peerrank { Condition, Record, Rule, Scheme, classify }

pub fn store(country: Str, region: Str, sales: Int?) -> Record {
  Record {}.with_label("country", country).with_label("region", region).with_value("sales", sales)
}

pub fn stores(country: Str, region: Str, sales: [Int]) -> List<Record> {
  sales.map(amount => store(country, region, amount))
}

// Joins the records' categories, which are one character each in these tests.
pub fn categories(records: [Record], scheme: Scheme) -> Text {
  classify(records, scheme).assignments.map(assignment => assignment.category).join("")
}

// Gives "A" to the records that pass every condition, and "-" to the rest.
pub fn one_rule(conditions: [Condition]) -> Scheme {
  Scheme { rules: [Rule { category: "A", conditions }], otherwise: "-" }
}
