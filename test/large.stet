// Twenty rules each rank the remaining of 300,000 records, which has to take seconds and not
// minutes. Every other rule has a step, which rounds some cutoffs and mustn't change any tier.
import peerrank { Grouping, Limit, Record, Rule, Scheme, classify, top }

const regions = 100
const per_region = 3000
const places = 50
const rule_count = 20

// Each region's sales are the numbers below `per_region`, scattered. Odd ones aren't eligible.
fn rep(index: Int) -> Record {
  sales = index / regions * 7919 % per_region
  Record {}.with_label("region", "region {index % regions}")
    .with_value("sales", sales)
    .with_value("months", 12 - sales % 2)
}

fn main() {
  records = List.filled_by(regions * per_region, index => rep(index))
  by_region = Grouping { by: ["region"], min_size: 3 }
  full_year = [Limit.at_least("months", 12)]
  rules = List.filled_by(rule_count, index => {
    step = if index % 2 == 0 { 1 } else { 3 }
    next = top("sales", :rank(places), by_region, :include, full_year, true, step)
    Rule { category: "tier {index}", conditions: [next] }
  })

  start = Clock.monotonic()
  found = classify(records, Scheme { rules, otherwise: "keep" })
  elapsed = Clock.monotonic() - start
  Console.print("classified {records.size} records in {elapsed}")

  for index, record in records {
    sales = record.values["sales"] else panic("every value is known")
    tier = (per_region - 1 - sales) / 2 / places
    expected: Text = if sales % 2 == 0 and tier < rule_count { "tier {tier}" } else { "keep" }
    if found.assignments[index].category != expected { panic("a record got the wrong tier") }
  }

  if elapsed > 1m { panic("classifying took over a minute") }
}
