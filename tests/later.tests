// `Scheme.assign`, on records that weren't among those classified.
import peerrank { Grouping, Record, Rule, Scheme, at_least, bottom, classify, percent, top }
import ./helpers { one_rule, store, stores }

const by_region = Grouping { by: ["country", "region"] }

fn tiers() -> Scheme {
  best = top("sales", :rank(1), by_region, ties: :include)
  Scheme {
    rules: [
      Rule { category: "A", conditions: [at_least("sales", 100)] },
      Rule { category: "B", conditions: [at_least("sales", 5), best, at_least("rating", 50)] },
    ],
    otherwise: "-",
  }
}

// Applies the cutoffs from two stores in UK/North, which sold 10 and 30.
fn category(later: Record, scheme: Scheme) -> Text {
  records = stores("UK", "North", [10, 30]).map(record => record.with_value("rating", 60))
  scheme.assign(later, classify(records, scheme).cutoffs).category
}

fn only_sales(sales: Int?) -> Record { Record {}.with_value("sales", sales) }

test "nothing is read for the rules after the one that's met" {
  expect category(only_sales(100), tiers()) == "A"
}

test "nothing is read for the conditions after one that isn't passed" {
  expect category(only_sales(4), tiers()) == "-"
  expect category(store("UK", "West", 4), tiers()) == "-"
  expect category(store("UK", "North", 29), tiers()) == "-"
}

test "the first thing that's needed and missing is named" {
  expect category(Record {}, tiers()) fails :no_measure("sales")
  expect category(only_sales(30), tiers()) fails :no_label("country")
  expect category(only_sales(30).with_label("country", "UK"), tiers()) fails :no_label("region")
  expect category(store("UK", "West", 30), tiers()) fails :no_cutoff(["UK", "West"])
  expect category(store("UK", "North", 30), tiers()) fails :no_measure("rating")
  expect category(store("UK", "North", 30).with_value("rating", 50), tiers()) == "B"
}

test "an unknown value needs no labels and no cutoff" {
  scheme = one_rule([top("sales", :rank(1), by_region, ties: :include)])
  expect category(each(only_sales(none), store("UK", "West", none)), scheme) == "-"
}

test "a negative value is accepted against a share's cutoff" {
  refunds = store("UK", "North", each(-1, Int.min_value()))
  most = top("sales", :share(percent(75), :round_up), by_region, ties: :include)
  tail = bottom("sales", :share(percent(25), :round_up), by_region, ties: :include)
  expect category(refunds, one_rule([most])) == "-"
  expect category(refunds, one_rule([tail])) == "A"
}
